# Reviews

The ticket of 08d1288 settled both of these. Their bugs are fixed, and README.md has the answers to
their questions.

## 2027-01-08, after tickling (f253d34)

One bug was found, in the layout. None was found in the rules.

### Bug: on a touch screen, the interval's help doesn't fit a phone

- **Input:** in Chromium with a touch screen, at 390 by 800, raise the curtain and tap the interval's
  button. In a page test, begin with `open_blank_tab()` and `add_touch_screen()`.
- **Right answer:** the whole poster shows. The ticket says that the help "must still fit at 1280 by
  800, 844 by 390 and 390 by 800", and the last two are phones.
- **What it did:** the poster overflows, and has to be scrolled. On Opening Day, "Start the day again"
  is cut in half, and "Back to the playbill" is wholly off the screen. On the Gala it opens scrolled to
  its foot, so the heading and the day's name are out of sight.

| Size | Day | Pixels too tall | Before tickling |
|-|-|-|-|
| 390 by 800 | Opening Day | 88 | 20 |
| 390 by 800 | Passing Clouds, Spring Cleaning | 108 | 40 |
| 390 by 800 | The Grand Gala | 176 | 108 |
| 844 by 390 | The Grand Gala, whose heading loses its top | 22 | 19 |

With a mouse, it fits at all three sizes on all four days.

### For the owner to decide

- **Should a tickle warm her out of the sun?** README.md asks this too. On the Colander's ring with 86%,
  or under the 10 am cloud with 79%, T leaves her warmth as it was. That keeps to SPEC.md, but a player
  who lies down under a hoop "a few points short of a ticket's figure" gets no help from it.

### What was tried, and was right

All of it was on the built site in Chromium, most with real mouse, touch and key events.

- **Tickling:** double clicks and double taps at the three sizes, two fingers, a drag from her, one let
  go over the tickets, the right button, Caps Lock, and Russian and Dvorak keys. A tickle 217 ticks
  after a purr gave nothing, and one at 240 purred. The area that tickles matches her painted shape.
- **The proved rules:** a day of random orders on each of the four days, with some 400 tickles each.
  Every tickle gave the warmth that was due and left her as she lay, the motes always came to 1,000,
  and the number in hoops never fell.
- **Posters:** double clicks on their buttons, an interval during a purr and just after a win, and the
  playbill and curtain call on a touch screen. No bill covered her or her hoop there, on any ring at
  either phone size. The untested encore was clear of her on the Kettle's ring.
- **Records:** a Gala won with the keys, a win after a better record was saved behind the page's back,
  full storage, and damaged records, which give a new season. The mice's dust looks like heaps.

The sound wasn't listened to, and no other browser or real phone was tried.

## 2027-01-08, a second look (8b889e7)

This looked where the review above didn't, and found two small bugs. No record or mote was lost. The
code hasn't changed since that review, so its bug and its question are still open.

### Bug: near a ring's edge, a nap with the ticket's figure is cheered and seats nobody

- **Input:** on Opening Day, 390 ticks (6.5 s) after raising the curtain, hold Left for 72 ticks and then
  Down for 114, and let go. She lies down with 54% on the Chair-Back's ring, 45 from its middle. The ring's
  radius is 52, and the ticket says "needs 48%".
- **Right answer:** somebody gets through, or else the player isn't told that they will. README.md says
  that "lying down with exactly the figure seats somebody". The ticket of a41b326 called this very thing
  a fault: "The ticket was lit, the ringmaster cried 'Up they go', and nobody got through."
- **What it did:** it billed "The Bentwood Bound", kept the ticket lit, and said "Up they go, through
  the Chair-Back hoop!" for over four seconds, with over 300 motes aloft. The hoop stayed at 0/80. Then
  it said "Too cool", and never that she was off the middle.

| At tick | Hold Left for | Then hold | Hoop | From the middle | Warmth | Figure | Seated |
|-|-|-|-|-|-|-|-|
| 390 | 72 | Down for 114 | Chair-Back | 45 | 54% | 48% | 0 |
| 360 | 78 | Down for 84 | Chair-Back | 45 | 48% | 48% | 0 |
| 450 | 36 | Up for 114 | Kettle | 39 | 69% | 68% | 0 |
| 450 | 36 | Up for 96, to compare | Kettle | 9 | 70% | 68% | 64 |

It's rare: 10 of 1,108 steered naps that had the figure, on the first three rings. A press on a ring or
a ticket sends her to the middle, so this is for those who steer by keys. The cheer does keep to that
ticket's rules and to the claims, which ask for warmth and not for a seat.

### Bug: on a small phone on its side, a bill hides the hoop that she's under

- **Input:** with a touch screen at 640 by 360, raise the curtain, wait ten seconds, and tap the
  Chair-Back's ticket.
- **Right answer:** the hoop shows. README.md says that "a bill never covers a cat who naps on a ring, or
  that hoop", though it's tested only at the three sizes that the owner named.
- **What it did:** the bill's lower ribbon hid the whole hoop. The programme takes 222 of the 360 pixels
  there, which leaves a picture of 246 by 138.

The High Chair's hoop is hidden too, and half or more of it at 667 by 331 and 750 by 342. At 568 by 320
the picture is 98 pixels tall, and the bills of the back rings also cover her paws. The four rings that
were measured were clear at 667 by 375, 740 by 360, 800 by 360, 844 by 340, 360 by 640 and 390 by 664.

### For the owner to decide

- **Should silencing the band be quiet about a failed save?** If storage is full or blocked, M works, but
  "Your changes couldn't be saved on this device" comes up and stays until it's dismissed. At 390 by 800
  it covers tickets 4 to 7 while the clock runs. At 1280 by 800 it covers the curtain call's own
  line about saving.
- **Should the playbill's keys work after a click on the kitchen?** Its small print says "Click or tap
  where the cat should lie". After such a click, the arrows and Enter do nothing until Tab is pressed or
  the poster is clicked.
- **Should 1 to 7 go by their places, as other alphabets' letters do?** They do nothing where the top row
  types something else, such as Persian digits, Thai letters, or the unshifted "é" of a French keyboard.
- **Does high contrast matter?** With forced colors, the playbill doesn't show which day is chosen.

### What was tried, and was right

The first item ran on the rules, in a scratch copy. The rest was on the built site in Chromium.

- **The tickets' figures:** 720 strolls to the middle of a ring, spread over all four days, each ending
  with at least the figure. Every one seated four or more.
- **Two tabs:** both won Opening Day, the slower one last, and the earlier record stood. Silencing one
  silenced the other. With storage blocked outright, a day was played and won, and the next was offered.
- **25 sizes of window,** from 320 by 568 to 3440 by 1300. Nothing on the playbill, the programme or the
  curtain call left the screen. At seven sizes, changing remarks and forecasts never jogged the stage.
- **Input:** the keys after each way out of the interval, a held Enter, the number pad, the right button
  during a drag, changing tabs, and slow double presses on the curtain call's buttons.
- **Sound, by its signal:** the waltz, a purr and a fanfare all sound, and none clips. The band dies away
  within two seconds of P or M, and comes back.
- **A whole Gala in real time,** after 60 restarts and resizes. It took its four minutes at over 40 frames
  a second, with no errors and under 5 MB of script memory. Leaving and going Back kept the curtain call.

Again, nobody listened to the sound, and no other browser or real phone was tried.
