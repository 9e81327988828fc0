# Reviews

## 2027-01-08, after tickling (f253d34)

One bug was found, in the layout. None was found in the rules.

### Bug: on a touch screen, the interval's help doesn't fit a phone

- **Input:** in Chromium with a touch screen, at 390 by 800, raise the curtain and tap the interval's
  button. In a page test, begin with `open_blank_tab()` and `add_touch_screen()`.
- **Right answer:** the whole poster shows. The ticket says that the help "must still fit at 1280 by
  800, 844 by 390 and 390 by 800", and the last two are phones.
- **What it did:** the poster overflows, and has to be scrolled. On Opening Day, "Start the day again"
  is cut in half, and "Back to the playbill" is wholly off the screen. On the Gala it opens scrolled to
  its foot, so the heading and the day's name are out of sight.

| Size | Day | Pixels too tall | Before tickling |
|-|-|-|-|
| 390 by 800 | Opening Day | 88 | 20 |
| 390 by 800 | Passing Clouds, Spring Cleaning | 108 | 40 |
| 390 by 800 | The Grand Gala | 176 | 108 |
| 844 by 390 | The Grand Gala, whose heading loses its top | 22 | 19 |

With a mouse, it fits at all three sizes on all four days.

### For the owner to decide

- **Should a tickle warm her out of the sun?** README.md asks this too. On the Colander's ring with 86%,
  or under the 10 am cloud with 79%, T leaves her warmth as it was. That keeps to SPEC.md, but a player
  who lies down under a hoop "a few points short of a ticket's figure" gets no help from it.

### What was tried, and was right

All of it was on the built site in Chromium, most with real mouse, touch and key events.

- **Tickling:** double clicks and double taps at the three sizes, two fingers, a drag from her, one let
  go over the tickets, the right button, Caps Lock, and Russian and Dvorak keys. A tickle 217 ticks
  after a purr gave nothing, and one at 240 purred. The area that tickles matches her painted shape.
- **The proved rules:** a day of random orders on each of the four days, with some 400 tickles each.
  Every tickle gave the warmth that was due and left her as she lay, the motes always came to 1,000,
  and the number in hoops never fell.
- **Posters:** double clicks on their buttons, an interval during a purr and just after a win, and the
  playbill and curtain call on a touch screen. No bill covered her or her hoop there, on any ring at
  either phone size. The untested encore was clear of her on the Kettle's ring.
- **Records:** a Gala won with the keys, a win after a better record was saved behind the page's back,
  full storage, and damaged records, which give a new season. The mice's dust looks like heaps.

The sound wasn't listened to, and no other browser or real phone was tried.
