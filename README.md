# The Great Dust Circus

A game on a web page. You are Madame Marmalade, a cat, and a thousand specks of dust are your
acrobats. Bask in the sun to warm your fur, stroll into the shade with the troupe trailing behind, and
nap under a hoop so that your warm air lifts them through it. Fill all seven hoops before sunset,
which is four minutes away. The browser remembers your earliest finish on each of the season's days.

| To | Pointer or finger | Keys |
|-|-|-|
| Stroll | Click, tap or drag on the floor | Arrows or WASD |
| Run, which scatters the dust | Double-click or double-tap | Hold Shift while steering |
| Nap | Stop | Let go |
| Tickle her as she naps | Click or tap her body or head | T |
| Go to a hoop | The hoop, its ring or its ticket | 1 to 7 |
| Go to the sun | The Bask ticket | B, or Shift+B to run |
| Pause, or silence the band | The two small buttons | P, M |
| Choose a day on the playbill | Its card | Arrows, then Enter |

A key that types a letter outside the Latin alphabet counts as the letter in its place on a US keyboard.

A ticket's figure is the warmth to lie down with. It's 15 points more than the least whose column
reaches its hoop, since shade costs five points a second while the motes climb.

## Tickling

- **A tickle in the sun makes her purr,** which is worth 15 points of warmth at once, up to 100%. She
  wriggles under a "Prrr!" for a second, and is heard unless the band is silenced. It's the same nap.
- **One that can't warm her only flicks an ear,** and starts no wait. That's when she's out of the sun,
  has 100%, or purred less than 10 clock minutes ago. Each day begins with no wait.
- **A tickle never warms her out of the sun,** so to make up a ticket's figure, tickle her before she
  leaves it.
- **She can be tickled only while she naps and the show is on.** At other times T does nothing, and a
  press on her is a press on the floor. So is one on her tail.
- **A tickle is never half of a double click,** so it starts no run. A drag that begins on her leads her
  away once it leaves her, at a stroll unless Shift was held.
- **She hides the ring that she lies on,** so a press there tickles her. A hoop that hangs in front of
  her is still the hoop.

## The season

| Day | Clouds | Mice |
|-|-|-|
| Opening Day | | |
| Passing Clouds | 20 minutes | |
| Spring Cleaning | | Yes |
| The Grand Gala | 25 minutes | Yes |

Minutes are the kitchen clock's. Every day has the same kitchen and starting dust, and no chance in it.

- **A cloud** covers the sun on every hour from 10 am to 6 pm, and the whole floor is then shade. Off
  the rings, it gets its own bills, and the ringmaster says when it ends. On a ring he talks about the
  hoop, as on any day.
- **The mice** set out from the left wall at half past every hour from 9:30 am to 6:30 pm, and reach the
  right one in 15 minutes. They push each fallen mote that they come to, at its own depth, unless it's
  within reach of the cat's air. One that lands behind them stays there until their next crossing.
- **The forecast,** beside the clock, names the next cloud, sun or mice. There's none once the show has
  ended. The mice then leave, and a cloud stays where it is, as the sun does.
- **Winning a day opens the next.** The playbill goes up with the first day not yet won chosen, or else
  the Gala.
- **A record** is kept from the moment of the win, and one from before there was a season is Opening
  Day's. If the browser can't save, records and open days last for that visit.

## Limits

- The smallest window is 568 by 320, or 320 by 568 upright.
- 1 to 7 need keys that type those digits. Where the top row types something else, use the tickets.
- Forced colors aren't supported. With them, the playbill doesn't show which day is chosen.

## Running it

It's written in Stet, whose pages are experimental, and it has been tried only in Chromium.

    stet run --watch    # serves the page
    stet test           # the page's tests need Chromium
    stet test --scripts # adds the scripts in test/, which need Python too
    stet prove
    stet release        # writes the site to site/dist

## The rules that it keeps

The proofs cover the simulation, and which things a frame draws. What reaches the screen is only
tested, as are the controls, the posters and the figures that the page shows.

Lengths below are the kitchen's, in which the cat is 130 long.

**The cat gains heat only in sunlight, and so never under a cloud.**
- Proved: she starts cold, and nothing warms her, not even a tickle, unless the sun is on her. A nap in
  the sun warms her until she's fully hot, and shade cools her until she's cold. The sun lights one
  patch of 270 by 200, except under a cloud or after sunset. It never lights the middle of a ring.
- Only tested: how fast she warms and cools, that she naps once she stops, and how a cloud is painted.
  The painted patch is checked for its edges at one time of day, and for its place at three.

**A tickle never moves her, wakes her or cools her, and never takes her past 100%. Two purrs are always
at least 10 clock minutes apart.**
- Proved: those rules, and that a day begins with no wait. A napping cat purrs if she's in the sun,
  under 100% and past the wait, and gains 15 points, up to 100%. If not, she only flicks an ear. A
  tickle does nothing if she's awake or the show has ended. It never adds a nap or touches a mote.
- Only tested: which keys and presses are tickles, that none counts in the interval or behind the
  playbill, and that no bill follows. The wriggle, the flick and the "Prrr!" are only tested too, and
  so is that a purr sounds unless the band is silenced.

**The updraft always matches that heat.**
- Proved: the height and speed of her column of air are in proportion to her heat, whatever she's
  doing, and air rises nowhere else. A mote in the column's air tends toward that speed, less a little
  for its weight. Outside the column, or when she has under 3%, a mote in the air sinks or slows its
  climb. A cold cat can't kick one as high as any hoop. The wisps are told to run from the column's
  foot to its top.
- Only tested: how motes leave the floor, that they ride to about the column's top, and all that they
  do sideways, such as trailing a stroll and scattering from a run. The painted wisps' height is checked
  at three heats.

**No mote is ever lost.**
- Proved: the loose motes and those in hoops always come to a thousand, and a loose one is always inside
  the kitchen. The only way into a hoop is to rise through it, inside the rim. No hoop loses a performer
  or takes too many. Each frame draws as many specks as there are loose motes, and as many beads as
  there are seated ones.
- Only tested: that the specks and beads show in their places, and that the chandeliers wheel. The cat,
  the chairs, the mice and the acrobats hide the few that are behind them. Swept dust shows as heaps
  instead of specks, and the high chair hides none of it.

**Until the show ends, a hoop with room seats every mote that rises through it.** So a stray that she
throws through a hoop from the sun's edge keeps its seat.
- Proved: on each tick, a hoop gains just as many as rose through it, up to its last seat, wherever the
  cat is and whatever she's doing.

**Fallen motes wait to be gathered.**
- Proved: a mote on the floor stays just where it is until the cat's air or a broom reaches it. That
  air goes no farther than 280, and is still when she's lying down cold.
- Only tested: that a mote left in the air comes down, and that it can be gathered again, even from a
  corner.

**The mice only ever slide fallen motes to the right.**
- Proved: they sweep just in the 15 minutes after each half past, on their two days, and never once the
  show has ended. Their brooms go from wall to wall at an even pace, and miss no strip of floor. A mote
  that's on the floor in their way, and out of the cat's air, moves right with them at its own depth.
  Every other loose mote goes just where the air would have taken it.
- Only tested: that the cat does just as she would without them, that their dust can be fetched, and
  that they're painted at their brooms and leave after a win. Nothing checks their vaults and bows.

**A day without a tickle goes just as it did before there was tickling, and Opening Day as it did before
the season, mote for mote.** This is only tested, by one set of orders on each of the four days, against
figures taken from those games.

**Every hoop can be filled before sunset.** This means that each day can be won from its start, without
running, by 5:45 pm. A dawdler may run out of sun.
- This is tested, by playing. No day has any chance in it, and tests win all four with only B and the
  numbers, pressed on whole seconds, both in the rules and on the page. On Opening Day a scripted
  understudy wins in under half the time, and the day begins alike at three frame rates. Other tests win
  it after a minute of random mischief, and fill any one of its hoops in its last ninety seconds.
- Proved: there are motes enough for every seat, and a fully warm cat's column rises past every hoop.
  A ticket's figure is 15 points over the least warmth that reaches its hoop. The day is won when all
  seven are full, and otherwise ends at sunset. After that, neither the result nor its review changes.

**The ringmaster never says "Up they go" while she's off her mark, or of a nap that began below the
ticket's figure, unless that hoop has just seated someone.** She's off her mark when she's on a ring but
more than 25 from its middle, and he then says "Off her mark!" in place of the cheer.
- Proved: he never cheers in those cases, where "just" means in the last second. While she's still
  settling, he goes by the warmth that she has then. He says "Off her mark!" only if she is, she had the
  figure, and her hoop hasn't just seated someone.
- Only tested: that he does cheer a good nap, that he does say "Off her mark!", and his other remarks.

**He doesn't call a good nap "Too cool" while her column still reaches the hoop.**
- Proved: that rule, going by the game's own judgment of what she can reach.
- Only tested: that the game doesn't judge a hoop out of reach too soon as she cools.

**The tickets and the bills match her warmth and her place.**
- Proved: a ticket is lit when she has its figure or its hoop is being cheered, and at no other time.
  She's under a hoop when her middle is on its ring. Under an unfilled one, a nap gets a too-cool bill
  if she's below the figure, and not otherwise. Cloudy bills go to naps off the rings under a cloud, and
  to no others.
- Only tested: that the bill is chosen as the nap begins, and that lying down in a ring's middle with
  exactly the figure seats somebody, which is tried once for each hoop.

**The forecast names the next change.**
- Proved: the change that it picks is still to come, and none comes sooner. It picks none only if none
  is left.
- Only tested: its wording, and that it goes when the show ends.

**A win opens the next day, and only an earlier win of the same day replaces a record.**
- Proved: those rules, for the records in memory. The day to offer is the first not yet won, or else
  the Gala, and it's always open.
- Only tested: that the page notes a win as it happens, saves it, reads an old record, plays no closed
  day, and carries on when it can't save.

**A bill never covers a cat who naps on a ring, or that hoop.** Where room is short, it drops its
ribbons and keeps its headline. This is only tested: each hoop's own bill in seven windows, the too-cool
ones in three, and five bills, among them the longest and the encore, in some 80 of every shape.

**In a window on its side, the picture has at least half the height during the show,** and the whole
programme is on the screen. This is only tested, by touch and by mouse, in some 50 windows.

**The interval's poster shows whole from 390 by 800 or 844 by 390 up.** In a smaller window its
directions may scroll, but its heading and its three finger-sized buttons stay in sight. This is only
tested, by touch and by mouse, on every day at those two sizes and on the Gala in some 80 windows. The
playbill and a curtain call are tested to fit those windows too, by touch.

**The playbill and the curtain call keep their keys after a press on the kitchen,** or on their own
paper. The focus goes back to the gold button. This is only tested, by mouse and by finger.

**The curtain call shows all seven hoops at once.** A picture that's too wide shrinks to fit, until the
next day. This is only tested, won and lost, in six shapes of window.

**If the browser can't save, the sound's switch lasts for that visit, with no notice.** This is only
tested, with storage full and with it blocked.

It's only tested that the picture comes back after the browser wipes it. Nothing checks how the band
sounds. The proofs about flight rely on each mote's traits being from 0 to 1, which is checked as it's
made.

## Where things are

All the code is in site/src.

- rules/ is the simulation and its claims, and knows nothing of the page. Start at show.stet.
- picture/ paints a show on the canvas. Start at scene.stet.
- words/ has the billing, the ringmaster's remarks, the reviews, each day's blurb and the poster
  alphabet.
- game.stet holds the state and keeps time. The files beside it are the views, the input and the band.

Each `spec fn` in rules/ states a rule with figures of its own, for the claims to hold the code to. So
a change to the column's size, a hoop's, a day's troubles or a purr has to be made in both. proofs/ is
written by `stet prove`.

The page uses Stet's look, dialog, tooltips, shortcuts, list keys and icons. It leaves out the
shortcuts' help sheet, since most of the help is about the pointer and held keys, which that sheet can't
list.
