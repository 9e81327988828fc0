# The Great Dust Circus

This is a game on a web page. You are Madame Marmalade, a cat, and a thousand motes of dust are your
acrobats. Bask in the sun to warm your fur, stroll into the shade with the troupe trailing behind, and
nap on the ring under a hoop, so that your warm air lifts them through it. You win by filling all
seven hoops before sunset, which is four minutes away.

## Start it, and fill a hoop

The game is written in Stet, whose pages are experimental. Run this from the project's top:

    stet run

1. Open http://127.0.0.1:8080, and press "Raise the curtain". The cat strolls into the sun by herself.
2. Wait ten seconds. She has 100% warmth, and the ringmaster says "Piping hot! Send her to a numbered
   ring."
3. Press 1. Three seconds later she's napping under the Chair-Back hoop, and a bill announces "The
   Bentwood Bound".
4. Wait three more. The hoop's ticket, below the picture, reads "80/80 ★ full", and he says "Bravo!
   The Chair-Back is full. Back to the sun!"

Now press B to bask again, and go on to the other six.

| To | Pointer or finger | Keys |
|-|-|-|
| Stroll | Click, tap or drag on the floor | Arrows or WASD |
| Run, which scatters the dust | Double-click or double-tap | Hold Shift while steering |
| Nap | Stop | Let go |
| Tickle her as she naps | Click or tap her body or head | T |
| Go to a hoop | The hoop, its ring or its ticket | 1 to 7 |
| Go to the sun | The Bask ticket | B, or Shift+B to run |
| Call an interval, or silence the band | The two small buttons | P, M |
| Choose a day on the playbill | Its card | Arrows, then Enter |

A key that types a letter outside the Latin alphabet counts as the letter in its place on a US
keyboard.

## What is proved, and what is only tested

The proofs cover the simulation, and which things a frame draws. Whatever the player does, the cat
gains heat only in sunlight, her updraft always matches that heat, and no mote is ever lost.

That each day can be won is only tested, by playing it. The controls, the posters and all that reaches
the screen are only tested too. Nothing checks how the band sounds.

Each rule below says which kind it is. Minutes are the kitchen clock's, and lengths are the kitchen's,
in which the cat is 130 long.

## The rules

### Warmth and air

These are proved:
- She starts cold, and nothing warms her unless the sun is on her. A nap in the sun warms her until
  she's fully hot, and shade cools her until she's cold.
- The sun lights one patch of 270 by 200, except under a cloud or after sunset. It never lights the
  middle of a ring.
- The height and speed of her column of air are in proportion to her heat, whatever she's doing, and
  air rises nowhere else. The wisps that show it are told to run from its foot to its top.
- A mote in the column's air tends toward that speed, less a little for its weight. Outside the
  column, or when she has under 3%, it sinks or slows its climb. A cold cat can't kick one as high as
  any hoop.

These are only tested:
- She naps once she stops. The sun warms her fully within seven seconds, and shade costs five points a
  second.
- Motes leave the floor, ride to about the column's top, trail a stroll and scatter from a run.
- The patch and the wisps are painted where they should be, at the few times and heats that are tried.

### The dust and the hoops

These are proved:
- The loose motes and those in hoops always come to a thousand, which is enough for every seat. A
  loose one is always inside the kitchen.
- A fallen mote stays just where it is until her air or a broom reaches it. That air goes no farther
  than 280, and is still when she's lying down cold.
- The only way into a hoop is to rise through it, inside the rim, and a fully warm cat's column rises
  past every hoop.
- Until the show ends, a hoop with room seats every mote that rises through it, even a stray that she
  throws from the sun's edge. No hoop loses a performer or takes too many.
- The day is won when all seven are full, and otherwise ends at sunset. Then the clock stops, and with
  it the sun and any cloud. Neither the result nor its review changes.
- Each frame draws as many specks as there are loose motes, and as many beads as there are seated
  ones.

These are only tested:
- A mote that's left in the air comes down, and can be gathered again, even from a corner.
- The specks and beads show in their places, and the chandeliers wheel. The cat, the chairs, the mice
  and the acrobats hide the few that are behind them.

### The tickets, the bills and the ringmaster

She's under a hoop when her middle is on its ring. She's off her mark when she's on a ring, but more
than 25 from its middle.

These are proved:
- A ticket's figure, the warmth to lie down with, is 15 points over the least whose column reaches its
  hoop. That allows for her cooling while the motes climb.
- A ticket is lit when she has its figure or its hoop is being cheered, and at no other time.
- A nap under an unfilled hoop gets a too-cool bill if she's below the figure, and not otherwise.
  Cloudy bills go to naps off the rings under a cloud, and to no others.
- The ringmaster cheers "Up they go" only if she lay down with the figure and is on her mark, or if
  that hoop has seated someone in the last second. While she settles, he goes by the warmth that she
  has then.
- He says "Off her mark!" only if she is, she had the figure, and her hoop has seated nobody in the
  last second.
- If she had the figure, he doesn't say "Too cool" while the game judges the hoop to be in her reach.

These are only tested:
- A bill is chosen as its nap begins.
- He does cheer a good nap, and says "Off her mark!" instead when she is. The game doesn't judge a
  hoop out of reach too soon as she cools. His other remarks suit what she's doing.
- Lying down in a ring's middle with exactly the figure seats somebody. That's tried once for each
  hoop.

### Tickling

These are proved:
- A tickle makes a napping cat purr if she's in the sun, is under 100%, and hasn't purred in the last
  10 minutes of that day. A purr is worth 15 points at once, up to 100%. So to make up a ticket's
  figure, tickle her before she leaves the sun.
- In any other nap she only flicks an ear, which starts no wait. If she's awake, or the show has
  ended, a tickle does nothing.
- A tickle never moves her, wakes her, cools her, adds a nap or touches a mote.

These are only tested:
- As she purrs she wriggles under a "Prrr!" for a second, and is heard unless the band is silenced. A
  flick shows in her ear. No bill follows either.
- She can't be tickled in the interval or behind the playbill. When she can't be tickled, T does
  nothing, and a press on her is a press on the floor. So is any press on her tail.
- A tickle is never half of a double click, so it starts no run. A drag that begins on her leads her
  away once it leaves her, at a stroll unless Shift was held.
- She hides the ring that she lies on, so a press there tickles her. A hoop that hangs in front of her
  is still the hoop.

### The season

| Day | Clouds | Mice |
|-|-|-|
| Opening Day | | |
| Passing Clouds | 20 minutes | |
| Spring Cleaning | | Yes |
| The Grand Gala | 25 minutes | Yes |

These are proved:
- A cloud covers the sun on every hour from 10 am to 6 pm, and the whole floor is then shade.
- The mice leave the left wall at half past every hour from 9:30 am to 6:30 pm, and reach the right
  one in 15 minutes. They keep an even pace, miss no strip of floor, and never sweep once the show has
  ended.
- They slide each fallen mote that they come to along to the right, at its own depth, unless her air
  has it. Every other loose mote goes just where the air would have taken it, so one that lands behind
  them waits for their next crossing.
- The forecast picks the next cloud, sun or mice, and picks none only if none is left.

These are only tested:
- **The same orders always give the same day, mote for mote.** Every day has the same kitchen and
  starting dust, and no chance in it. One set of orders is tried on each day, and the first seconds at
  three frame rates.
- **Every hoop can be filled before sunset.** Each day can be won from its start by 5:45 pm, without
  running, though a dawdler may run out of sun. Tests win all four with only B and the numbers,
  pressed on whole seconds. Opening Day can be won in under half its time, or after sixty seconds of
  random mischief, and any one of its hoops can be filled in the last ninety seconds.
- A cloud shows in the window and dims the room. Off the rings, the ringmaster says when it ends. On a
  ring he talks about the hoop, as on any day.
- The cat does just as she would without the mice, who are painted at their brooms. Their dust shows
  as heaps, of which the high chair hides none, and it can be fetched. Their vaults and bows are
  checked as poses in one crossing, and not on the canvas.
- The forecast stands beside the clock with the change's time. When the show ends it goes, and the
  mice leave.

### Records

These are proved, for the records in memory:
- A win opens the next day, and only an earlier win of the same day replaces a record.
- The day to offer is the first not yet won, or else the Gala, and it's always open.

These are only tested:
- The playbill goes up with that day chosen, and plays no closed day.
- The browser saves a record from the moment of the win. One from before there was a season is Opening
  Day's.
- If the browser can't save, records and open days last for that visit. So does the sound's switch,
  which raises no notice.

### The screen

All of these are only tested, and "any window" means some 90 of every shape:
- A bill never covers a cat who naps on a ring, or that hoop. Where room is short, it drops its
  ribbons and keeps its headline. Five bills are tried in any window, and the rest in a few.
- In any window on its side, the picture has at least half the height during the show, and the whole
  programme below it is on the screen.
- The interval's poster shows whole from 390 by 800 or 844 by 390 up. In a smaller window its
  directions may scroll, but its heading and its three finger-sized buttons stay in sight.
- The playbill and the curtain call fit any window, though the latter is tried there only by touch.
  After a click or a tap on the kitchen or on their own paper, the focus goes back to the gold button,
  so their keys work.
- The curtain call shows all seven hoops at once, won or lost. A picture that's too wide shrinks to
  fit, until the next day.
- The picture comes back after the browser wipes it.

## Limits

- The game has been tried only in Chromium.
- The smallest window is 568 by 320, or 320 by 568 upright. At 320 wide, a long remark wraps and jogs
  the stage.
- 1 to 7 need keys that type those digits. Where the top row types something else, use the tickets.
- Forced colors aren't supported. With them, the playbill doesn't show which day is chosen.

## Working on it

    stet run --watch    # serves the page, and follows your edits
    stet test           # the page's tests need Chromium
    stet test --scripts # adds the scripts in test/, which need Python too
    stet prove          # may save a proof in proofs/
    stet release        # writes the site to site/dist

All the code is in site/src.

- rules/ has the simulation and its claims, and knows nothing of the page. Start at show.stet.
- picture/ paints a show on the canvas. Start at scene.stet.
- words/ has the bills, the ringmaster's remarks, the help, the reviews and the poster alphabet.
- posters/ has the playbill, the interval and the curtain call. Their shared look is in
  site/style.css.
- game.stet holds the state and keeps time. The files beside it are the other views, the input and the
  band.
- The tests share helpers.tests for the page, windows.tests for its sizes, and rules/playing.tests for
  playing a show without it.

Each `spec fn` states a rule with figures of its own, for the claims to hold the code to, and some
tests have their own too. Keep them apart from the code. A change to the column's size, a hoop's, a
day's troubles or a purr has to be made in both. The proofs about flight rely on each mote's traits
being from 0 to 1, which is checked as it's made.

The page uses Stet's look, dialog, tooltips, shortcuts, list keys and icons. It leaves out the
shortcuts' help sheet, since most of the help is about the pointer and held keys, which that sheet
can't list.
