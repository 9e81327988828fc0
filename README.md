# The Great Dust Circus

A game on a web page. You are Madame Marmalade, a cat, and a thousand specks of dust are your
acrobats. Bask in the sun to warm your fur, stroll into the shade with the troupe trailing behind, and
nap under a hoop so that your warm air lifts them through it. Fill all seven hoops before sunset,
which is four minutes away. The browser remembers your earliest finish.

| To | Pointer or finger | Keys |
|-|-|-|
| Stroll | Click, tap or drag on the floor | Arrows or WASD |
| Run, which scatters the dust | Double-click or double-tap | Hold Shift while steering |
| Nap | Stop | Let go |
| Go to a hoop | The hoop, its ring or its ticket | 1 to 7 |
| Go to the sun | The Bask ticket | B, or Shift+B to run |
| Pause, or silence the band | The two small buttons | P, M |

A ticket shows the least warmth that reaches its hoop. Bring more, since she cools as the motes climb.

It's written in Stet, whose pages are experimental, and it has been tried only in Chromium.

    stet run --watch    # serves the page
    stet test           # the page's tests need Chromium
    stet prove
    stet release        # writes the site to site/dist

## The rules that it keeps

**The cat gains heat only in sunlight.** It's proved that she starts cold, that her heat rises only
where the sun is shining, that basking always warms her until she's fully hot, and that shade always
cools her until she's cold. It's also proved that the sun never reaches the middle of a hoop's ring.
That the sun shines just where its patch is drawn is only tested.

**The updraft always matches that heat.** It's proved that the column's height and its upward speed
are fixed shares of her heat, rounded down, whatever she's doing, and that air rises nowhere else. How
motes ride that air is only tested: they rise over a warm cat, trail a strolling one and scatter from
a running one. Her paws also bounce them a little, and it's tested that this falls short of any hoop.

**No mote is ever lost.** It's proved that the loose motes and those in hoops always come to a
thousand, that a loose one is always inside the kitchen, and that no hoop loses a performer or takes
too many. That they're drawn is only tested, on samples.

**Fallen motes wait to be gathered.** It's proved that a mote on the floor doesn't drift until the
cat's air reaches it. Gathering it again, even from a corner, is only tested.

**Every hoop can be filled before sunset.** This is tested, by playing. Every day starts from the same
kitchen and has no chance in it, and a scripted understudy, who can only send the cat strolling, fills
all seven in under half of it. A page test does it with the keys. Other tests win after a minute of
random mischief, and fill any one hoop in the last ninety seconds. You can still run out of day. What's
proved is just that there are motes enough for every seat, that a fully warm cat's column rises past
every hoop, and that a result stands once it's reached.

The controls, the figures, the posters and the record are only tested. The sound's switch is tested,
but nothing checks how the band sounds.

## Where things are

All the code is in site/src.

- rules/ is the simulation and its claims, and knows nothing of the page. Start at show.stet.
- picture/ paints a show on the canvas. Start at scene.stet.
- words/ has the billing, the ringmaster's remarks, the reviews and the poster alphabet.
- game.stet holds the state and keeps time. The files beside it are the views, the input and the band.

The page uses Stet's look, dialog, tooltips, shortcuts and icons. It leaves out the shortcuts' help
sheet, since most of the help is about the pointer and held keys, which that sheet can't list.
