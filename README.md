# Everyone Else Went Left

Two hundred townspeople set out for a festival with eight gates. There's a free cake for each of
them, but behind only two of the gates. Every walker has an imperfect private hint, and can see which
way the last few people turned at each fork, so a few early walkers can send the whole town the
wrong way. Footprints are **gold** where a hint counted, and **blue** where the walker would have
gone that way whatever their hint said. A tie leaves one foot of each.

    stet run     # serves it at http://127.0.0.1:8080, for a browser that has WebGPU
    stet prove   # proves the claims
    stet test    # runs the tests, some of them in Chromium

## What you can do
- **Move the cakes** by dragging them to another stall, or by pressing one stall and then another.
- **Hedge a corner** to hide everyone who turns round it. One hedge skews what people see, and two
  leave them nothing but their hints.
- **Plant decoys**: three scarlet figures who keep marching round the same corner.
- Set how many turns the walkers see, from none to six. Press a signpost to chart its fork.
- Pause, hurry, zoom in, or try the four dares. `?` explains it all and lists the keys.

An evening lasts about a minute and a half, and then the bakers bring a new supply to new gates.
Hedges and decoys stay. The first evening is always the same one, and goes wrong.

## The rules
At a fork, each turn in view counts 1 for its side, and the walker's hint counts from 1 to 5 for
its side. A turn is in view if it's one of the last few, was made less than three seconds ago, and
isn't behind a hedge. A hint is picked up on leaving town, and points at each fork toward the side
that then has more cakes, from 58% of the time for the faintest to 86% for the strongest. A decoy
is simply someone whose hint counts 7, and takes no cake.

| A hint that counts | 1 | 2 | 3 | 4 | 5 |
|-|-|-|-|-|-|
| is carried by | 48% | 31% | 16% | 4% | 1% |
| and is right | 58% | 65% | 72% | 79% | 86% |

**Proved**
- The cakes handed out and the cakes remaining always add up to the supply, and the remaining ones
  are never behind more than two gates. A stall gives a cake exactly when it has one.
- As many guests have a cake as were handed out. The numbers at home, on the way and through a gate
  always add up to 200.
- A choice goes to the larger side of the tally, and the coin decides it only if the sides are equal.
- The tally counts exactly those of the fork's remembered turns that are in view. With both corners
  hedged, every choice is a hunch.
- A walker leaves nothing at a fork but which way they turned and when.
- A choice is called imitation exactly when the opposite hint would have led the same way, however
  a coin fell.
- No line of people that can be seen will turn a decoy.

**Checked by the compiler:** no file but rules/hints.stet can read a hint's fields.

**Only tested**
- That each walker is asked with their own hint at the right fork, and ends up at the gate that their
  turns lead to. Evenings with random hedges, decoys and sight are replayed against a slow model of
  who could see whom.
- That hints are right as often as is said above, and that coins are fair.
- That a crowd sometimes goes wrong as a whole, that decoys take over a fork, and that each dare can
  be won.
- Everything on the screen. The tests open the page with a software GPU, look in the picture for
  walkers, footprints, cakes, hedges, decoys and the rest, and read the panels' text. It hasn't been
  run on a real GPU, and pinching hasn't been tested.

## The code
It's all in site/src.
- **rules/** is the festival, in whole numbers. Start with hints.stet, forks.stet and festival.stet.
- **scene/** draws a festival, and can't change it. picture.stet has the layers. There are no images,
  since each figure is cut out of a quad by a shader.
- **views/** has the panels, and the buttons that lie over the picture. play.stet, hand.stet and
  camera.stet hold the page's state.

The page uses Stet's look, icons, dialog, toasts, tooltips, shortcuts and gestures. It leaves out
extra/zoomable, which enlarges markup inside a frame, because the canvas has to be drawn again at
each zoom and the meadow has no edges.
