# Everyone Else Went Left

Two hundred townspeople set out for a festival with eight gates. There's a free cake for each of
them, but behind only two of the gates. Every walker has an imperfect private hint, and can see which
way the last few people turned at each fork, so a few early walkers can send the whole town the
wrong way. Footprints are **gold** where a hint counted, and **blue** where the walker would have
gone that way whatever their hint said. A tie leaves one foot of each.

    stet run     # serves it at http://127.0.0.1:8080, for a browser that has WebGPU
    stet prove   # proves the claims
    stet test    # runs the tests, some of them in Chromium

## What you can do
- **Move the cakes** by dragging them to another stall, or by pressing one stall and then another.
  They're handed out at their old stall until they're put down, and leave your hand if they run out
  or another run starts. Cakes that are let go anywhere but behind a gate go back.
- **Undo** (U) takes back the latest move of cakes, and then the one before.
- **Hedge a corner** to hide everyone who turns round it. One hedge skews what people see, and two
  leave them nothing but their hints.
- **Plant decoys**: three scarlet figures who keep marching round the same corner.
- Set how many turns the walkers see, from none to six. Press a signpost to chart its fork.
- **Run it again** (R) to see what a change does. The same people set out with the same luck, and
  those whom you sway carry a white balloon. The **Logbook** lists the runs that have finished.
- Zoom and look around by mouse, by fingers, or by keys once you've tabbed to the map. A zoomed view
  doesn't follow the keyboard's focus, and 0 on the map shows it all again.
- Pause, hurry, or try the four dares. `?` explains it all and lists the keys. A key that's held down
  repeats, U and R included.

An evening lasts about a minute and a half, and then the bakers bring a new supply to new gates.
Hedges and decoys stay. The first evening is always the same one. It starts wrong, rights itself and
feeds 104.

## The rules
At a fork, each turn in view counts 1 for its side, and the walker's hint counts from 1 to 5 for
its side. A turn is in view if it's one of the last few, was made less than three seconds ago, and
isn't behind a hedge. A hint is picked up on leaving town, and points at each fork toward the side
that then has more cakes, from 58% of the time for the faintest to 86% for the strongest. A decoy
is simply someone whose hint counts 7, and takes no cake.

| A hint that counts | 1 | 2 | 3 | 4 | 5 |
|-|-|-|-|-|-|
| is carried by | 48% | 31% | 16% | 4% | 1% |
| and is right | 58% | 65% | 72% | 79% | 86% |

- **Footprints.** A townsperson's trail lasts until five more townspeople have walked over it, and
  then fades in under two seconds. Decoys don't count toward those five, so they never shorten its
  life. A decoy's scarlet trail lasts until any five have taken that lane, decoys included.
- **The crier** only says that a hunch or two could start a herd if one can start. With sight at 0 or
  1 he says instead that walkers see too few turns, and otherwise, with all fourteen corners hedged,
  that no herd can form.
- **Joined piles** of cakes move as one, until Undo parts them.
- **Won dares are kept** in the browser, through a reload or a later visit. A kept dare shows as won
  and isn't announced again, and a win in one tab never loses a win from another. If nothing can be
  saved, or what was saved can't be read, the festival still runs and dares can be won for that visit.
- **"Start the dares again"** asks first, and then clears them all, in every tab. A run that has
  already ended doesn't win them back. So a dare shows as won only if it was met in this browser since
  the dares were last cleared.
- **Hedges, decoys and sight aren't kept.** Every visit opens on the same first evening.

### Pressing and dragging
- **One rule, for mouse, pen and finger.** A press that never strays more than **10 pixels** from where
  it began is a press on that stall, and a stall's sign is part of the stall. Anything else is a drag.
  Enter and the space bar press a stall as they go down. A mouse's other buttons only put cakes back.
- One press, or one drag, makes at most one move. A press that begins with an empty hand moves no cakes.
- A drag takes the cakes of the stall where it began, and always ends with an empty hand.
- Cakes are in hand only while you drag them, or because your latest press on the map picked them up.
  They go back if the next press is on a lawn, a signpost or anything else there but a stall. Pause and
  the panels' other controls don't count as presses on the map.
- Whatever empties the hand, it stays empty until a new press begins.
- **A tooltip never takes a press.** A signpost's shows above it, clear of its fork's hedge and decoy
  buttons. While those buttons are out, it isn't shown if a zoomed view leaves no room there.
- **No sign covers another,** down to 568 by 320 or 320 by 568. A count that doesn't fit beside its
  stall's name goes below it.

### Undoing a move
- **"Undo"** takes the latest move's cakes back to the stall that they came from, and empties the
  hand. If that move joined two piles, they part again. It goes back a move at a time, as far as the
  run's first, and there's no redo.
- It works at any time and with any tool. While there's no move to take back, as when any run starts,
  it's disabled and U changes nothing, not even what's in the hand.
- Cakes that were put down where they were picked up, or let go anywhere but behind a gate, weren't
  moved.
- **It only moves cakes.** Time doesn't go back, those on the road keep their hints, and hedges,
  decoys and sight stay. A run that was "changed on the way" stays so.
- **Cakes that were handed out stay handed out.** A stall hands out its own before any that were
  brought to it. So if 28 join 99 and ten are handed out, Undo leaves 28 and 89. A move whose cakes
  have all gone still takes a press to undo, and nothing goes back.
- When a joined pile is moved, all of it counts as brought, even to the stall that some of it came from.

### Running an evening again
- **"Run it again"** starts the current evening from its first moment, at any time. Everyone is home,
  the footprints are gone, and the cakes are where the bakers left them, with none in hand. Hedges,
  decoys, sight, pause and hurry stay. Any run can win dares, even one that nobody touched.
- **Decoys** that stand when any run starts, a new evening's included, march as if planted just then.
- **Numbers.** A first run is headed "Evening 1", and the next "Evening 1, run 2". Abandoned runs keep
  their numbers. A new evening follows the fireworks, and takes the next unused number.
- **The same luck.** In every run of an evening, each townsperson looks the same, leaves home at the
  same moment, and has a hint of the same strength and a coin that lands the same way at each fork.
  At a fork, their hint points the same way whenever the better side there, or the lack of one, is the
  same as they leave. So the same doings at the same moments give the same run.
- **A run is finished** when its last guest arrives. What decoys or the viewer do in its fireworks is
  no part of its record.
- **Comparing.** Until its fireworks end, a run is set beside the latest run of its evening that had
  finished before it began, if there is one. No earlier run enters into a tally, and no hint is shown.
  - A townsperson is *swayed* from their first turn that goes another way than their own did in that
    run, and from then on carries a white balloon. Decoys are never swayed.
  - The ledger counts the swayed, and shows how many that run had fed by the same moment.
  - The chart adds a strip with all that run's turns at the fork. Turns made at the same moment line
    up. If a decoy and a townsperson turned at once, they stand side by side, each in line with their
    own kind.
  - The crier ends by saying how many more or fewer were fed.
- **The logbook** lists this visit's last 20 finished runs, newest first, and isn't kept over a
  reload. A line never changes. It gives the evening and run, how many were fed, how many of the
  townspeople's 600 choices were hunches, and the sight, hedges and troupes of decoys as it finished.
  Its own "Run it again" runs that evening with the present hedges, decoys and sight.
- **"Changed on the way"** marks a run in which the viewer moved cakes, or changed the sight, a hedge
  or a troupe once anybody had left home, even if they changed it back. Putting cakes down where they
  were picked up isn't moving them.

## What's proved, and what's tested
**Proved,** for any run of any evening, whatever the viewer does and whenever they do it

*Hints and choices*
- Whoever leaves town gets a fresh hint of their own, which counts from 1 to 5. They carry it
  unchanged until they arrive.
- A fork's "better side" is the one with more cakes beyond it. That hints tend to point there is only
  tested.
- Every choice is the tally of the chooser's own hint and exactly the turns that are in view at that
  fork, by the hedges and the sight of that moment. It goes to the larger side, and their own coin
  decides it only if the sides are equal. So nobody else's hint enters into a tally.
- A hint is only consulted when its owner has to choose, and a walker leaves nothing at a fork but
  which way they turned and when.
- A choice is called imitation exactly when the opposite hint would have led the same way, however
  a coin fell. With both corners hedged, every choice is a hunch. With sight at 0 or 1, nobody
  imitates.
- A decoy's hint counts 7, and no line of people that can be seen will turn them.

*People and cakes*
- An evening starts with 200 people at home, and 200 cakes behind two gates. The numbers at home, on
  the way and through a gate always add up to 200.
- Everyone chooses at the fork that their own turns led to, and comes to the gate that they lead to.
  Nobody waits at the end of a lane, and nobody arrives twice.
- Everyone has arrived within 138 seconds of the evening's own time. Moving the festival on by a
  tick, a sixtieth of a second, never hangs or crashes, short of an evening of millions of years.
- The cakes handed out and the cakes remaining always add up to the supply, and the remaining ones
  are never behind more than two gates. As many guests have a cake as were handed out.
- A guest's cake comes from the stall at their own gate, and only a bare stall turns anyone away.

*The viewer's changes*
- Moving cakes or undoing a move changes only the stalls and the moves that can be undone. Changing
  the hedges, decoys or sight changes nothing but those three.
- A run starts with no move to undo, and with none, an undo changes nothing in the festival. A move
  counts only if cakes change stalls, and can then be undone for the rest of the run.
- An undo takes back the latest move. As many cakes go back as were carried, or all that are left at
  that stall if that's fewer. No stall ends up with more than it had before the move, and if no cake
  has been handed out since, each has just what it had.

These say what a move or an undo does. That the viewer gets just the one that they asked for, and
gets it once, is only tested.

*The cakes in hand*
- The page only moves cakes when it hears a pointer let go, or a key press a stall. Each time, it makes
  one move at most, and a move leaves the hand empty.
- Letting go of the pointer that's dragging cakes empties the hand.
- While the hand is empty, moving a pointer or letting it go picks up nothing and moves no cakes.

Telling a press from a drag, and which of the browser's events count as what, is only tested.

*Luck and runs*
- Nothing changes an evening's luck. It alone says when each townsperson leaves home, and how their
  coin lands at each fork.
- Wherever the cakes are, a townsperson's hint is as strong. It points the same way at each fork whose
  better side, or lack of one, is the same as they leave.
- A run starts from its evening's luck and the sight, hedges and decoys, and from nothing else of an
  earlier run. Two runs that share those begin alike, whenever the decoys were planted.
- No two evenings get the same number, and nor do two runs of an evening. That no number is skipped is
  only tested.
- A run is set beside the latest run of its evening that had been logged before it began, or beside
  none if there's none. The logbook holds the last 20 that were logged, newest first, and none of
  them ever changes. That the page logs each run once, as its last guest arrives, is only tested.
- The swayed are exactly the townspeople who have taken a lane that they didn't take in the earlier
  run. A run that has gone just as that one did has swayed nobody. Working out which lane a turn took
  is only tested.

*Dares.* A dare is met exactly when all 200 have arrived and: at least 195 have a cake (the feast);
nobody has (the goose chase); every gate has at least 15 guests (the grand tour); or at least 100
have a cake, and more than half of the townspeople's choices were hunches (minds of their own).
The page only awards a dare after finding that a run meets it, and only clears the dares after the
viewer has agreed to a question. That it judges the right run, and only as that ends, is only tested.

**Where the proofs stop.** Apart from the dares and the cakes in hand, they're about the festival's
rules, in rules/. They don't cover the other controls or anything that's shown. Nor do they say that the
luck is fair.

If you add code to rules/, the proofs of what may change from one moment to the next may not cover it.
They cover every method of Festival and Visit, but no plain function. Those about serving guests,
waiting in a lane and leaving home on time cover only `Festival.step`.

**Checked by the compiler:** no file but rules/hints.stet can read a hint's fields or draw the luck
that goes into one, only a fork can ask a hint for a choice, and only a tick of the festival can
bring anyone to a fork (package.stet and app.stet). The page only writes to the browser's storage to
award a dare or to clear them.

**Checked as it runs:** any index, sum or range that the compiler can't prove safe. Outside a tick
of the festival, nothing proves that those checks never fail.

**Only tested**
- That each of the viewer's changes is the one that was asked for, and that walkers and decoys keep
  their pace. Whole evenings are replayed, tick by tick, against a slow model that shares only their
  luck, while cakes, hedges, decoys and sight are changed, and moves undone, at random.
- That a hint can't leak in some other way, such as through when people set out. An evening goes
  just the same if each hint is forged whenever its owner isn't choosing.
- That hints are as common and as often right as the table above says, and that coins are fair and
  tell nothing about a hint.
- That a crowd sometimes goes wrong as a whole, that decoys take over a fork, and that each dare can
  be won.
- How long footprints last, and that a townsperson's are the same as if no decoy had walked there.
- That the crier promises a herd just when someone could imitate, for every sight and set of hedges.
- That the page's controls make the same evening as the rules do, that the setup stays for the next
  one, and that a dare that's met is awarded.
- That the page runs the evening that was asked for, and that the same doings on it give the same run.
- The figures that compare two runs, the chart's lining up, the figures in the logbook's lines, and
  which runs were changed on the way.
- That won dares are kept, shared between tabs and cleared as the rules say, also when storage is full
  or holds nonsense, and that a reload keeps nothing else.
- That the Undo button and its key ask for an undo, and empty the hand, just when there's a move to
  take back, and that the panels are no taller for the button.
- That a drag moves just the cakes that it began on, and that a pinch moves none.
- The limit of 10 pixels, that a press with an empty hand moves nothing, and all that empties the hand,
  even in the middle of a press. These are tried by mouse, finger and keys, but not by pen.
- That signs keep apart on thirteen screens, and that a tooltip neither hides its fork's buttons nor
  takes a press.
- Everything on the screen. The tests open the page with a software GPU, look in the picture for
  walkers, footprints, cakes, hedges, decoys, balloons and the rest, and read the panels' text. It
  hasn't been run on a real GPU or a real touch screen.

## The code
It's all in site/src.
- **rules/** is the festival, in whole numbers. Start with hints.stet, forks.stet and festival.stet.
  luck.stet has an evening's luck, visit.stet numbers and logs its runs, and runs.stet compares two.
  record.stet has the words that the festival's claims use, and replay.tests has the slow model.
- **scene/** draws a festival, and can't change it. picture.stet has the layers. There are no images,
  since each figure is cut out of a quad by a shader.
- **views/** has the panels, and the buttons that lie over the picture. play.stet, hand.stet and
  camera.stet hold the page's state, and map_events.stet shares the pointers between the last two.
  trophies.stet keeps the won dares.

The page uses Stet's look, icons, dialog, data table, toasts, tooltips, shortcuts and gestures. It
leaves out extra/zoomable, which enlarges markup inside a frame, because the canvas has to be drawn
again at each zoom and the meadow has no edges. A press on a stall isn't one of gestures' taps, whose
limit can't be chosen. The dares are saved under a key each, and not in a `storage.slot`, where one
tab's save can lose another's.
