# Everyone Else Went Left

This is a toy town that shows how a crowd can go wrong when everyone in it is being sensible. Two
hundred townspeople set out for a festival with eight gates. There's a free cake for each of them, but
behind only two of the gates. Every walker has an imperfect private hint, and can see which way the
last few people turned at each fork, so a few early walkers can send the whole town the wrong way.

Footprints are **gold** where a hint counted, and **blue** where the walker would have gone that way
whatever their hint said. You can move the cakes, hide corners with hedges and plant decoys, and then
run the same evening again to see what difference you made.

## Running it

    stet run     # serves it at http://127.0.0.1:8080, for a browser that has WebGPU
    stet prove   # proves the claims
    stet test    # runs the tests, many of them in Chromium, which takes about ten minutes

On the page, `?` explains the festival and lists the keys. Here is a first experiment.

1. Let the first evening run to its end, which takes about a minute and a half unless you press Hurry.
   The crowd starts wrong and rights itself. The crier, under the title, says that 104 of 200 found a
   cake.
2. Wait for Evening 2. Choose **Hedges**, and press both corners of Market Cross, which is the fork
   nearest the town. Nobody there can see the way that anyone else went.
3. Open the **Logbook**, and press **Run it again** on the line for Evening 1. The same people set out
   with the same luck, under the heading "Evening 1, run 2". Those who go another way this time carry
   a white balloon.
4. The run ends with 169 swayed, and the crier says, "The evening is over. 98 of 200 found a cake.
   That's 6 fewer than in run 1."

## The rules

### Three promises
1. **Each choice follows a whole-number tally** of the walker's hint and the turns that they actually
   see. A coin is tossed only for a tie.
2. **Nobody can read another person's hint,** and the page never shows one.
3. **The cakes handed out and the cakes remaining always match the supply** of 200.

### Hints, hedges and decoys
At a fork, each turn in view counts 1 for its side, and the walker's hint counts from 1 to 5 for its
side. A turn is in view if it's one of the last few, was made less than three seconds ago, and isn't
behind a hedge. The slider sets the *sight*, which is how many turns that is, from none to six.

A hint is picked up on leaving town. At each fork it tends to point to the *better side*, which is the
one that then has more cakes beyond it.

| A hint that counts | 1 | 2 | 3 | 4 | 5 |
|-|-|-|-|-|-|
| is carried by | 48% | 31% | 16% | 4% | 1% |
| and is right | 58% | 65% | 72% | 79% | 86% |

A hedge hides everyone who turns round its corner. One hedge skews what people see, and two leave them
nothing but their hints. Decoys are a troupe of three scarlet figures who keep marching round the same
corner. A decoy is simply someone whose hint counts 7, and who takes no cake.

### Moving the cakes
- You move a stall's cakes by dragging them, or by pressing that stall and then another. Piles that are
  joined move as one.
- Mouse, pen and finger follow one rule. A press that never strays more than **10 pixels** from where
  it began is a press on that stall, and anything else is a drag. A stall's sign is part of the stall.
- Enter and the space bar press a stall as they go down. A mouse's other buttons only put cakes back.
- One press or one drag makes at most one move. A press that begins with an empty hand moves no cakes.
- A drag takes the cakes of the stall where it began, and always ends with an empty hand.
- Cakes that are let go anywhere but behind a gate go back. They haven't been moved, and nor have
  cakes that are put down where they were picked up.
- Cakes are in hand only while you drag them, or because your latest press on the map picked them up.
  They're handed out at their old stall until they're put down.
- They go back if you press a lawn, a signpost or anything else on the map but a stall. They also leave
  your hand if you press Escape outside a dialog, choose a tool or undo a move, if they run out, or if
  another run starts. Pause, Hurry, the slider and the panels' other controls leave them in hand.
- Whatever empties the hand, it stays empty until a new press begins.

### Undoing a move
- **Undo** (U) takes the latest move's cakes back to the stall that they came from, and parts any piles
  that the move joined. It goes back a move at a time, as far as the run's first, and there's no redo.
- It works at any time and with any tool. While there's no move to take back, as when any run starts,
  it's disabled and U changes nothing, not even what's in the hand.
- It only moves cakes. Time doesn't go back, those on the road keep their hints, and hedges, decoys and
  sight stay.
- Cakes that were handed out stay handed out, and a stall hands out its own before any that were
  brought to it. So if 28 join 99 and ten are handed out, Undo leaves 28 and 89. A move whose cakes
  have all gone still takes a press to undo, and nothing goes back.
- When a joined pile is moved, all of it counts as brought, even to the stall that some of it came from.

### Evenings and runs
An *evening* has its own luck and its own two stocked gates. A *run* is one playing of an evening.
- Every visit opens on the same first evening. Hedges, decoys and sight aren't kept from another visit.
- A run is finished when its last guest arrives. Fireworks follow, and then a new evening, with a new
  supply at new gates.
- **Run it again** (R) starts the current evening from its first moment, at any time. Everyone is home,
  the footprints are gone, and the cakes are where the bakers left them.
- Hedges, decoys, sight, pause and hurry stay from one run to the next, a new evening's included.
  Decoys that stand when a run starts march as if planted just then.
- A first run is headed "Evening 1", and the next "Evening 1, run 2". Abandoned runs keep their
  numbers, and a new evening takes the next unused number.
- In every run of an evening, each townsperson looks the same, leaves home at the same moment, and has
  a hint of the same strength and a coin that lands the same way at each fork. At a fork, their hint
  points the same way whenever the better side there, or the lack of one, is the same as they leave. So
  the same doings at the same moments give the same run.

### Comparing runs
Until its fireworks end, a run is set beside the latest run of its evening that had finished before it
began, if there is one. No earlier run enters into a tally.
- A townsperson is *swayed* from their first turn that goes another way than their own did in that run,
  and from then on carries a white balloon. Decoys are never swayed.
- The ledger counts the swayed, and shows how many that run had fed by the same moment. The crier ends
  by saying how many more or fewer were fed.
- The chart adds a strip with all that run's turns at the fork. Turns made at the same moment line up.
  If a decoy and a townsperson turned at once, they stand side by side, each in line with their own kind.

The **Logbook** lists this visit's last 20 finished runs, newest first, and isn't kept over a reload.
- A line gives the evening and run, how many were fed, how many of the townspeople's 600 choices were
  hunches, and the sight, hedges and troupes as the run finished. It never changes, whatever decoys or
  you do in the fireworks.
- A line's own "Run it again" runs that evening with the present hedges, decoys and sight.
- A run is marked "changed on the way" if you moved cakes, or changed the sight, a hedge or a troupe
  once anybody had left home. Undoing the move, or changing something back, doesn't remove the mark.

### Dares
Any run can win a dare, even one that nobody touched. Once all 200 have arrived, *the feast* is met if
at least 195 have a cake, *the goose chase* if nobody has, and *the grand tour* if every gate has at
least 15 guests. *Minds of their own* is met if at least 100 have a cake, and more than half of the
townspeople's choices were hunches.
- Won dares are kept in the browser, through a reload or a later visit. A kept dare shows as won and
  isn't announced again, and a win in one tab never loses a win from another.
- If nothing can be saved, or what was saved can't be read, the festival still runs, and dares can be
  won for that visit.
- "Start the dares again" asks first, and then clears them all, in every tab. A run that has already
  ended doesn't win them back. So a dare shows as won only if it was met in this browser since the dares
  were last cleared.

### What the page shows
- A tie leaves one gold foot and one blue. A townsperson's trail lasts until five more townspeople have
  walked over it, and then fades in under two seconds. Decoys don't count toward those five. A decoy's
  scarlet trail lasts until any five have taken that lane, decoys included.
- The crier only says that a hunch or two could start a herd if one can start. With sight at 0 or 1 he
  says instead that walkers see too few turns, and otherwise, with all fourteen corners hedged, that no
  herd can form.
- Pressing a signpost charts its fork. Its tooltip shows above it, clear of that fork's hedge and decoy
  buttons. While those buttons are out, it isn't shown if a zoomed view leaves no room there. No
  tooltip ever takes a press.
- No sign covers another, down to a screen of 568 by 320 or 320 by 568. A count that doesn't fit beside
  its stall's name goes below it.
- You can zoom and look around by mouse, by fingers, or by keys once you've tabbed to the map. A zoomed
  view doesn't follow the keyboard's focus, and 0 on the map shows it all again.
- A key that's held down repeats, U and R included, but a held space bar presses a stall just once.

## What's proved, and what's only tested
What's proved holds for any run of any evening, whatever you do and whenever you do it.

**Choices (the first promise)**
- *Proved.* Every choice is the tally of the chooser's own hint and exactly the turns in view, and their
  own coin decides only a tie. It's called imitation exactly when the opposite hint would have led the
  same way, however a coin fell. With both corners hedged every choice is a hunch, and with sight at 0
  or 1 nobody imitates. No crowd can turn a decoy.
- *Only tested.* Coins are fair, a crowd sometimes goes wrong as a whole, and decoys take over a fork.

**Hints (the second promise)**
- *Proved.* Whoever leaves town gets a fresh hint of 1 to 5, which never changes and is only consulted
  when they choose. They leave nothing at a fork but which way they turned and when. The better side is
  worked out rightly. The compiler checks that only hints.stet can read a hint or draw its luck, only a
  fork can ask it for a choice, and only a tick can bring anyone to a fork.
- *Only tested.* Hints are as common and as often right as the table says. They don't leak in some
  other way, such as through a coin or through when people set out.

**Cakes (the third promise) and people**
- *Proved.* The cakes always add up to 200, as do the people. The remaining cakes are behind two gates
  at most. As many guests have a cake as were handed out, each from the stall at their own gate, and
  only a bare stall turns anyone away. Everyone goes where their own turns lead, never waits at the end
  of a lane, and arrives just once, within 138 seconds of the run's own time. A tick, which is a
  sixtieth of a second, never hangs or crashes, short of a run of millions of years.
- *Only tested.* Walkers and decoys keep their pace. Whole runs are replayed against a slow model that
  shares only their luck, while a viewer meddles at random.

**Changes and undoing**
- *Proved.* A move or an undo changes only the stalls and the moves that can be undone, and a change of
  hedges, decoys or sight changes nothing but those three. A move counts only if cakes change stalls,
  and can then be undone for the rest of that run alone. An undo returns as many cakes as the latest
  move carried, or all that are left there if that's fewer. No stall ends up with more than it had
  before the move, and if no cake has been handed out since, each has just what it had. With no
  move to take back, an undo changes nothing in the festival.
- *Only tested.* Each control, Undo included, makes just the change that was asked for, and only once.

**The cakes in hand**
- *Proved.* The page only makes a move when a pointer comes up or a key presses a stall. It makes one
  at most, which empties the hand, as does letting go of a drag. While the hand is empty, moving a
  pointer or letting it go picks up nothing and moves nothing.
- *Only tested.* The browser's events are told apart as presses, drags and pinches, and the other rules
  for moving the cakes hold. They're tried by mouse, finger and keys, but not by pen.

**Luck, runs and comparing**
- *Proved.* Departures, coins and hints keep to an evening's luck, as the rules say. A run starts from
  that luck and the sight, hedges and decoys, and from nothing else. No two evenings share a number,
  and nor do two runs of one. A run is set beside the latest of its evening that had been logged before
  it began. The logbook holds the last 20 that were logged, newest first and unchanged. The swayed are
  exactly the townspeople who have taken a lane that they didn't take in the earlier run.
- *Only tested.* The page runs the evening that was asked for, skips no number, keeps the hedges, decoys
  and sight, and logs each run once, as it finishes. The same doings give the same run. Which lane a
  turn took, the figures, the chart's lining up and "changed on the way" are worked out rightly.

**Dares**
- *Proved.* A dare is met exactly when the rules say. The page only awards one after finding that a run
  meets it, only clears them after you've agreed, and saves nothing else.
- *Only tested.* Each dare can be won. The page judges the right run, as it ends, and awards what it
  meets. Dares are kept, shared and cleared as the rules say.

**What the page shows**
- *Proved.* Nothing here is proved.
- *Only tested.* The tests look at the picture through a software GPU, read the panels' text, and try
  each rule above on footprints, the crier, signs, tooltips and zooming. The page hasn't been run on a
  real GPU or a real touch screen.

**Where the proofs stop.** Apart from the dares and the cakes in hand, the proofs are about the code in rules/, and not about the
controls that call it. An index, a sum or a range that the compiler can't prove safe is checked as the
page runs, and outside a tick nothing proves that those checks never fail.

If you add code to rules/, the proofs of what may change from one moment to the next may not cover it.
They cover every method of Festival and Visit, but no plain function. Those about serving guests,
waiting in a lane and leaving home on time cover only `Festival.step`.

## Where things are
The code is all in site/src.
- **rules/** is the festival, in whole numbers. Start with hints.stet, forks.stet and festival.stet,
  whose claims are grouped by the three promises. visit.stet numbers and logs the runs, and runs.stet
  compares two.
- **scene/** draws a festival with shaders, and can't change it. picture.stet has the layers.
- **views/** has the panels, the dialogs and the buttons over the picture, each beside its own styles.
  app.stet puts them together, and site/style.css has the styles that they share.
- **The page's state** is in play.stet (the run and its time), hand.stet (the cakes in hand),
  selection.stet (the tool and the charted fork), camera.stet and trophies.stet (the won dares).
- **Input** comes through commands.stet for the shortcuts, and map_events.stet for the map. That passes
  a press on a stall to hand.stet, which decides whether it's a move.

Most tests are beside their code, so hand.tests has all that fills and empties the hand, and
map_events.tests has what counts as a press, a drag or a pinch.
- **app.tests** looks at the picture, and **views/desk.tests** tries hedges, decoys and the slider.
  undoing.tests, comparing.tests and layout.tests each follow one subject across the page.
- **helpers/** has what the page's tests share. browsing.tests opens and reads the page, pointers.tests
  presses and drags, and looking.tests reads the picture.
- **rules/replay.tests** has the slow model. Like rules/record.stet and the spec functions, it says
  again what the code does in order to check it, so never merge it with that code.

The page uses Stet's look, icons, dialog, data table, toasts, tooltips, shortcuts and gestures. It
leaves out extra/zoomable, which enlarges markup inside a frame, because the canvas has to be drawn
again at each zoom and the meadow has no edges. A press on a stall isn't one of gestures' taps, whose
limit can't be chosen. The dares are saved under a key each, and not in a `storage.slot`, where one
tab's save can lose another's.
