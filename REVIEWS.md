# Reviews

## 2027-01-09, at 2cd922d
I found two small bugs, both with the cakes in hand, and none in the tallies, the count of cakes or
the comparing of runs. Each case starts from a fresh visit, paused as it opens, in Chromium.

### Bugs, worst first
**1. Cakes that a mouse drags back to their own stall stay in the hand, and the next press moves
them.**
- *Input.* Drag Violet's cakes over Peach, think better of it, drag them back to Violet and let go.
  Then press Poppy and press Lime, to move Poppy's cakes there.
- *Right answer.* The hand is empty after the drag, and the two presses leave Lime 100 and Violet 100.
  README.md and the ticket say that cakes put down where they were picked up weren't moved. The same
  drag by finger gives just this.
- *What it did.* The cakes were still in hand after they were let go. The press on Poppy dropped them
  there, which left Poppy 200, and Lime got none. Undo parts the piles, but by README.md's rules the
  run stays "changed on the way".

**2. Cakes come back into a hand that Undo has just emptied.**
- *Input.* Move Violet's cakes to Cherry. Hold the mouse down on Poppy, press U, and let go over Poppy,
  whether or not the mouse has been elsewhere in between. Then press Mint.
- *Right answer.* Violet 100 and Poppy 100. Undo "empties the viewer's hand", so a press on a bare
  stall moves nothing.
- *What it did.* The hand emptied at U, and held Poppy's cakes again once the mouse was let go. The
  press on Mint left Mint 100 and Violet 100. Escape ("Put the cakes back") and R ("with none in
  hand") are undone in the same way, and Poppy's cakes end up at Mint.

### For the owner to decide
- **Whose cakes were eaten, when a joined pile has gone back to its first stall?** Move Violet's to
  Poppy, and Poppy's 200 back to Violet. Play for 45 seconds, in which Violet hands out 50, and undo
  twice. Violet has 100 and Poppy 50, though Poppy served nobody. Each undo follows README.md, if all
  200 count as brought to Violet. But "A stall hands out its own first" suggests Violet 50 and
  Poppy 100.
- **Should holding U undo more than one move?** It undoes another at each repeat of the key, and
  there's no redo. Holding R likewise uses up a run's number at each repeat.
- **Should a press on a lawn put cakes down?** Dragged cakes land anywhere behind a gate. Cakes picked
  up by a press go back to their stall if the second press is on the lawn just below another.

### What else I tried
- 150 random moves and undos against a list of what the stalls had held, and 150 more during play.
  The stalls and the ledger always added up to 200, behind two gates at most.
- U after using the slider, the map, a hedge, a signpost, each dialog and the Undo button itself.
- Taps, a canceled touch and every corner's buttons on a phone's screen. Then three runs with sight
  at 6, all 14 hedges and 7 troupes: the two that were left alone matched, with 600 hunches each.
- 24 evenings with the logbook open, and then its oldest line again, which fed the same 187.
- Thirteen window sizes from 320 by 568 to 2560 by 1080, while runs were compared. Nothing overflowed
  sideways, and no panel covered a stall, a signpost or a hedge's button.
- Twenty sessions of 60 random clicks, keys and reloads, with no panic.

I read the code that keeps the dares, but didn't try it with two tabs or full storage. A real GPU, a
real touch screen and other browsers are still untried.
