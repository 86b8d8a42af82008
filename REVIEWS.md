# Reviews

## 2027-01-09, at 2cd922d
I found two small bugs, both with the cakes in hand, and none in the tallies, the count of cakes or
the comparing of runs. Each case starts from a fresh visit, paused as it opens, in Chromium.

### Bugs, worst first
**1. Cakes that a mouse drags back to their own stall stay in the hand, and the next press moves
them.**
- *Input.* Drag Violet's cakes over Peach, think better of it, drag them back to Violet and let go.
  Then press Poppy and press Lime, to move Poppy's cakes there.
- *Right answer.* The hand is empty after the drag, and the two presses leave Lime 100 and Violet 100.
  README.md and the ticket say that cakes put down where they were picked up weren't moved. The same
  drag by finger gives just this.
- *What it did.* The cakes were still in hand after they were let go. The press on Poppy dropped them
  there, which left Poppy 200, and Lime got none. Undo parts the piles, but by README.md's rules the
  run stays "changed on the way".

**2. Cakes come back into a hand that Undo has just emptied.**
- *Input.* Move Violet's cakes to Cherry. Hold the mouse down on Poppy, press U, and let go over Poppy,
  whether or not the mouse has been elsewhere in between. Then press Mint.
- *Right answer.* Violet 100 and Poppy 100. Undo "empties the viewer's hand", so a press on a bare
  stall moves nothing.
- *What it did.* The hand emptied at U, and held Poppy's cakes again once the mouse was let go. The
  press on Mint left Mint 100 and Violet 100. Escape ("Put the cakes back") and R ("with none in
  hand") are undone in the same way, and Poppy's cakes end up at Mint.

### For the owner to decide
- **Whose cakes were eaten, when a joined pile has gone back to its first stall?** Move Violet's to
  Poppy, and Poppy's 200 back to Violet. Play for 45 seconds, in which Violet hands out 50, and undo
  twice. Violet has 100 and Poppy 50, though Poppy served nobody. Each undo follows README.md, if all
  200 count as brought to Violet. But "A stall hands out its own first" suggests Violet 50 and
  Poppy 100.
- **Should holding U undo more than one move?** It undoes another at each repeat of the key, and
  there's no redo. Holding R likewise uses up a run's number at each repeat.
- **Should a press on a lawn put cakes down?** Dragged cakes land anywhere behind a gate. Cakes picked
  up by a press go back to their stall if the second press is on the lawn just below another.

### What else I tried
- 150 random moves and undos against a list of what the stalls had held, and 150 more during play.
  The stalls and the ledger always added up to 200, behind two gates at most.
- U after using the slider, the map, a hedge, a signpost, each dialog and the Undo button itself.
- Taps, a canceled touch and every corner's buttons on a phone's screen. Then three runs with sight
  at 6, all 14 hedges and 7 troupes: the two that were left alone matched, with 600 hunches each.
- 24 evenings with the logbook open, and then its oldest line again, which fed the same 187.
- Thirteen window sizes from 320 by 568 to 2560 by 1080, while runs were compared. Nothing overflowed
  sideways, and no panel covered a stall, a signpost or a hedge's button.
- Twenty sessions of 60 random clicks, keys and reloads, with no panic.

I read the code that keeps the dares, but didn't try it with two tabs or full storage. A real GPU, a
real touch screen and other browsers are still untried.

## 2027-01-09, again, at d26c6a1
I looked where the review above didn't, and found two more small bugs, both on phones. Its own two
are still open, since no code has changed. Each case starts from a fresh visit, paused as it opens,
in Chromium with an emulated touch screen where there's a tap.

### Bugs, worst first
**3. On a phone, one tap near a stall's edge moves its cakes next door.**
- *Input.* At 568 by 320, a small phone on its side, tap once just after the number on Violet's sign,
  at (192, 101). Or at 360 by 740, tap 2 pixels inside the right edge of Violet's stall, at (303, 51),
  and let the finger roll 6 pixels to the right. The browser still counts that as a tap.
- *Right answer.* One pile is in hand, and Violet and Poppy have 100 each. By README.md, a move takes
  a drag, or "pressing one stall and then another".
- *What it did.* At 568 by 320, the tap joined the piles at Violet and picked up all 200, so a tap on Mint
  then left Mint 200. The rolling tap left Poppy 200, as it does at 390 by 844. Undo parts the piles,
  but the logbook still says "changed on the way". A finger that doesn't roll does this in a strip at
  the left end of Poppy's sign, 6 pixels wide at 568 by 320, 2 at 640 by 360, and 1 at 667 by 375 and
  320 by 568.

**4. On a small phone on its side, a stall with 100 cakes reads as having 1.**
- *Input.* Open the page at 568 by 320.
- *Right answer.* The signs read "Violet 100" and "Poppy 100", which make the ledger's 200.
- *What it did.* They read "Violet 1" and "Poppy 100". Poppy's sign hides the two zeros, and the signs
  are the same color, so nothing looks cut off. At 640 by 360 they overlap, but can be read.

### For the owner to decide
- **May a signpost's tooltip cover its fork's buttons?** At 1280 by 800, choose Decoys and rest the
  mouse on the signpost at Market Cross. The tooltip hides both of its decoy buttons, and stays while
  the mouse moves to either. The first press there only closes it, and the second plants the decoys.
- **Should the view follow the keyboard's focus?** Tab to the map, press + four times, and tab on. All
  eight stalls and seven signposts take the focus while they're off the screen.
- **Should a page that's left alone win dares?** With nothing touched but Hurry, it won "The feast" on
  the 47th of 120 evenings. README.md allows that: "Any run can win dares."

### What else I tried
- The kept dares: a win and a clearing between two windows, storage that was full, refused or wiped,
  a tab frozen through a clearing, and one that came back by the Back button. All kept the rules.
- 40 evenings with random sight, hedges and decoys, recounted from the seven charts. Everyone who took
  a lane turned at its next fork, and the crier's count and the logbook's figures matched. In 7,529
  turns at Market Cross, no imitation or coin toss was at odds with the turns in view.
- 120 evenings in a row, in which the page's memory stayed at about 6 MB.
- Cakes and decoys changed during the fireworks, which left the logbook's line alone. A line's "Run it
  again" by keyboard, after newer lines had come in above it.
- Moving cakes by pen, by keyboard, and by finger on a page that was scrolled and then turned. Opening
  a dialog in the middle of a drag, and changing tools with a finger on a hedge's button.
- Shortcuts with Ctrl, Alt, Meta or capitals, and with each dialog open. The slider after Back and
  after a reload.
- A crash of the browser's GPU process, after which the picture came back whole, and forced colors.

A real GPU, a real touch screen, a screen reader and other browsers are still untried. The widths of
the signs in bugs 3 and 4 depend on the font, and a phone's may differ.
