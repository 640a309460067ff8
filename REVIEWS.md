# Reviews

## 2027-01-08, at 7d768c7

Places are in board millimeters, and each case starts with nothing saved.

**Tried on the built page, in Chromium:** Fast by button, key and tap, held down, switched many times
in a trial, and from a second tab; a hidden tab; the ticket's cases 1, 2, 7 and 8, and the counts of 4;
40 and 41 rails; very gentle slopes; a phone's width; full storage; and a save that's cut short. These
showed no bug.

**Tried on the rules alone:** about 23,000 boards (shaky solutions, cups and loose rails), each also
with its rails in the opposite order and drawn from their other ends, and each gap tuned both ways. None
panicked, took over 90 seconds of play, left a coin stuck in the air, or counted a coin through a gap
narrower than itself. The bugs below were found that way, and then seen on the page.

### Bugs, worst first

**1. The same rails give different totals if they're drawn from their other ends.**

- Input: on level 9, draw (20,230)-(110,340) and (220,280)-(130,340), and run a trial. Clear the paper,
  draw (110,340)-(20,230) and (130,340)-(220,280), and run another.
- Right: the same result twice. README.md and the help say that the same rails always give the same
  one, and that rails drawn again in the same places count as the trial's. The page agrees that they're
  the same, since it takes away "From before your changes".
- Seen: $2.10 in the wrong jars and $2.54 spilled, and then $1.10 and $3.54. Gap 2's jam has a quarter
  the first time, and a penny the second.
- It also happens with no redrawing. After the first trial, use Move to drag each rail's upper end 20 mm
  to the right, let go, and drag it back.
- The totals differed on 13 of the boards, all on level 9, and two were rough tracings of its solution.
  No change in stars was seen.

**2. A gap that hasn't changed loses its counts, and the advice says that you've changed it.**

- Input: on level 2, draw (120,290)-(350,322) and (349,352)-(600,357), and run a trial. Gap 1 (26 mm)
  has 5 dimes skipped and 4 quarters too big. Erase the first rail, and draw it again just as before.
- Right: the counts return, and the advice is "Slow it down, or widen gap 1." README.md says that when
  the trial's rails return, everything returns.
- Seen: there are no counts, and the advice is "Slow it down, or widen a gap that you've changed."
  Nothing is marked as from before a change.
- The same goes if you only click the first rail with Cut at (170,297), far from the gap, which should
  then keep its counts as gap 2.
- About 1% of the boards had a gap whose line changed with the order of the rails.

**3. Pressing one Widen button again and again can widen another gap.**

- Input: on level 8, draw (138,163)-(228,186), (260,186)-(415,199), (227,231)-(393,336) and
  (509,428)-(625,454). The gaps are 41, 28, 52, 59 and 44 mm. Press gap 3's Widen four times, without
  moving the mouse.
- Right: the first rail never moves, since it's no side of that gap. README.md says that gaps are listed
  from left to right, and that only the one that's being tuned keeps its place.
- Seen: the second press takes away the tuned gap's tag, and the list becomes 29, 59, 41 and 44 mm. So
  the leftmost gap, which nobody has tuned, is now gap 3, after one that's 300 mm to its right. The last
  two presses widen it to 43 mm, and lift the first rail's end from (228,186) to (228,184). The gap that
  was being tuned comes back as gap 2.

### For the owner to decide

- **Fast saves little when coins stick,** as README.md's question says. Bug 1's first board takes 22
  seconds with Fast on, against 27 with it off. Those are the trials that a player is trying to mend.
- **A coin can go through a gap whose tag says that it doesn't fit.** On level 9, a quarter went through
  (594,288)-(644,304), which is 48.498 mm wide and tagged 48. It's wider than the coin, so the spec holds.
  Four of the boards had such a gap.

## 2027-01-08, a second review, at b18e401

The code is the same as above, so bugs 1 to 3 stand, and the numbers go on from there. Screen sizes are
in CSS pixels. The phones were Chromium's emulation, with touch events, and not real ones.

**Tried on the built page, in Chromium:** phones upright and sideways, swipes and a pinch; double clicks;
drawing, cutting and tuning by keyboard; shortcuts with the help open, and after the focused button is
disabled or removed; Undo with storage full or blocked; a tab that's frozen, or left and reached by Back,
while another edits its level; dark mode; and skipping level 9 in a bowl of 40 rails, which took under
2 seconds. Only the phones and a double click with Cut showed bugs.

**Tried on the rules alone:** each level's solution, drawn from every choice of ends and in shuffled
orders, always sorted every coin. In about 16,000 generated trials, no two coins sank more than 6 mm into
each other once they were half a second out of the pig. On about 20,000 boards, each gap was tuned both
ways and each rail was cut twice at its middle, which found bug 6.

### Bugs, worst first

**4. On a phone held sideways, the board traps the player, and each try to scroll draws a rail.**

- Input: on a touch screen of 844×390, open level 1. Flick up once from just above the board, to bring it
  into view. The page stops about 210 pixels down. Now swipe up or down, to reach Shake or the tools.
- Right: the player can get to Shake and Undo, and scrolling doesn't change the rails. README.md says
  that a finger will do.
- Seen: the board is 828×589, so it fills the screen, with no button in view. No swipe scrolls the page,
  even one that starts in the 8-pixel margin. Each draws a rail, which is saved, and three used up all
  600 mm of ink. A reload comes back to the same place. Turning the phone upright gets out.
- It's the same at 667×375 and 740×360. At those three sizes the pig and the jars never fit on the screen
  together, either. At 915×412 the page has two columns, and can be scrolled.

**5. A narrow phone scrolls sideways.**

- Input: open the page on a touch screen of 320×568, and swipe left over the level's description.
- Right: nothing moves. TICKET.md says that "a phone never scrolls sideways".
- Seen: the page is 349 pixels wide, and slides 29 to the left. Until it does, the Erase button is cut
  off by the screen's edge. It's too wide at 344×882 as well, and fits at 360.

**6. A second click with Cut, on the same spot, can count as a change though nothing looks different.**

- Input: on level 2, draw (115,301)-(336,317), and click it with Cut at (226,309). Shake, and after a
  second click the same spot again, which is now the middle of the gap.
- Right: the trial goes on, since that gap is cut already. README.md says that a press that changes no
  rail leaves a trial running.
- Seen: the trial ends at once. The gap is still 22 mm and the ink still 195 mm, but there are no counts,
  and the advice is marked "From before your changes" and speaks of "a gap that you've changed". In the
  save, one end has moved by 1/16 mm.
- With no trial, a double click there takes two Undos, and the first seems to do nothing. Of 40 double
  clicks at whole pixels along (120,290)-(600,357), at 1280×800, two moved an end in this way.

### For the owner to decide

- **Pinching the board draws a rail, and doesn't zoom.** At 390×844, one pinch left a rail of 137 mm.
  README.md says why the board has no zoom of its own, but a dime is under 8 pixels wide there, so
  players are likely to try it. Undo takes the rail away.
