# Rails Under the Piggy Bank

This is a puzzle game for the browser. A china pig shakes out mixed coins, and you have a little ink to
draw rails that sort them into their jars. Small coins drop through gaps that large ones roll across,
unless they're going too fast. There are nine levels.

It's written in Stet, whose pages are experimental, and it has been tried only in Chromium.

## How to start and play

Run this in the project's folder, and open http://127.0.0.1:8080. It needs Stet, and Node 22.15 or later.

    stet run

**Draw** a slope of about 8°, **Cut** gaps in it, and **Shake the pig** to run a trial. Each gap has a tag
with its number, its width and the coins that fit, and a tuner under the board that changes it by the
millimeter. **Move** and **Erase** change rails. After a trial, the page says what happened at each gap,
and what to try next. A mouse, a finger or the keyboard will do, and `?` lists the keys.

### An example: winning level 2

1. Start the page as above, and press **2** in the row of levels. This pig holds five dimes and four quarters.
2. Press **Show a solution to trace**. Two dashed lines appear.
3. Drag along each line, from dot to dot. The page says "Ink: 454 mm used, 246 left", and the gap's tuner
   reads "#1 26 mm fits dimes".
4. Press **Shake the pig**, and watch. The dimes drop through the gap, and the quarters roll across it.

The totals read "$1.50 of $1.50 in the right jars", with $0.00 under each of Wrong jar, Spilled and To
come. You get three stars, and "Perfect, and thrifty!"

## What is proved, and what is only tested

`stet prove` checks the proofs, which hold for every input, and `stet test` runs the tests.

**Every coin ends in one jar or on the floor.** It's proved that a trial has just the pig's coins, and that
each ends once and for good. That takes at most 304 seconds of play and one more for each coin, so skipping
can't hang. A coin that isn't stuck ends just when it's in a jar or on the floor, and is recorded as what and
where it is. Coins start clear of everything solid, and stay so. Painting leaves out no coin that has left
the pig. The paths, how a landed coin looks and where it lies are only tested.

**The totals match the pig's contents to the cent.** It's proved that each coin goes into the right total,
that the four totals always add up to what the pig held, and that nothing is still to come at the end. What
each coin is worth is only tested.

**A coin never passes through a gap narrower than itself.** This is checked on every move. It's proved that
the check covers just the rails, walls, bars and jars' sides, that a coin makes a move just when the check
allows it, and that no allowed move takes its center across such a gap. The check doesn't cover the space
beside another coin. It's only tested that coins do get through wider gaps, and that gaps are found and
measured correctly.

**Stuck coins are counted as spilled after a visible wait.** It's proved that a countdown starts as the rules
below say, that its seconds are written on the coin, and that the coin is given up only after all three.
It's proved that the speed is chosen as Fast's rule says, and that only the code for skipping, changing the
rails or opening a level finishes a trial at once. It's only tested that nothing else you do runs that code,
that the page plays at the chosen speed, and that the pig hides no countdown.

**A gap counts each coin that reached it exactly once.** It's proved that each move records just the gaps
that it reaches and crosses, and forgets none. Each coin that's recorded is in one count, under its own
kind, and goes through only if it was found to cross. The geometry, and which count applies, are only
tested, against a plain model. So it's only tested that no coin is reported as going through a narrower gap.

**Counts and advice point to the right gap.** It's proved that a gap's counts and present number are looked
up by its line, and found if there's a match. It's proved that the advice's coin is the first to go astray,
whenever one does. Remedy 1 is proved to pick a gap where the story says that it jammed, and whose tag is no
wider than the coin, if there is one. Comparing two lines, keeping a line through a cut and the rest of the
advice are only tested.

**Rails in the same places give the same results.** It's proved that the game holds them as the very same
list, however they were drawn, and that this neither adds, loses nor moves a rail. It's only tested that the
results come from that list alone, at any frame rate or speed, watched or skipped.

**These are proved too.** Rails keep to the paper, the ink and their limits, and rails that do are never
refused. A rail costs what the rules say, and the stars follow from where the coins ended and the ink used. A
jar is painted with its own kind's name, and a tag with a number and its gap's width. Gaps are numbered 1, 2,
3 and so on, but their order, and that a tag and its tuner agree, are only tested.

**Everything else is only tested.** That includes the physics, the paper's edges, each level's solution, the
tools and tuners, Undo, saving, a second tab and phones. It also includes that the page uses the current
level, rails and trial, and shows the proved answers. The phones are Chromium's emulation, and nobody has
listened to the sounds.

**A crash isn't ruled out.** No index or precondition can fail in the trial's, the physics' or the
recording's own code, but that leaves out their helpers and the rest of the page. The proofs share the
code's conversions between millimeters and its grid, and some assume Stet's experimental model of pages.

## The rules

### Rails and ink

- A rail costs its length, to the nearest millimeter, and whatever you remove gives its ink back.
- A level can have up to 40 rails. Each stays on the paper, and is at least 8 mm long, to the nearest
  millimeter.
- A click with Cut makes a gap of 22 mm, and a stub of under 8 mm goes with it. A cut that would take less
  than half a millimeter off a rail changes nothing.
- Rails in the same places always give the same gaps, paths, totals, counts, advice and stars, however they
  were drawn and at any frame rate or speed. Only the gaps' numbers can differ, after tuning.

### Coins

- The coins are 18, 26, 36, 48 and 62 mm across. That's the real ones' order, but further apart.
- A coin is in a jar once it's between the sides and wholly below the rim. It's spilled if it touches the
  floor outside the jars.
- A rolling coin keeps its speed as it climbs out of a gap, since a real one would jam far too often.
- Coins in a pile may overlap by a few millimeters. The pig doesn't wait for a pile that reaches its slot, so
  a new coin may begin inside another, and is then pushed out.
- A coin is still while it stays within 4 mm of one spot, or once it has been out for 5 minutes, which is time
  to roll the length of any level's ink. After three quarters of a second of that, it shows a three-second
  countdown, which a knock that frees it calls off. When that runs out, the coin is stuck. It fades onto the
  floor as spilled, and a cross marks where it was.

### Gaps and tuners

- A gap gets a tag if it's at most 70 mm wide, and lies between a rail and another rail, a bar, a wall or a
  jar's rim, with nothing else in the way. Tags stay during a trial, behind the coins.
- A tag's width is rounded to the nearest millimeter, and coins go by the true width. So a coin may just get
  through a gap whose tag doesn't say that it fits.
- A gap's tag and tuner carry the same number. Pointing at the tuner, or focusing it, lights the gap.
- Gaps are numbered from left to right. Of two in a column, the narrower is first, or else the lower. But the
  tuner that was pressed last stays put until the rails change in another way. If other gaps lose their tags,
  that may leave blanks before it, and lower its number.
- A tuner's press changes its own gap by just 1 mm, or is refused with a message. It's refused if it would
  break a rule of rails and ink, or take that gap's tag away, as when something else would come in the way or
  become its side.
- Tuning moves the rail's end, or the whole rail if the gap is beside it, and joined ends stay joined. If the
  gap is as wide from either of two ends, the higher one moves.

### Trials and stars

- A trial leaves each coin's path in its kind's color. Pressing a kind in the table shows only its paths.
- You get a star for sorting two thirds of the coins, two for all of them, and three for doing that with
  little ink. Best stars never go down. Every level has a three-star solution that you can trace.
- Skipping, changing the rails or leaving the level finishes a trial at once, with the stars that watching
  would have given. Any level opens with a full pig and no trial.
- A press that changes no rail leaves a trial running, however long it's held. A stroke finishes it as soon as
  the rails on show differ from the trial's, and calling the stroke off doesn't restart it.
- **Fast**, or the F key, plays a trial four times as fast, except while a countdown shows. Switching takes
  effect from where the coins are, and never starts, restarts or ends a trial, or calls off a stroke.

### Counts

A gap's line joins the two places that it's measured between. A coin reaches the gap when any part of it
comes within 5 mm of that line, which is looked at 240 times a second. When a trial ends, each gap counts the
coins that reached it, by kind, under the first of these that applies, or says that nothing reached it.

- A coin **jammed** if it was within that reach when it was counted as stuck.
- It **went through** if its center crossed the line in either direction, or came exactly onto it.
- It **skipped** the gap if the tag says that it fits.
- Otherwise it was **too big**.

### Advice

The advice follows the first coin to end outside its own jar, or on a tie the earlier out of the pig. Its path
is bold, unless another kind's paths are chosen. The advice tells what it did at its last three gaps, whether
there were more, and where it ended. Gaps are told in the order first reached, and on a tie from left to
right, whatever their numbers.

Then it gives the first of these remedies that applies to any of the coin's gaps, naming the last reached if
several do. They're rules of thumb, and may not work. A gap is above a jar if its middle is strictly between
the jar's sides.

1. If it jammed at a gap whose tag, in that trial, didn't say that it fits, widen that gap past the coin's
   size, or else narrow it or lower its far side.
2. If it stuck anywhere else, even at a gap that it fits, it needs a steeper slope or a way out, at its cross.
3. If it skipped a gap above its own jar, slow it down, or widen that gap.
4. If it was too big for a gap above its own jar, widen that gap past its size.
5. If it ended in a smaller coin's jar, and went through a gap above that jar, narrow that gap below its size.
6. Otherwise, its jar is further left or right.

### After you change the rails

- Counts and advice stay, and are marked as from before the change. A new shake drops them, as does whatever
  drops the trial.
- A gap keeps its counts, whatever its number becomes, while each end of its line is less than 1/16 mm from
  where it was. Other gaps show nothing of the trial. The advice uses each gap's present number, or calls it
  "a gap that you've changed".
- A cut's new ends are rounded to 1/16 mm, in whichever way leaves the most lines where they were. A cut can
  still, very rarely, make a gap lose its counts though it's 30 mm or more away.
- When the trial's rails return, by Undo or by being drawn again, so do its counts, advice and gaps' numbers.

### Saving, Undo and a second tab

- Rails and stars are saved in the browser. So is Fast, which is off at first, and holds for every level and tab.
- Saved rails that cost more than a level's ink show as blank paper. A level's ink will never be lowered, so
  no player should meet that.
- Each level keeps its own Undo and Redo until the page is closed or reloaded. They change only the level on
  show, only to rails that it had before, and never undo what another tab did.
- If another tab changes a level's rails, this one takes them, and drops just that level's Undo and Redo. If
  that level is on show, its trial is dropped too.

### The keyboard and the screen

- The keyboard's pen shows as soon as the keyboard brings the focus to the board, and a mouse or a finger hides
  it. While it's hidden, Enter only shows it, in the middle of the board.
- The keyboard's stroke is called off when the focus leaves the board. Clicking or tapping Fast during a stroke
  leaves the focus there.
- Counts are listed below the tuners, or below the Shake button on a phone. Their coming and going moves
  neither the board nor a tuner.
- The board is never taller than the window. A swipe or a pinch on it draws, so a phone held sideways has at
  least 44 pixels beside it to scroll by.

## The code

- site/src/rules has the rules, with no vars or views, and most of the claims. The top of numbering.stet says
  how gaps are counted off, and the top of gaps.stet says when two are the same.
- site/src/paint draws the parts of the board, and picture.stet puts them together. Words go through the port
  `Lettering`, where picture.tests reads them.
- game, drafting, tuners, guides, hands, playback and fast_play hold the page's state, and app.stet lays out
  its views.
- Tests are beside the file that they're about, apart from phones.tests, second_tab.tests and same_rails.tests.
  Their shared steps are in the two helpers.tests, and their colors are in colors.tests. Spec functions, claims
  and plain models are kept apart from the code that they check, even where they look like copies.

The page uses Stet's look, icons, tabs, dialog, toasts, tooltips, shortcuts, extra/data_table and extra/undo.
It leaves out extra/zoomable, which pans by the same drags and arrow keys that draw rails here. The counts
aren't an extra/data_table, since most of its cells would be empty, and a row for each gap wouldn't fit under
the board.
