# Rails Under the Piggy Bank

A puzzle game on a 2D canvas. A china pig shakes out mixed coins, and you have a little ink to draw
rails that sort them into their jars. Small coins drop through gaps that large ones roll across,
unless they're going too fast. There are nine levels.

It's written in Stet, whose pages are experimental. It has been tried only in Chromium.

    stet run --watch    # serves the page
    stet prove
    stet test

## How to play

**Draw** a slope of about 8°, **Cut** gaps in it, and **Shake the pig**. Each gap is tagged with its
number, its width and the coins that fit, and its tuner under the board changes it by the millimeter.
**Move** and **Erase** change rails, and whatever you remove gives its ink back. A mouse, a finger or the
keyboard will do, and `?` lists the keys.

A trial leaves each coin's path in its kind's color. Press a kind in the table to see only its paths.
You get a star for sorting two thirds of the coins, two for all of them, and three for doing that
with little ink. Every level has a solution that you can trace. Rails and stars are saved in the
browser.

## Fast play

**Fast**, or the F key, plays a trial four times as fast, so each level's solution takes a quarter of
its usual time. While any coin's countdown shows, the whole trial plays at its usual speed. So a stuck
coin's wait stays three seconds with Fast on.

Switching takes effect at once, from where the coins are. It never starts, restarts or ends a trial,
calls off a stroke, or changes a trial's paths, totals, counts, advice or stars. Fast is off at first,
and your choice holds for all levels, in every tab and after a reload.

## What happened at each gap

A gap's tag and tuner carry the same number, as in #1. Pointing at a tuner, or focusing it, lights its
gap. Tags stay during a trial, behind the coins.

**Counts.** A gap's line joins the two places that it's measured between. A coin reaches the gap when
any part of it comes within 5 mm of that line. When a trial ends, each gap counts the coins that
reached it, by kind, under the first of these that applies, or says that nothing reached it.

- **Jammed:** it was within that reach when it was counted as stuck.
- **Went through:** its center crossed the line, in either direction.
- **Skipped:** the tag says that it fits.
- **Too big:** any other.

**Advice** follows the first coin to end outside its own jar, or on a tie the earlier out of the pig.
Its path is bold, unless another kind's paths are chosen. The advice tells what it did at its last three
gaps, in the order first reached, whether there were more, and where it ended. Then it gives the first
remedy that applies to any of its gaps, naming the last reached if several qualify. A gap is above a
jar if its middle is between that jar's sides. The remedies are rules of thumb, and may not work.

1. It jammed at a gap whose tag, in that trial, didn't say that it fits: widen that gap past the coin's
   size, or else narrow it or lower its far side.
2. It stuck anywhere else, even at a gap that it fits: it needs a steeper slope or a way out, at its
   cross.
3. It skipped a gap above its own jar: slow it down, or widen that gap.
4. It was too big for a gap above its own jar: widen that gap past its size.
5. It ended in a smaller coin's jar, and went through a gap above that jar: narrow that gap below its
   size.
6. Otherwise, its jar is further left or right.

**After a change,** counts and advice stay, and are marked as from before it. A gap keeps its counts,
whatever its number becomes, while its line is just where it was. Other gaps show nothing of the trial.
The advice uses each gap's present number, or calls it "a gap that you've changed". When the trial's
rails return, everything returns. A new shake drops the counts and advice, as does whatever drops the
trial.

## The rules that it keeps

**Every coin ends in one jar or on the floor.** It's proved that:

- A trial has just the pig's coins, and each ends once and for good. That takes at most 304 seconds of
  play and one more for each coin, and skipping to the end can't hang.
- A coin is counted in a jar only if it's between the sides of a jar with that label, and wholly below
  its rim. It's counted as on the floor only if it touches the floor outside the jars. A coin in
  either place has always ended.
- Every coin is clear of the rails, walls, bars and jars' sides where it leaves the pig, and stays
  so, on any level and with any rails.
- The recording that the page draws from has just one landing for each coin that has ended, stuck or
  not, with that coin's kind, fate and place. Painting the coins leaves out no landing or loose coin.

The paths, how a landed coin is painted, and where it lies in its jar or on the floor are only tested.

**The totals match the pig's contents to the cent.** It's proved that each coin is added to the total
that its fate calls for, that the money in the right jars, in the wrong jars, spilled and still to come
always adds up to what the pig held, and that none is still to come at the end. What each coin is
worth, and the figures on the page, are only tested.

**A coin never passes through a gap narrower than itself.** This is checked on every move. The physics
proposes a move, and an exact check in whole numbers allows it or leaves the coin where it is. It's
proved that:

- The check is against all the rails, walls, bars and sides of jars, and nothing else.
- A coin makes a proposed move just when it's allowed.
- No part of an allowed move takes its center across such a gap, between any two places on those.

It's only tested that coins do get through wider gaps, that gaps are found, measured and tagged
correctly, and that coins and rails are painted at their true sizes. The check doesn't cover the space
beside another coin.

**Stuck coins are counted as spilled after a visible wait.** It's proved that:

- A countdown runs just when its coin has been still for three quarters of a second, as "What was
  decided" defines it.
- A coin is counted as stuck only after the countdown's full three seconds, and is then added to the
  spilled money.
- Painting the countdowns writes the seconds that are left on every coin that has one.
- The usual speed is chosen for the whole of a countdown, even with Fast on.
- Only the code for skipping to the end, changing the rails or opening a level asks for a trial to be
  finished at once, which cuts the wait short.

It's only tested that nothing else you do runs that code, that the page plays the three seconds in real
time, and that the pig doesn't hide them.

**Fast changes only how soon things happen.** It's proved that four times the usual speed is chosen when
Fast is on and no countdown is running, and the usual speed otherwise. It's only tested that the page
plays at the chosen speed, that switching changes no result and calls off no stroke, and that no level's
solution starts a countdown.

**A gap counts each coin that reached it exactly once, and no other,** whether you watch or skip. It's
proved that:

- At each move, the gaps that a coin reaches and the lines that it crosses are recorded, and no others.
  None is forgotten.
- Each coin that's recorded at a gap is in just one of its four counts, under its own kind.

The geometry of reaching and crossing, and which count applies, are only tested, against a plain model.
It's also only tested that watching and skipping show the same counts.

**No coin is reported as going through a gap narrower than itself.** It's proved that a coin is counted
as going through only if one of its moves was found to cross the line, and those are the checked moves
above. But gaps and crossings are measured in floating point, so the rule as a whole is only tested.

**Counts and advice never point to the wrong gap.** It's proved that looking up a gap's counts, or its
present number, goes by the gap's line, and finds a match if there is one. Comparing two lines is only
tested. So is the rule that a gap keeps its line when one of its rails is drawn again, or cut far
from it.

It's proved that the advice's coin is the first to end outside its jar, and that there's one whenever
any coin does. It's also proved that remedy 1 picks a gap where the story says that the coin jammed, and
whose tagged width is no more than the coin's, whenever there is one. Picking the last of several is
only tested, as are the story, the remedy that's shown and the bold path.

**It's also proved** that:

- Rails keep to the paper, the level's ink and the limits on rails below, and rails that do are never
  refused. Where the paper's edges lie is only tested.
- A rail costs its length, to the nearest millimeter.
- Stars follow the rule above, from where the coins ended and the ink used.
- A jar is painted with its own kind's name, and a tag with a number and its gap's measured width. It's
  only tested that a tag and its tuner have the same number.

**Where the proofs stop.** A crash isn't ruled out, even during a trial. No index or precondition can
fail in the trial's, the physics' or the recording's own code, but that leaves out helpers that they
call, such as the vector arithmetic, and the rest of the page. The proofs share the code's conversions
between millimeters and its grid, and those that reach into the page assume Stet's experimental model
of pages. They cover the answers that are worked out, and what the painting code asks for. It's only
tested that the page uses the current level and trial, and shows those answers.

**Rails in the same places give the same results.** It's proved that the game holds them as the very
same list, whichever end they were begun at, in whatever order and by whatever edits, and that making
that list neither adds, loses nor moves a rail. It's only tested that the gaps and the trial are worked
out from that list alone, and that a trial is the same at several frame rates and with skipping.

**The rest is only tested:** the physics, including how far coins sink into each other, that each
level's solution earns three stars, that a trial runs on the rails on show, the stars for a trial that's
left, the tools and tuners, the keyboard's pen, Undo and Redo, saving, a second tab, scrolling on
phones, and what else the page shows. The phones are Chromium's emulation, and not real ones. Tests check
when sounds are played, but nobody has listened to them.

## What was decided

- Rails in the same places always give the same gaps, paths, totals, counts, advice and stars, however
  they were drawn and at any frame rate. Only the gaps' numbers can differ, after tuning.
- Coins are in the order of the real ones' sizes, but further apart: 18, 26, 36, 48 and 62 mm.
- A rolling coin keeps its speed as it climbs out of a gap. A real one would jam far too often.
- Coins in a pile may overlap by a few millimeters. The pig doesn't wait for a pile that reaches its
  slot, so a new coin may begin inside another, and is then pushed out.
- A coin is still while it stays within 4 mm of one spot, and its countdown starts after three quarters
  of a second of that. A knock that frees it calls the countdown off. After 5 minutes out of the pig,
  a coin counts as still even if it's moving. That's time to roll the length of any level's ink.
- A stuck coin fades and reappears on the floor, and a cross marks where it was.
- A gap gets a tag if it's at most 70 mm wide, and lies between a rail and another rail, a bar, a wall
  or a jar's rim, with nothing else in the way. One between two fixed things, such as two jars, has none.
- Tuning a gap moves the rail's end, or the whole rail if the gap is beside it. Joined ends stay joined.
  If it can be measured from either of two ends, and is as wide from both, it's the higher that moves.
- **A tuner's press changes its own gap by just 1 mm, or is refused with a message.** It's refused if it
  would take that gap's tag away, as when something else would come in the way or become its side.
- Gaps are listed from left to right, but the tuner that was pressed last keeps its place. If other gaps
  lose their tags, that may leave blanks before it, and lower its number. When a trial's rails return, so
  do the numbers that its gaps had.
- Of two gaps that are straight above each other, the narrower is listed first, or else the lower.
- A coin's place is looked at 240 times a second, and a center that comes exactly onto a gap's line has
  crossed it. Gaps that it first reaches together are told from left to right, whatever their numbers.
- A gap's line is where it was if each end is within 1/16 mm of its old place, which is less than any
  move of a rail's end. Rails that are erased and drawn again in the same places count as the trial's.
- A cut that would take less than half a millimeter off a rail is no change at all.
- A cut's new ends are rounded to 1/16 mm, in whichever way leaves the most gaps' lines where they were.
- A gap whose middle is straight over a jar's side isn't above that jar.
- Counts have a list of their own below the tuners, or below the Shake button on a phone. Their coming
  and going moves neither the board nor a tuner, so the page never shrinks from under the window.
- The board is never taller than the window, and has no pinch zoom. A swipe on it draws, so a phone held
  sideways has at least 44 pixels beside it, where a swipe scrolls the page.
- Clicking or tapping Fast during a stroke leaves the focus on the board. Tabbing off the board, even
  to Fast, still calls off the keyboard's stroke.
- A level can have up to 40 rails, each at least 8 mm long, to the nearest millimeter.
- Saved rails that cost more than a level's ink show as blank paper. A level's ink will never be
  lowered, so no player should meet that.
- A press that changes no rail leaves a trial running, however long it's held. Changing the rails
  finishes the trial, as skipping does. A stroke does that as soon as the rails on show differ from
  the trial's, and calling it off doesn't restart the trial.
- Leaving a level during a trial gives it the stars that watching to the end would have. Best stars
  never go down. Any level opens with a full pig and no trial.
- Each level keeps its own Undo and Redo until the page is closed or reloaded. They change only the
  level on show, only to rails that it had before, and never undo what another tab did.
- If another tab changes a level's rails, this one takes them, and drops that level's Undo and Redo,
  whether or not it's on show. If it is, its trial is dropped too. The other levels keep theirs.
- The keyboard's pen shows as soon as the keyboard brings the focus to the board, and a mouse or a
  finger hides it. While it's hidden, Enter only shows it, in the middle of the board. So the keyboard
  never starts a stroke where its pen isn't showing.

## The code

- site/src/rules has the rules, with no vars or views. The claims are in trial, recording, coin,
  watch, pace, tally, layout, scene, gaps, journey, counts, advice, gap_proof and slot_proof.
- site/src/paint draws the parts of the board, and picture.stet puts them together. The claims are in
  cabinet, rails and shower. Words go through the port `Lettering`, where picture.tests reads them.
- game, drafting, hands, playback and fast_play hold the page's state, and app.stet lays out its views.
  The claims are in app and playback.

It uses Stet's look, icons, tabs, dialog, toasts, tooltips, shortcuts, extra/data_table and extra/undo.
It leaves out extra/zoomable, which pans by the same drags and arrow keys that draw rails here. The
counts aren't an extra/data_table, since most of its cells would be empty, and a row for each gap
wouldn't fit under the board.
