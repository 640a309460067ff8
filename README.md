# Rails Under the Piggy Bank

A puzzle game on a 2D canvas. A china pig shakes out mixed coins, and you have a little ink to draw
rails that sort them into their jars. Small coins drop through gaps that large ones roll across,
unless they're going too fast. There are nine levels.

It's written in Stet, whose pages are experimental. It has been tried only in Chromium.

    stet run --watch    # serves the page
    stet prove
    stet test

## How to play

**Draw** a slope of about 8°, **Cut** gaps in it, and **Shake the pig**. Each gap is tagged with its
width and the coins that fit, and the buttons under the board tune it by the millimeter. **Move** and
**Erase** change rails, and whatever you remove gives its ink back. A mouse, a finger or the keyboard
will do, and `?` lists the keys.

A trial leaves each coin's path in its kind's color. Press a kind in the table to see only its paths.
You get a star for sorting two thirds of the coins, two for all of them, and three for doing that
with little ink. Every level has a solution that you can trace. Rails and stars are saved in the
browser.

## The rules that it keeps

**Every coin ends in one jar or on the floor.** It's proved that a trial has just the pig's coins,
that each tick takes some of a limited time from every coin that hasn't ended, and that a coin's fate
never changes once it has one. Working out which jar a coin is in is only tested.

**The totals match the pig's contents to the cent.** It's proved that the money in the right jars, in
the wrong jars, spilled and still to come always adds up to what the pig held, and that none is still
to come at the end.

**A coin never passes through a gap narrower than itself.** This is checked on every move. The physics
proposes a move, and an exact check in whole numbers allows it or leaves the coin where it is. It's
proved that a coin makes only allowed moves, and that no part of an allowed move takes its center
across such a gap, between any two places on the rails. That coins do get through wider gaps is only
tested, and so is the width that's shown for a gap.

**Stuck coins are counted as spilled after a visible wait.** It's proved that a coin is counted as
stuck only after the whole of its countdown, and that it's then added to the spilled money. That the
countdown is drawn, and lasts three seconds, is only tested. Skipping to the end skips that wait too.

It's also proved that a layout's rails stay on the paper and within its ink, and that a trial earns at
least two stars just when every coin is in its own jar. Measuring a rail's ink is only tested.

The rest is only tested: the physics, that each level's solution earns three stars, the tools, saving,
and what the page shows. The proofs don't rule out a panic. One test checks when sounds are played,
but nobody has listened to them.

## What was decided

- The same rails always give the same trial, at any frame rate.
- Coins are in the order of the real ones' sizes, but further apart: 18, 26, 36, 48 and 62 mm.
- A rolling coin keeps its speed as it climbs out of a gap. A real one would jam far too often.
- A coin is still while it stays within 4 mm of one spot, and its countdown starts after three quarters
  of a second of that. A knock that frees it calls the countdown off. After 40 seconds out of the pig,
  a coin counts as still even if it's moving.
- A stuck coin fades and reappears on the floor, and a cross marks where it was.
- Pressing the board or changing the rails during a trial skips to its end first.
- A level can have up to 40 rails, each at least 8 mm long.
- If another tab saves, this one takes its rails, and drops its own trial and Undo.

## The code

- site/src/rules has the rules, with no vars or views. The claims are in trial, coin, watch, tally,
  layout, scene and gap_proof.
- site/src/paint draws the parts of the board, and picture.stet puts them together.
- game, drafting, hands and playback hold the page's state, and app.stet lays out its views.

It uses Stet's look, icons, tabs, dialog, toasts, tooltips, shortcuts, extra/data_table and extra/undo.
It leaves out extra/zoomable, which pans by the same drags and arrow keys that draw rails here.
