# A Bay That Glows

A moonlit bay, seen from above and drawn by WebGPU. Its 400,000 plankton drift with the currents, and flash wherever the water shears. A flash spends a plankter's light, and it then rests for ten seconds. So a wake goes dark, until its eddies wind fresh water into it as blue filaments. A rower, a ray and a school of mullet stir the bay while you watch.

    stet run    # serves it at http://127.0.0.1:8080, for a browser that has WebGPU

- **Hand** and **Oar** (keys 1 and 2). Drag to stir, or tap to splash. The fish scatter, and if you hold still the ray comes to look.
- **Knock** on the boat (key K, or tap it with Hand or Oar), and [a ring of light](#knocking) runs out across the bay.
- **Sand** and **Spade** (3 and 4). Draw the inlet, or any other sandbar or channel. A tide comes every minute, and each ebb takes plankton out to sea. A narrow inlet holds the tide back.
- **Without a pointer,** Tab to the water, which gets a ring and a line of help. Held arrow keys move the tool 10 m a second, in the screen's directions and never off the chart, and holding Space presses it. It starts where the pointer last was, or else in the middle of the bay. Losing the focus lifts it and stops it.
- Every other tide, a bloom brings lost plankton back down the coast. Even a narrow inlet can let some of it in. If yours is closed, the bloom's notice and Sand's help say so, and that the spade reopens it.
- **Reveal** shows the plankton that are dark: ready ones in blue, and resting ones in rose.
- **New night** starts again, from the untouched shore.
- **Log** (key L) shows whether your inlet helped, and lets you [try a shore again](#the-log).

From 568×320 up, and upright from 320×568, nothing covers either light of the untouched inlet. On a sideways phone the title goes, and the gauges keep every figure within the top fifth of the window. Where the gauges' sum takes two lines, each sign stays with its figure. Tooltips are dark, like the panels.

## Knocking

- **What knocks.** K does, whatever the tool, and with the log open or closed. So does pressing Hand or Oar within 3 m of the rowboat's middle, by pointer, finger or Space, and that press still splashes and stirs. Every press is a knock, but holding one doesn't repeat it. Dragging over the boat doesn't knock, and Sand and Spade never do.
- **The ripple.** Each knock sends exactly one, in its own night, however slow the frames. It's round, and starts where the boat was. It spreads 15 m a second by the night's clock, and dies out at 30 m or when its night ends. Land doesn't stop it.
- **It lights the plankton by shear,** as everything else does. The water in a ripple rocks out and back, hard enough to set off any that are ready. Those that are resting stay dark.
- **It carries nothing away.** A knock moves no sand, and its ripple leaves the currents and the plankton's places as they were. A night without one is just as it was.

## The log

The Log button and L open and close it, and Escape closes it. It starts closed, and stays open from night to night. Looking at it never changes the night.

- **Readings.** Open or closed, it reads the census and the inlet at dusk and every five seconds after, by the night's own clock. A reading's share is the plankton in the bay as a percentage of those at dusk, to one decimal. From dusk to the latest, none is missing, doubled or later changed.
- **The chart** draws each night's share, on axes that fit every night and at least two minutes. Blooms are shaded, and a mark shows where tonight's inlet differs from the reading before.
- **The dashed line is only a guide.** It's the first twelve minutes of one untouched night, measured beforehand. Yours can stray from it by a few points, if you stir the water or your GPU rounds differently.
- **The legend** gives every line at the time of tonight's latest reading, or at its last if it ends sooner. Each night's inlet is the one in its last reading. Below it is the time to the next bloom, or what's left of this one.
- **The table** has a row for each whole minute of tonight, newest first. Those in the bay a minute before, plus in, minus out, are those in the bay now. Until the first row, one plain line under the headings says when it comes. At 960×540 that shows without scrolling, even with three past nights.
- **Past nights.** A night that ends is kept if it has a reading at 0:10. The newest three stay. They're numbered from 1 as they're kept, and a reload forgets them.
- **Start from this shore** ends tonight, and begins a night with that sand and those channels as they were last left. It's as if they were drawn in an instant at dusk, so every night begins with the same plankton. If the browser takes its GPU away, the night ends, and the next starts from its shore.
- **Room.** From 960×540 up, the open log leaves the gauges, the tools and both lights of the untouched inlet clear. In a smaller window it may cover the bay and the gauges. It scrolls wherever it doesn't fit.

## What the owner has decided

- **How narrowing is judged.** It's on one night, by the three rules under [What narrowing gains](#what-narrowing-gains).
- **A crack or a thin wall reads as a small gap,** usually of 0.3 m, since plankton can cross some thin walls.
- **Buried plankton count.** They slide off a sandbar, but a heap about 18 m square buries 9% of them.
- **A jetty may turn a bloom away,** since blooms hug the north coast.
- **The spade stops at 43.5 m.** It leaves the roots of the headlands, without which the widest mouth would hold more than a narrower one.
- **The coast current enters a dug mouth.**

## When the inlet is closed

When watertight sand cuts more than half of the bay's water off from the sea, the inlet is closed and has no lights, wherever that sand runs. Sand is watertight if it stands clear of the water all the way along, which takes a wall from half a meter to a meter thick.

The census still counts everything west of a fixed line between the headlands, which shows faintly on the water while Sand or Spade is chosen. So a closed inlet also says what share of the water west of that line the sea still reaches, as in "Inlet closed · 11% left outside". That's rounded to a whole percent, and left out at 0.

Unless it's closed in that way, the inlet is measured, but only from 16 m inside the census line to 9 m outside it. So a wall 40 m inside, which leaves most of the bay open, still reads "Inlet 21.5 m". A gap in a bar that's beyond that limit isn't the one that's measured or lit, and the tide in the mouth goes by the measured width even when such a bar has closed the inlet.

## What narrowing gains

In twelve minutes, the untouched bay loses about a third of its plankton. An inlet of 8 m or less keeps nearly all of them, and going narrower gains no more. These are the percentages of dusk's plankton in the bay, with the gap in the middle of the mouth and 4,000 plankton. A bay can pass 100 by catching some that began at sea.

| Inlet | Minutes 0–2 | 2–4 | 4–6 | 6–8 | 8–10 | 10–12 |
|-|-|-|-|-|-|-|
| Untouched, 21.5 m | 89.5 | 79.8 | 72.7 | 67.6 | 65.4 | 68.5 |
| 14 m | 95.2 | 97.9 | 97.2 | 94.3 | 92.5 | 94.9 |
| 8 m | 96.8 | 98.7 | 99.8 | 100.6 | 100.3 | 100.1 |
| 4 m | 98.7 | 98.8 | 99.7 | 99.1 | 98.9 | 99.3 |
| 2 m | 99.2 | 99.0 | 99.4 | 99.1 | 99.2 | 99.3 |
| Closed | 100 | 100 | 100 | 100 | 100 | 100 |

These rules are judged on one night. They're measured for the inlets in the two tables, and aren't proved.

- **The two-point rule.** In each span, no inlet may hold over two points less than one in the same place that's at least 2 m wider, up to the untouched 21.5 m.
- **Inlets of 8 m or less** aren't compared with each other. In every span, each must hold at least 95%, and more than the untouched one.
- **A dug mouth** need only end the night, in minutes 10–12, below the untouched one.

Digging the mouth wider loses more, since it lets the coast current in. Each of these dug mouths is a straight cut through the headlands. Other widths and shapes could break the rules, since chance moves a narrow inlet's figure by about a point, and the untouched one's by up to four.

| Dug mouth | Minutes 0–2 | 2–4 | 4–6 | 6–8 | 8–10 | 10–12 |
|-|-|-|-|-|-|-|
| Middle, 24 m | 88.0 | 74.9 | 65.3 | 59.7 | 56.1 | 57.4 |
| Middle, 30 m | 86.5 | 72.2 | 61.6 | 53.1 | 48.9 | 54.0 |
| Middle, 36 m | 84.7 | 67.3 | 55.5 | 49.9 | 46.4 | 48.1 |
| Middle, 42 m | 82.6 | 62.6 | 48.6 | 44.4 | 42.4 | 43.6 |
| From the north bank, 26 m | 87.4 | 74.6 | 65.9 | 61.9 | 56.1 | 58.2 |
| From the north bank, 32 m | 86.9 | 69.7 | 58.3 | 50.5 | 48.4 | 51.8 |
| From the south bank, 26 m | 87.7 | 73.6 | 62.1 | 57.1 | 55.4 | 55.7 |
| From the south bank, 32 m | 86.0 | 70.9 | 58.1 | 50.1 | 47.3 | 53.2 |

## The rules

These are proved. The first four are of the same whole-number code that the GPU runs, and trust Stet's model of a GPU.

- **The plankton add up.** In every census, those that are ready, flashing and resting in the bay equal those that were there at dusk, plus arrivals through the inlet, minus departures. Each figure is the true count of the plankton that the census was given. A new plankter is ready, and has made no crossing. The GPU's loop never changes its nerve or where it began, and counts each crossing once, until one plankter has made four billion round trips.
  - Splitting the plankton into batches to be counted, and showing the figures, are only tested.
- **Water that moves all together triggers no flash.** If every cell has the same flow, nobody starts to flash, however fast it goes. A flash starts exactly when a ready plankter on the chart feels more shear than it can bear. There's no shear where the cells on its four sides move alike, and there's some between two streams that don't.
  - A cell's flow is its current plus any ripples. Adding those up and rounding them to whole numbers is only tested. So are how much shear there is, how much a plankter can bear, and that water which turns like a wheel has none.
- **A rest is never cut short.** However a plankter is stirred, its flash runs until its store is empty. It then stays dark for all 600 ticks of its rest, and is ready at the end of them. The GPU's loop moves each plankter's light on by just one tick, on the chart or off it.
  - It's only tested that the bay runs that loop once a tick, that a plankter which comes back in a bloom is the same one, and that 600 ticks take ten seconds on the page. Below 20 frames a second, they take longer.
- **Plankton enter and leave the bay only by drifting.** A move that begins or ends in the bay is at most a meter east or west, and a meter north or south. So is any other, except that a plankter can leave the chart, or come back, at the edge of the open sea. Within those limits, one that's on the chart goes exactly where the currents send it.
  - It's only tested that every move goes through this rule, that the currents send a plankter along with the water and not through sand, and that lost ones do come back. Those are worked out in floats.
- **The sea is stopped by watertight sand, and by nothing else.** The flood that decides whether the inlet is closed finds every cell that there's a way to from the open sea, and none beyond a barrier that holds the sea in, wherever that runs.
  - Which sand counts as watertight, adding up the share that's reached, and what the page then says and lights, are only tested.
- **No tool stays pressed after the viewer has let go.** A free tool is pressed by a pointer or Space going down, and by nothing else. It's lifted when that one comes up, and a loss of focus lets go of Space and the arrows. Each change gives a move that says whether it's pressed.
  - It's only tested that the browser's events reach this rule, and that its moves reach the world.
- **A knock sends one ripple, and moves no sand.** Each press of the tool is reported once, as it goes down. Of all that a tool can do, only a press of Hand or Oar within 3 m of the boat's middle knocks, and that always does. A knock adds exactly one ripple, at the boat's middle, and leaves the shore as it was. Each step of the ripples widens every one by a quarter of a meter, and drops just those that have come 30 m.
  - It's only tested that K knocks once for each press, that a knock reaches its own night however slow the frames, and that the ripples take one step a tick. So are a ripple's shape, that it lights the plankton on both sides of a sandbar and none beyond its reach, and that it leaves the sand, the currents and the plankton's places alone. Its shape is worked out in floats.
- **A night's readings have no gaps, and never change.** From dusk to the latest there's exactly one for every five seconds, and a new one leaves the others as they were. A reading has as many in the bay as the census that it's made from, and its share is the nearest tenth of a percent.
  - It's only tested that the census is taken on the right tick, and that a count which comes late or out of turn still reaches its own night.
- **The table's rows add up.** There's one for each whole minute, newest first, with the crossings between that minute's first reading and its last. Those in the bay a minute before, plus in, minus out, are those in the bay now.
  - Showing the rows is only tested.
- **The right nights are kept.** A night that ends is kept just if it has reached 0:10, with its readings and the shore that it's handed. The newest three stay unchanged, and no number is used twice.
  - It's only tested that this shore is the one that the viewer left, and that a night begins from it with the usual plankton.

These are only tested.

- That a closed sandbar holds the plankton in under hard stirring, even if it's thin or slanting, and that the page doesn't say "Inlet closed" while water can get through.
- That no tide gets through a wall, however thin, and that sand which is drawn across a running tide leaves no spring behind.
- That a narrower inlet lets in less of the tide, at a gentler speed, and loses fewer plankton on the ebb. What that gains over a night is left to the slow checks.
- That a mouth which is dug wider loses more on the ebb than the untouched one, and that its tide stays bounded. The tide's top speed has no ceiling, and needs none, since the sea bed holds a wide mouth's tide well below it.
- That the water goes around the land and stays stable.
- That an oar's eddies go dark and wind in a thin blue filament, both in the water and in the picture. That's for one stroke.
- That a stroke keeps its tool and its night, even if frames are slow.
- That a stroke by keyboard moves the same sand as by pointer, and that the arrows keep their speed, their directions and to the chart.
- That nothing covers the lights. That's tried in about 250 sizes of window, with and without a touch screen, and in 24 with the log open.
- The log's chart, legend and countdown, its keys, and that looking at it changes neither the shares nor a stroke.
- That the empty table's line shows at 960×540, and that each sign in the gauges' sum stays with its figure. The tooltips' colors were only checked by eye, since a test can't read them.
- The blooms, their notice and the help, the inlet's width, and how the boat and the animals move.
- The figures on the page, and the picture. Tests look in it for the water, sand, trees, wakes, hand, oar, boat, animals, beacons, fireflies, census line and moon.

The page has only run on a software GPU, so its frame rate on a real one hasn't been measured. With four made-up nights of eight hours in the open log, a development build took up to 9 ms for a reading, 18 for one that added a row, and 60 to open the log.

## Where the brief was silent

- "Fresh water" means water whose plankton are ready.
- Plankton are never born and never die. Those that drift out of the picture wait at sea until they're brought back. They go on resting there, and nothing sets them off.
- The beacons mark the widest gap on the narrowest crossing near the census line.
- Whichever of the pointer and Space presses the tool first has it until it lets go. Opening the browser's menu or leaving the window lifts it, since the page can't hear what's released there.
- For the chart's marks, the inlet differs when the legend's words for it do. So moving a gap, or changing what a closed inlet leaves outside, makes no mark.
- The axes end at round figures. Past 25 minutes, a line is drawn through the lowest and highest reading in each pixel or so, and marks that close are merged. Every reading is still kept.
- Until tonight has a reading, as while the GPU is away, its line says "no reading yet", and the others are given at 0:00.
- A night that ends while a slow GPU is still counting is listed once those counts come. If the GPU is lost first, the night's readings end before the first one that went with it.
- A ripple is 2 m from front to back, and fades over its last 2 m. Ripples that meet add up. A ripple shows only by the plankton's light, so a second knock shows little until they've rested.
- A press that's held into a new night, or while Sand is changed for Hand, doesn't knock. A knock while the GPU is away is dropped, since there's no night for it.
- From 540 to 647 pixels high, the log's lines close up and its buttons are lower, even on a touch screen. That makes the room for the table's first line.
- Opening the log leaves the focus where it is, so that a stroke by keyboard goes on. It comes after the Log button in Tab's order.

## The code

It's all in site/src. Start with world.stet.

| | |
|-|-|
| rules/ | The proved rules: a store of light, shear, a plankter's move and its tick, the census, and the sea's reach |
| bay/ | The simulation: the shore, the tide and the list of ripples on the CPU, and the water and the plankton on the GPU |
| visitors/ | Whatever stirs the water |
| scene/ | The shaders. There are no images or meshes |
| log/ | The log: the proved readings and logbook, the recorder that fills them, and the panel that shows them |
| app, play, pace, input, controls, sketch, toolbar, gauges | The page |

`stet prove` checks the proofs. `stet test` takes about forty minutes, since the page's tests draw in software.

The three checks in slow/ stand apart from those. Each runs the whole world for twelve minutes, which takes five to ten for each inlet on four cores. Run them after any change to the tide, the currents, the blooms or the spade's reach.

    stet build slow/narrowing_pays.stet -o tmp/pays && tmp/pays
    stet build slow/narrowing_never_hurts.stet -o tmp/hurts && tmp/hurts north 32 21.5 6
    stet build slow/untouched_line.stet -o tmp/line && tmp/line

The first tries six inlets in the middle of the mouth. The second takes `north`, `middle` or `south` and any widths, and checks the two-point rule, the 95% and how dug mouths end. Widths over 21.5 m are dug, up to 42 m in the middle or 32 m from a bank, and the untouched inlet is then run too. The third checks each reading of the log's dashed line to 0.2 points, with all 400,000 plankton, and prints the figures to paste in if it has moved. The visitors stir that night, so run it after a change to them too.

The page uses Stet's look, icons, shortcuts, tooltips and data_table. The arrows and Space don't go through shortcuts, which hears presses and not how long a key is held. Nor does Escape, which a tooltip would take first. It leaves out toasts, since the notice of a bloom has to last as long as the bloom does, by the world's clock. It leaves out dialog too, since one line of help for each tool is enough, and a dialog is modal, which would stop you from drawing while the log is open. The log isn't one of panes either, since it lies over the picture and doesn't resize it. Stet has no part for charts, so that's plain SVG.
