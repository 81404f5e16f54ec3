# A Bay That Glows

A moonlit bay, seen from above and drawn by WebGPU. Its 400,000 plankton drift with the currents, and flash wherever the water shears. A flash spends a plankter's light, and it then rests for ten seconds. So a wake goes dark, until its eddies wind fresh water into it as blue filaments. A rower, a ray and a school of mullet stir the bay while you watch.

    stet run    # serves it at http://127.0.0.1:8080, for a browser that has WebGPU

- **Hand** and **Oar** (keys 1 and 2). Drag to stir, or tap to splash. The fish scatter, and if you hold still the ray comes to look.
- **Sand** and **Spade** (3 and 4). Draw the inlet, or any other sandbar or channel. A tide comes every minute, and each ebb takes plankton out to sea. A narrow inlet holds the tide back.
- Every other tide, a bloom brings lost plankton back down the coast. Even a narrow inlet lets some of it in, so there's no need to reopen yours.
- **Reveal** shows the plankton that are dark: ready ones in blue, and resting ones in rose.
- **New night** starts again. So does the page, if the browser takes its GPU away.

## What narrowing gains

In twelve minutes, the untouched bay loses about a third of its plankton. An inlet of 8 m or less keeps nearly all of them, and going narrower gains no more. These are the percentages of dusk's plankton in the bay, with the gap in the middle of the mouth and 4,000 plankton. A bay can pass 100 by catching some that began at sea.

| Inlet | Minutes 0–2 | 2–4 | 4–6 | 6–8 | 8–10 | 10–12 |
|-|-|-|-|-|-|-|
| Untouched, 21.5 m | 89.5 | 79.8 | 72.7 | 67.6 | 65.4 | 68.5 |
| 14 m | 95.2 | 97.9 | 97.2 | 94.3 | 92.5 | 94.9 |
| 8 m | 96.8 | 98.7 | 99.8 | 100.6 | 100.3 | 100.1 |
| 4 m | 98.7 | 98.8 | 99.7 | 99.1 | 98.9 | 99.3 |
| 2 m | 99.2 | 99.0 | 99.4 | 99.1 | 99.2 | 99.3 |
| Closed | 100 | 100 | 100 | 100 | 100 | 100 |

In each span, an inlet of 8 m or less has to hold more than the untouched one, and no inlet may hold over two points less than a wider one in the same place. That's measured for these six, and isn't proved.

## The rules

These are proved, of the same whole-number code that the GPU runs. The proofs trust Stet's model of a GPU.

- **The plankton add up.** In every census, those that are ready, flashing and resting in the bay equal those that were there at dusk, plus arrivals through the inlet, minus departures. Each figure is the true count of the plankton that the census was given. Each crossing is counted once, until one plankter has made four billion round trips.
- **Water that moves all together triggers no flash.** If every cell has the same flow, nobody starts to flash, however fast it goes. A flash starts exactly when a ready plankter feels more shear than it can bear. There's no shear where the cells around it all move alike, and there's some between two streams that don't.
- **A rest is never cut short.** However a plankter is stirred, its flash runs until its store is empty. It then stays dark for all 600 ticks of its rest, and is ready at the end of them.

These are only tested.

- What feeds those rules: rounding the currents to whole numbers, and splitting the plankton into batches to be counted.
- That a narrower inlet lets in less of the tide, at a gentler speed, and loses fewer plankton on the ebb. What that gains over a night is left to the slow checks.
- That the water goes around the land and stays stable, and that water which turns like a wheel has no shear.
- The blooms, the inlet's width, and how the boat and the animals move.
- The figures on the page, and the picture. Tests look in it for the water, sand, trees, wakes, hand, oar, boat, animals, beacons and fireflies.

The moon's reflection, the shape of the filaments and the notice of a bloom have only been looked at. The page has only run on a software GPU, so its frame rate on a real one hasn't been measured.

## Where the brief was silent

- "Fresh water" means water whose plankton are ready.
- Plankton are never born and never die. Those that drift out of the picture wait at sea until they're brought back.
- The census counts everything west of a fixed line between the headlands, wherever you put your sandbars. The beacons mark the widest gap on the narrowest crossing near that line.
- Plankton slide off a sandbar. Those under a great heap of sand may stay buried, and still count.

## The code

It's all in site/src. Start with world.stet.

| | |
|-|-|
| rules/ | The proved rules: a store of light, shear, a plankter's tick and the census |
| bay/ | The simulation: the shore and the tide on the CPU, and the water and the plankton on the GPU |
| visitors/ | Whatever stirs the water |
| scene/ | The shaders. There are no images or meshes |
| app, play, input, toolbar, gauges | The page |

`stet prove` checks the proofs. `stet test` takes about seven minutes, since the page's tests draw in software.

The two checks in slow/ stand apart from those. Each runs the whole world for twelve minutes, which takes about five for each inlet on four cores. Run them after any change to the tide, the currents or the blooms.

    stet build slow/narrowing_pays.stet -o tmp/pays && tmp/pays
    stet build slow/narrowing_never_hurts.stet -o tmp/hurts && tmp/hurts north 21.5 18 6

The first tries six inlets in the middle of the mouth. The second takes `north`, `middle` or `south` and any widths up to 21.5 m, and checks that none holds over two points less than a wider one.

The page uses Stet's look, icons, shortcuts and tooltips. It leaves out toasts, since the notice of a bloom has to last as long as the bloom does, by the world's clock. It leaves out dialog too, since one line of help for each tool is enough.
