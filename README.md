# Tugboats and Icebergs

A game on a 2D canvas. Keep a fjord's ferry lane open with two tugs, while shallow bergs drift out to sea and deep ones creep inland. A season takes four to nine minutes, and ends on a chart of every drift track and canceled sailing.

It's written in Stet, whose pages are experimental. It has been tried only in Chromium.

    stet run --watch    # serves it, and needs Node 22.15 or later
    stet prove          # proves the claims
    stet test           # runs the tests, many of them in Chromium

## How to play

- **Drag a berg** to where you want it, or click it and then click the place. The nearer free tug ropes it and tows it there. If both are busy, the order waits its turn.
- **A tag such as 11:00** names the sailing that a berg is going to block. While you aim, time slows, the water that's too shallow for the berg turns sandy, and a tag says what the tow would achieve.
- **Keep watch on what you've put aground.** Melting floats a berg off, and makes it split or roll, which also throws off its rope. A crack shows about three hours before.
- **The side view** shows each keel in the two currents. Point at a berg to see the bottom along its way.
- **The chart** can be zoomed and replayed at any time. Trace picks out the bergs that canceled a sailing.
- P pauses, F speeds up, N chooses a berg, the arrows aim, T tows, C casts off and Escape abandons an aim. You can give orders in a pause.

An address such as `?season=surge&ice=42` always brings the same new ice. Best scores are kept in the browser, but a season in progress is lost on a reload.

## The rules that it keeps

Each proof covers every call that returns. It isn't proved that nothing panics.

**A berg's drift comes from the currents over its real depth, and it grounds where the bottom is shallower.**
- Proved: drift is the average of the current in every meter from the surface to the keel. The top 25 m always flow seaward, and the water below always flows inland.
- Proved: in one move, a floating berg goes by just that drift plus a tug's pull, unless that would put it on land. A grounded one stays put unless it's pulled, and can only be pulled downhill. Rolling never drives a keel further into the bottom.
- Only tested: the depth at each place, the speed of the currents, the draft that a berg's ice and posture give it, and that a season moves each berg once a minute.

**Splitting conserves its ice in whole units.**
- Proved: the two parts are whole numbers, each at least 1, that add up to what the berg had.
- Proved: the ice that has arrived always equals what's in the fjord, plus what has melted, plus what has gone to sea. A minute of drifting, melting, splitting and rolling never adds ice.
- Only tested: that bergs do melt, split and roll.

**A ferry sails only when its lane is clear at departure.**
- Proved: it leaves exactly when a sailing is due or up to an hour overdue, and no berg reaches into the lane. Otherwise the sailing is canceled when that hour is up. A season judges this by all its bergs, where they are in that very minute.
- Proved: the log follows the timetable, with no sailing skipped or repeated.
- Only tested: a berg's radius, the timetable's hours, and that a season settles all of its sailings.

It's also proved that the two tugs never work on the same berg. The rest of towing, the forecasts, the tracks, the scores and the controls are only tested. So are the drawings, whose bergs, ledges, tags, ferry and chart are read back by their pixels. Their ornament, such as splashes and dusk, has only been looked at.

## Where the brief was silent

- Deep bergs from the glacier would seldom reach the lane, so the deep current also brings in a few from the sea.
- The bottom is a set of flat ledges, and is sounded under a berg's middle. A keel that just touches still floats.
- Bergs and boats pass over each other, so that drift comes from the currents alone. A ferry that has left finishes its crossing, whatever then enters the lane.
- Forecasts look 12 hours ahead. They allow for melting but not for splits and rolls, and they estimate when a tug will arrive.
- A unit of ice is a thousand tonnes. A berg of under 25 units counts as melted.
- Three stars need every sailing to run, two need 80%, and one needs 65%. A late sailing counts as run.

## The code

site/src/rules/ has the simulation and all the claims, with no vars or views. site/src/paint/ draws it. The files above those hold the state (game, helm and records) and the views.

The page uses Stet's look, icons, dialog, tabs, tooltips, shortcuts, data_table and zoomable. It leaves out toasts, since events come too often and would cover the game, so they go in the radio's list. The live map isn't zoomable, since a drag there is a tow.
