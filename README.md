# Tugboats and Icebergs

A game on a 2D canvas. Keep a fjord's ferry lane open with two tugs and a daily ration of fuel, while shallow bergs drift out to sea and deep ones creep inland. A season takes four to nine minutes, and ends on a chart of every drift track and canceled sailing.

It's written in Stet, whose pages are experimental. It has been tried only in Chromium.

    stet run --watch    # serves it, and needs Node 22.15 or later
    stet prove          # proves the claims
    stet test           # runs the tests, many of them in Chromium
    stet test --scripts # also restarts Chromium's graphics under the built page

## How to play

- **Drag a berg** to where you want it, or click it and then click the place. The nearer free tug ropes it and tows it there. If both are busy, the order waits its turn.
- **Where several bergs are under the pointer,** a click or drag takes the nearest. Of equally near ones, a berg with no order comes first, and then the lower number. Each further click there chooses the next, and one after the last lets go. A click counts as "there" if the same berg is nearest to it. A drag that begins on the chosen berg takes that berg.
- **A tag such as 11:00** names the first sailing that a berg is holding up, or is going to. That counts any minute from the due time until the ferry is forecast to leave or be canceled. While you aim, time slows, the water that's too shallow for the berg turns sandy, and a tag says what the tow would achieve. It speaks of that berg alone, though the order may keep a tug from another.
- **A berg's number** is on the map if it's tagged, in the lane, under orders or chosen. In a crowd, numbers and tags move apart, each on a stem, and a draft that has no room is left out.
- **Keep watch on what you've put aground.** Melting floats a berg off, and makes it split or roll, which also throws off its rope. A crack shows about three hours before.
- **The side view** shows each keel in the two currents. Point at a berg to see the bottom along its way.
- **The chart** can be zoomed and replayed at any time. Trace picks out the bergs that canceled a sailing.
- P pauses, F speeds up, N chooses a berg, the arrows aim, T tows, C casts off and Escape abandons an aim. 1 refuels Puffin and 2 refuels Walrus, or hurries that tug if it's running home. A held N or arrow repeats, and any other key that's held counts as one press. Keys go by their letters, wherever a keyboard has those, and a double click is two clicks. You can give orders in a pause, but not once the season is over.

### Fuel

- **A tank holds 600 liters,** and starts full. A tug burns 3 in a minute in which it pulls, and 1 in any other minute of fetching, roping or running home. Standing by is free.
- **The depot** opens with a day's ration, and gets another at each midnight: 600 liters in the thaw, 900 at midsummer and 1,200 in the surge. What's left carries over. A tug that's lying at its berth takes 20 liters a minute, and Puffin is served first.
- **A working tug keeps enough to get home.** When that's all it has, it drops its berg and runs home. Refuel sends it home in the same way, unless it's full or already refueling. The order keeps its goal and its place in the queue, and the next free tug fetches and ropes the berg afresh.
- **Hurry takes Refuel's place while a tug is running home.** The tug then covers two minutes of its way in each minute, for 3 liters. A last odd minute is an ordinary one, at 1 liter. A Hurry can't be undone, and ends at the berth.
- **A Hurry never spends the fuel that a tug needs to get home.** Each minute that it saves costs one spare liter. When those run out, the tug is "Running home" again at its usual speed, and with none to spare the button is off. A tug turns for home no sooner to allow for a Hurry, so one that turned by itself can hurry little, if at all.
- **A tug that has turned for home takes no order** until it's there, and either is full or has at least 100 liters with the depot dry. With less, it waits for midnight, and what a Hurry burns may bring it to that.
- **An aim says what its order would burn** within the forecast, to the nearest 10 liters and without the runs home. It warns if the tow would be broken off, or would wait for fuel.
- **Less fuel makes the better score,** between seasons with as many sailings run and as many on time. A best score from before the tugs needed fuel stays until it's equaled or beaten.

### Addresses and kept seasons

An address such as `?season=surge&ice=42` brings the same new ice, the first time that its level is started after the page loads. Starting that level again brings other ice, and "Try again" repeats it.

Best scores are kept in the browser, and so is the unfinished season, at every minute and every order. After a reload, "Back to this season" resumes it paused, and so does closing the menu. Nothing says so if the store is too full to keep the season, and a browser that's killed may lose the last of the play.

Starting a level asks first if a season is unfinished. The question names the kept season, even another tab's, or this tab's own if none is kept. If a different season is kept while it's open, it's asked again of that one. With two tabs, the one that was played last is kept. A season that's finished or can't be read isn't offered after a reload, and if the browser stores nothing, the game still plays. Nor is one offered that was kept before the tugs needed fuel, and the menu says so until a level is started.

When Back or Forward brings back a page, it does as after a reload: the menu opens and offers the kept season, paused, and the address's ice can be had again. If none is kept, it offers the page's own. A finished season comes back as it was left, unless the browser has dropped the page and loads it afresh.

## The rules that it keeps

The proofs hold for any season and any orders. It isn't proved that the game never stops on an error, such as a number that's out of its range.

The rules on the queue, on what a minute burns and on a run home are proved for the tugs taken by themselves. It's only tested that a season moves the tugs on once a minute, and passes each order to them as it was given.

**A berg's drift comes from the currents over its real depth, and it grounds where the bottom is shallower.**
- Proved: drift is the average of the current in every meter from the surface to the keel. The top 25 m always flow seaward, and the water below always flows inland.
- Proved: in each minute of a season, every berg moves once. A floating one goes by just that drift plus its own tug's pull, unless that would put it on land. A grounded one stays put unless a tug is alongside, and can only be pulled downhill.
- Proved: a tug pulls its berg if its count of minutes alongside has reached 15, it could still get home after the pull, and the tow isn't over. Otherwise it doesn't. An order, a cast-off, a Refuel or a Hurry moves no ice and ropes nothing.
- Proved: no melting, roll or split drives a keel further into the bottom. A piece reaches no deeper than the berg that it came from, and either floats or lies where that berg does. That it starts out alongside where there's room is only tested. Where there isn't, it starts on the very same spot, even if it floats.
- Proved: a berg or a piece that's aground when it first appears is logged as grounding in that minute, as berg 5 is when a season opens. That later groundings and refloatings are logged is only tested.
- A berg grounds only after the step that takes it over a ledge, so a few meters past the edge.
- Only tested: the depth at each place and which way is downhill, the speed of the currents, and the draft that a berg's ice and posture give it. So are a pull's strength and direction, when a tow is over, that a tug is sent and gets there, and that roping really takes 15 minutes.

**Splitting conserves its ice in whole units.**
- Proved: the two parts are whole numbers, each at least 1, that add up to what the berg had. A split or a roll leaves the same total in the fjord.
- Proved: the ice that has arrived always equals what's in the fjord, plus what has melted, plus what has gone to sea. A minute of drifting, melting, splitting and rolling never adds ice.
- Proved: a berg leaves the fjord only by melting below 25 units or passing the mouth, and the logbook says which. After the opening ice, each new berg is a piece of another, or is logged as arriving.
- Only tested: that bergs do melt, split and roll, and how fast they melt.

**A ferry sails only when its lane is clear at departure.**
- Proved: in each minute of a season, it leaves exactly when a sailing is due or up to an hour overdue, and no berg reaches into the lane. Otherwise the sailing is canceled when that hour is up, and the bergs then in the lane are blamed. Every berg counts, where it lies at the end of that minute.
- Proved: the log follows the timetable of 06:00, 11:00, 16:00 and 21:00, with no sailing skipped or repeated, and a season ends with all of them settled. The ferry never leaves while it's still crossing.
- Only tested: a berg's radius, where the lane's edges are, and which quay the ferry leaves from.

**The chart shows every drift track and canceled sailing.**
- Proved: every berg in the fjord has a track in the logbook that ends where it now lies. No track is ever dropped, even once its berg has gone, and each keeps its start and its place at every twentieth minute. The logbook has exactly the ferry's sailings.
- Proved: with the replay at its end, the chart hands every whole track and every sailing to the code that draws them. That assumes that pages behave as Stet's model says.
- Only tested: the ink itself, that the replay starts at the present, a track that's partly replayed, a track's last step as its berg goes, and the list of sailings. One whole season's 32 tracks are read back by their pixels. So are another's sailings, its crosses, and the track of a berg that melted.

**Orders, pulls and tracks go by a berg's number.**
- Proved: no two bergs share a number, and a number is never used again in a season.
- Proved: until the season is over, an order for a berg in the fjord is always accepted. After that, no order, cast-off, Refuel or Hurry changes anything. No order outlives its berg, a tug works only to an order, and the two tugs never work on the same berg.
- Proved: a new order joins the end of the queue, a new goal keeps its berg's place, and a cast-off leaves the others in their order. When waiting orders are handed to free tugs, the oldest goes first.
- Only tested: that a new order never jumps the queue by taking a busy tug, that a free tug takes an order at once, that a split or a roll ends an order, and that an order otherwise lasts until its tow is over.

**Fuel is never made or lost.**
- Proved: the two full tanks, and a ration for each day that has begun, always equal what's in the tanks, in the depot and burned. No tank has more than 600 liters, and neither a tank nor the depot has less than none.
- Proved: a minute with a pull costs its tug 3 liters, and so does one that covers two minutes of the way home. Any other minute in which it moves costs 1. Standing by is free. A tug gains fuel only at its berth, and 20 liters a minute at most. An order, a cast-off, a Refuel or a Hurry costs nothing by itself.
- Only tested: that the fuel counted as burned, which goes into the score, is only what the tugs used. So are the size of each level's ration, that a tug at its berth takes all that it may, and that Puffin is served first.

**A tug is never stranded.**
- Proved: a tug always has a liter for each minute that its run home would take at its usual speed, even after hurrying.
- Proved: a tug that has turned for home has no berg. Each minute takes one minute off its way, or two if it's hurrying, and it's at its berth when none are left. It stays there until it's full, or has at least 100 liters with the depot dry, and is then free.
- Proved: a turn for home never loses an order, or changes its goal or its place in the queue. A Refuel doesn't take the other tug off its berg.
- Proved: until the season is over, a Hurry works if its tug is running home with a liter to spare or only a minute to go, and otherwise does nothing. It leaves the orders, the queue and the other tug as they were.
- Proved: as the minutes pass, no tug begins to hurry by itself. One that's hurrying keeps on until it reaches its berth or can't spare the fuel.
- Only tested: that a run home's minutes match the distance at the tug's usual speed, and that its way is over water. It's also only tested that a Refuel sends it home, that the button and the key give the right order, that the other tug keeps its berg in the minutes after a Hurry, that one which turns by itself arrives with at most 30 liters, and what the radio says.
- Neither proved nor tested: that a Refuel for one tug leaves the other's Hurry alone.

**A tag warns of the sailing that a berg will block.**
- Proved: a berg that's keeping the ferry waiting is always named as a threat to that sailing.
- Proved: the forecast counts a berg against a sailing if it will be in the lane while that ferry is due and still waiting, and not otherwise. The ferry is taken to wait until the first clear minute, for an hour at most.
- Only tested: that a forecast comes true, whatever is in the queue, the tanks and the depot, until ice splits, rolls or arrives. So a berg that delays or cancels a sailing was tagged beforehand, unless one of those happened or you gave an order, a cast-off, a Refuel or a Hurry. It's also only tested that the tags, the card, N and the words at an aim all go by that rule, and that an aim's burn and warnings come true.

**No number, tag, gauge or draft on the map covers another.**
- Proved: the boxes that the layout gives out are all on the map, and no two touch.
- Only tested: that each label is drawn in its box, that the right bergs have numbers, and that there's room for every number, tag and gauge, on maps down to 229 pixels wide. One that finds no room is still drawn, over whatever is there.

**A season that you come back to goes on as it would have.**
- Proved: a season's diary has its level, seed, minute and orders, including each Refuel and Hurry, and playing that again gives the very same season, with its ice, tugs, fuel, queue, sailings, logbook and random numbers. That assumes that the browser does its sums the same way both times.
- Only tested: that the page saves the diary and reads it back, and that a level, a seed and some orders give the tracks and sailings that they always have. Until a tug first turns for home, those are the same as before there was fuel. With no Hurry, the tugs' places and fuel are the same as before there was one. A change to the drift or the fuel would change kept seasons as well as links.

**The kept season is replaced or erased only by playing an unfinished season, or after a question that names it.**
- Proved: the page never adds an order to a finished season's diary.
- Only tested: the rest of it. That covers Back and Forward whatever the page was doing, the controls of a finished season, and the question when another tab has saved, even unheard or while it's open.

**Every berg in the fjord can be given an order by mouse alone, and by finger alone.**
- Only tested, on every berg of three seasons in which two lie on the very same spot.

It's proved that saving fuel never makes up for a sailing in a score. Otherwise the scores and the controls are only tested. So are the other drawings, whose bergs, ledges, dusk, berths, gauges and ferry are read back by their pixels. Their ornament, such as splashes, has only been looked at, and so have the chart's symbols for a roll and a split. It's tested that every canvas is drawn again, just as it was, after the browser restarts its graphics.

## Where the brief was silent

- Deep bergs from the glacier would seldom reach the lane, so the deep current also brings in a few from the sea.
- The bottom is a set of flat ledges, and is sounded under a berg's middle. A keel that just touches still floats.
- Bergs and boats pass over each other, so that drift comes from the currents alone. A ferry that has left finishes its crossing, whatever then enters the lane.
- Forecasts look 12 hours ahead. They allow for melting, for the other orders and for fuel, but not for any berg's split or roll, or for ice that's yet to arrive. A berg has one tag at a time, for the first sailing that it will stop.
- An order would "wait for fuel" if it's ever without a tug while one has turned for home. It would be "broken off" if its tug turns for home, even while fetching. An aim counts neither of those, nor any burn, after the season's end, and no ration comes then.
- A tow that's broken off is drawn to where a tug last lets go of it.
- The nearer free tug takes an order, however little fuel it has. A tug that's standing by never goes home by itself. One that's already free at its berth tops up when a ration comes, and takes orders meanwhile.
- A Hurry with one minute of the way left is taken, and saves nothing. The radio says nothing of a Hurry.
- A tow that's over in the very minute that its tug has to turn for home counts as done.
- A unit of ice is a thousand tonnes. A berg of under 25 units counts as melted.
- Three stars need every sailing to run, two need 80%, and one needs 65%. A late sailing counts as run.

## The code

site/src/rules/ has the simulation and its claims, with no vars or views. Begin with those on `Season` and `Season.pass_minute`, and for fuel with those on `Fleet` and `Fleet.pass_minute`. diary.stet has what's kept of a season. site/src/paint/ draws it all, and has the claims on the chart and on the labels' layout. The files above those hold the state (game, helm and records) and the views.

The page uses Stet's look, icons, dialog, tabs, tooltips, shortcuts, data_table and zoomable. It leaves out toasts, since events come too often and would cover the game, so they go in the radio's list. The live map isn't zoomable, since a drag there is a tow.
