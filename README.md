# Tugboats and Icebergs

This is a game for a web browser, in which you keep a fjord's ferry lane open with two tugs and a daily ration of fuel. A glacier keeps dropping ice into the fjord. Shallow bergs drift out to sea and deep ones creep inland, so they cross the lane from both sides. You tow the troublesome ones away, and try to let every ferry sail. A season takes four to nine minutes, and ends on a chart of every drift track and canceled sailing.

## Running it

It's written in Stet, whose pages are experimental, and it has been tried only in Chromium.

    stet run --watch    # serves it, and needs Node 22.15 or later
    stet prove          # proves the claims
    stet test           # runs the tests, many of them in Chromium
    stet test --scripts # also restarts Chromium's graphics under the built page

## A first morning

1. Run `stet run --watch`, and open `http://127.0.0.1:8080/?season=thaw&ice=1`.
2. Click "Spring thaw", and press P to pause. The ferry's lane is the dashed strip across the middle. Bergs 1 and 2 each carry a tag that says 11:00, which warns that they will be in the lane when that ferry is due.
3. Drag berg 1 onto Seal Bank, and berg 2 onto The Anvil. Both tags go, and the tugs Puffin and Walrus are sent to fetch the bergs.
4. Press P again. The tugs tow both bergs aground, and within half a minute the radio says "The 11:00 left on time."

If you give no order, the ferry waits until 12:00, and the radio says "The 11:00 is canceled, with berg 2 in the lane."

## How to play

**The ferry** is due at 06:00, 11:00, 16:00 and 21:00. It leaves only when no berg reaches into its lane, and the sailing is canceled if that takes more than an hour. A season lasts three days in the thaw, five at midsummer and seven in the surge.

**The ice** goes by the currents over its whole depth. The top 25 m flow out to sea, and the water below flows inland. A berg grounds where the bottom is shallower than its keel. The side view shows each keel in the two currents, and you can point at a berg to see the bottom along its way.

**A tag** such as 11:00 names the first sailing that a berg is holding up, or is going to.

**To order a tow,** drag a berg to where you want it, or click it and then click the place. The nearer free tug fetches it, takes 15 minutes to rope it, and tows it there. If both tugs are busy, the order waits its turn, and "Cast off" ends an order. You can give orders in a pause, but not once the season is over.

**While you aim,** time slows, and the water that's too shallow for the berg turns sandy. The words at the aim say what the tow would achieve, and what it would burn.

**Keep watch on what you've put aground.** Melting floats a berg off, and makes it split or roll, which throws off its rope and ends its order. A crack shows about three hours before a berg gives way.

**Mind the fuel.** A tug that has only enough to get home drops its berg and runs to its berth, where it fills up from the depot. Refuel sends it home sooner. While it's on its way, that button becomes Hurry, which doubles its speed and burns more.

**Your score** is the number of sailings that ran, even late. Three stars need every one, two need 80%, and one needs 65%. The chart can be zoomed and replayed at any time, and its Trace picks out the bergs that canceled a sailing.

**On the keyboard,** P pauses, F speeds up, N chooses a berg, the arrows aim, T tows, C casts off and Escape abandons an aim. 1 refuels or hurries Puffin, and 2 does the same for Walrus.

## The fine points

### Pointers and keys

- Where several bergs are under the pointer, a click or a drag takes the nearest. Of equally near ones, a berg with no order comes first, and then the lower number.
- Each further click there chooses the next berg, and one after the last lets go. A click counts as "there" if the same berg is nearest to it. A drag that begins on the chosen berg takes that berg.
- A held N or arrow repeats, and any other key that's held counts as one press. Keys go by their letters, wherever a keyboard has those, and a double click is two clicks.

### The ice

- The glacier's deep bergs would seldom reach the lane, so the deep current also brings in a few from the sea.
- A unit of ice is a thousand tonnes, and a berg of under 25 units counts as melted.
- The bottom is a set of flat ledges, and is sounded under a berg's middle. A keel that just touches still floats. A berg grounds only after the step that takes it over a ledge, so it stops a few meters past the edge.
- A piece that splits off starts alongside its berg. Where there's no room, it starts on the very same spot, even if it floats.
- Bergs and boats pass over each other, so that drift comes from the currents alone. A ferry that has left finishes its crossing, whatever then enters the lane.

### Tags and aims

- A berg has one tag at a time. It counts against a sailing if it will be in the lane in any minute from the due time until the ferry is forecast to leave or be canceled.
- Forecasts look 12 hours ahead. They allow for melting, for the other orders and for fuel, but not for any berg's split or roll, or for ice that's yet to arrive.
- An aim speaks of its own berg alone, though the order may keep a tug from another.
- An aim gives its burn within the forecast, to the nearest 10 liters and without the runs home. It says "Would be broken off" if its tug would turn for home, even while fetching. It says "Would wait for fuel" if the order would ever be without a tug while one has turned for home. It counts none of those after the season's end.
- A tow that's broken off is drawn to where a tug last lets go of it.
- A berg's number is on the map if it's tagged, in the lane, under orders or chosen. In a crowd, numbers and tags move apart, each on a stem, and a draft that has no room is left out. An aim's lines may hide a berg, even one that has a number.

### Fuel

- A tank holds 600 liters, and starts full. A tug burns 3 liters in a minute in which it pulls or hurries, and 1 in any other minute of fetching, roping or running home. Standing by is free.
- The depot opens with a day's ration, and gets another at each midnight but the one that ends the season. A ration is 600 liters in the thaw, 900 at midsummer and 1,200 in the surge, and what's left carries over.
- A tug that's lying at its berth takes 20 liters a minute, and Puffin is served first. One that's already free there tops up when a ration comes, and takes orders meanwhile.
- The nearer free tug takes an order, however little fuel it has. It turns for home when it has just enough to get there, but a tug that's standing by never goes home by itself. Refuel sends it home in the same way, unless it's full or already refueling.
- A dropped order keeps its goal and its place in the queue, and the next free tug fetches and ropes the berg afresh. A tow that's over in the very minute that its tug has to turn for home counts as done.
- A tug that has turned for home takes no order until it's there, and either is full or has at least 100 liters with the depot dry. With less, it waits for midnight, and what a Hurry burns may bring it to that.
- A hurrying tug covers two minutes of its way in each minute. A last odd minute is an ordinary one, so a Hurry with one minute left is taken, and saves nothing. A Hurry can't be undone, it ends at the berth, and the radio says nothing of it.
- A Hurry never spends the fuel that a tug needs to get home, and each minute that it saves costs one spare liter. When those run out, the tug is "Running home" again at its usual speed, and with none to spare the button is off. A tug turns for home no sooner to allow for a Hurry, so one that turned by itself can hurry little, if at all.

### Scores, addresses and kept seasons

- The browser keeps each level's best score. Of two seasons in which as many sailings ran, the better has more on time, and after that has burned less fuel. A best score from before the tugs needed fuel stays until it's equaled or beaten.
- An address such as `?season=surge&ice=42` brings the same new ice, the first time that its level is started after the page loads. Starting that level again brings other ice, and "Try again" repeats it.
- The browser also keeps one unfinished season, at every minute and every order. With two tabs, that's the one that was played last. If the store is full or keeps nothing, the game plays on and doesn't say so, and a browser that's killed may lose the last of the play.
- After a reload the menu offers the kept season, and "Back to this season" or closing the menu resumes it, paused. It doesn't offer a season that's finished or can't be read. Nor does it offer one that was kept before the tugs needed fuel, and it says so until a level is started.
- When Back or Forward brings back a page, it does as after a reload, and the address's ice can be had again. If no season is kept, it offers the page's own. A finished season comes back as it was left, unless the browser has dropped the page and loads it afresh.
- Starting a level asks first if a season is unfinished. The question names the kept season, even another tab's, or this tab's own if none is kept. If a different season is kept while the question is open, it's asked again of that one.

## What's proved, and what's only tested

The proofs hold for any season and any orders. It isn't proved that the game never stops on an error, such as a number that's out of its range. The rules on the queue, on what a minute burns and on a run home are proved for the tugs by themselves. It's only tested that a season moves them on once a minute, and passes on each order as it was given.

**A berg drifts by the currents over its real depth, and grounds where the bottom is shallower.** These are proved:
- Drift is the average of the current in every meter down to the keel, and each current always flows its own way.
- Every berg moves once a minute. A floating one goes by just its drift and its own tug's pull, unless that would put it on land. A grounded one stays put unless a tug is alongside, and can only be pulled downhill.
- A tug pulls just when its count of minutes alongside has reached 15, it could still get home afterward, and the tow isn't over.
- No melting, roll or split drives a keel further into the bottom. A piece reaches no deeper than its berg, and either floats or lies where that does.
- A berg or a piece that first appears aground is logged as grounding in that minute.

Depths, slopes, drafts and the currents' speeds are only tested. So are a pull's strength and direction, when a tow is over, that a tug is sent and gets there, that roping really takes 15 minutes, that a piece starts alongside, and the logging of later groundings and refloatings.

**Splitting conserves its ice in whole units.** These are proved:
- The two parts are whole numbers, each at least 1, that add up to what the berg had. No drifting, melting, splitting or rolling adds ice, and a split or a roll loses none.
- The ice that has arrived always equals what's in the fjord, has melted or has gone to sea.
- A berg leaves only by melting or passing the mouth, and the logbook says which. After the opening ice, each new berg is a piece of another, or is logged as arriving.

It's only tested that bergs do melt, crack, split and roll, and how fast they melt.

**A ferry sails only when its lane is clear.** These are proved:
- It leaves exactly when a sailing is due or up to an hour overdue, and no berg reaches into the lane at the end of that minute. Otherwise the sailing is canceled when its hour is up, and the bergs then in the lane are blamed.
- No sailing on the timetable is skipped, repeated or left unsettled, and the ferry never leaves while it's still crossing.

A berg's radius, the lane's edges and the quay that the ferry leaves from are only tested.

**The chart shows every drift track and canceled sailing.** These are proved:
- The logbook has exactly the ferry's sailings, and for each berg in the fjord a track that ends where it lies. No track is ever dropped, and each keeps its start and its place at every twentieth minute.
- With the replay at its end, the chart hands every whole track and sailing to the code that draws them, if pages behave as Stet's model says.

The ink is only tested, by the pixels of two whole seasons. So are the list of sailings, a partial replay, a track's last step as its berg goes, and that the replay starts at the present.

**Orders wait their turn.** These are proved:
- No number is given to two bergs in a season. No order outlives its berg, a tug works only to an order, and the tugs never share a berg.
- An order for a berg in the fjord is accepted until the season is over, and after that no order of any kind changes anything. By itself, no order, cast-off, Refuel or Hurry moves ice, ropes a berg or burns fuel.
- A new order joins the end of the queue, and free tugs take the oldest first. A new goal keeps its place, a cast-off or a turn for home never reorders the queue, and a turn for home never loses an order or changes its goal.

It's only tested that a free tug takes an order at once, that a new order never takes a busy tug, and that an order lasts until its tow is over, unless its berg splits, rolls or goes.

**Fuel is never made or lost, and a tug is never stranded.** These are proved:
- The two full tanks, and a ration for each day that has begun, always equal what's in the tanks, in the depot and burned. No tank is overfull, and neither a tank nor the depot has less than none.
- A minute with a pull, or one that covers two minutes of the way home, costs 3 liters. Any other in which a tug moves costs 1, and standing by is free. A tug gains fuel only at its berth, and 20 liters a minute at most.
- A tug always has a liter for each minute that its run home would take at its usual speed.
- A tug that has turned for home has no berg, and gets a minute nearer in each minute, or two if it's hurrying. It's free again just when it's there, and is full or has 100 liters with the depot dry.
- In an unfinished season, a Hurry works just if its tug is running home with a liter to spare or only a minute to go. It leaves the orders and the other tug as they were. No tug hurries by itself, or stops until it's home or can't spare the fuel.
- A Refuel doesn't take the other tug off its berg.

The other rules on fuel are only tested. They include the rations' sizes, that a tug takes all that it may with Puffin first, and that a Refuel sends its tug home and leaves the other's Hurry alone. It's also only tested that the score counts just what the tugs burned, that a run home is over water and its minutes match the distance, that a tug which turns by itself arrives with at most 30 liters, and that the other keeps its berg after a Hurry.

**A tag warns of the sailing that a berg will block.** It's proved that a berg which is keeping the ferry waiting is always named as a threat to that sailing. It's also proved that the forecast counts a berg against a sailing just if it will be in the lane while that ferry is due and still waiting.

It's only tested that a forecast comes true, with an aim's burn and warnings, until ice splits, rolls or arrives, or you give an order of any kind. It's also only tested that the tags, the card, N and the aim all go by that forecast.

**No number, tag, gauge or draft covers another.** It's proved that the layout's boxes are all on the map, and that no two touch. It's only tested that each label is drawn in its box, that the right bergs have numbers, and that every number, tag and gauge finds room, on maps down to 229 pixels wide. One that finds none is drawn over whatever is there.

**A season that you come back to goes on as it would have.** It's proved that a season's diary has its level, seed, minute and orders, and that playing it again gives the very same season, if the browser does its sums the same way. It's only tested that the page saves the diary and reads it back, and that a level, a seed and some orders give the tracks and sailings that they always have. A change to the drift or the fuel would change kept seasons as well as links.

**The kept season is replaced or erased only by playing an unfinished season, or after a question that names it.** It's proved that the page never adds an order to a finished season's diary. The rest is only tested, with Back, Forward and other tabs.

**Every berg can be given an order by mouse alone, and by finger alone.** This is only tested, on three seasons in which two bergs lie on one spot.

It's proved that saving fuel never makes up for a sailing in a score. Otherwise the scores, stars and controls are only tested, as are the first morning above and what the cards and the radio say. So are the other drawings, by their pixels, and that every canvas comes back after the browser restarts its graphics. Ornament, such as splashes and the chart's symbols for a roll and a split, has only been looked at.

## The code

It's all in site/src/, where x.tests tests x.stet. The tests share helpers.tests for tabs and pointers, and rules/season_helpers.tests for times, places and seasons.

**rules/ has the simulation and its claims,** with no vars or views. Begin with the claims on `Season` and `Fleet`, and on the `pass_minute` of each.
- `season` runs a minute, and `diary` is what's kept of a season. `calendar` and `point` have times and places.
- `fjord`, `currents`, `berg`, `ice` and `supply` have the water and the ice.
- `tug` is one tug, `fleet` is both with their queue, and `fleet_claims` has the functions that its claims use. `fuel` is the depot.
- `ferry`, `logbook` and `score` have what happened. `forecast` looks ahead, and `plan` says what an aim would achieve.

**paint/ draws it,** on a `surface`, and has the claims on the chart and the layout.
- `scenery` and `contours` draw what's still, and `scene`, `bergs`, `boats` and `atmosphere` what moves. `section` is the side view, and `chart` the chart.
- `plans` draws the tows to come, and `aim_tag` has the lines at an aim. `labels` places the labels by a `layout`, and `lettering` paints them.

**The files above those have the state and the views.**
- `game` has the season and its clock. `starting` begins or resumes one, and `address` gives it its ice. `kept` and `records` have the kept season and the best scores.
- `helm` has the chosen berg and its aim, `picking` the round of clicks, and `keys` the keyboard.
- `app`, `menu`, `map`, `side_view`, `panels` and `chart_room` are the views, and `wording` has their sentences.

A claim's function or a slow model may look like a copy of the code that it checks, as `may_hurry` and `check_minute` do. Keep each apart, with its own figures, since a slip would otherwise change both.

The page uses Stet's look, icons, dialog, tabs, tooltips, shortcuts, data_table and zoomable. It leaves out toasts, since events come too often and would cover the game, so they go in the radio's list. The live map isn't zoomable, since a drag there is a tow.
