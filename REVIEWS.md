# Reviews

## 2027-01-08, of 425214c (after Hurry)

### What was tried

- The built page in Chromium, with mouse, keys and touch: held keys, double clicks, reloads, two tabs, a full store, odd and huge `ice` numbers, and the end of a season. The surge's last day resumes in under a second, and aims at 37 frames a second with every berg under orders.
- 40 whole seasons of random orders, cast-offs, Refuels and Hurries, on all three levels. Nothing panicked, no tug or berg was on land, and no free tug left an order waiting. Kept tags matched a fresh forecast, but for sailings over ten hours off.
- About 16,000 tows to random places. None stalled, and no tug circled its berg without roping it.
- Five slips, planted in a copy, to see what the claims permit. All five passed `stet prove`, so README.md now claims less. The tests caught four. **Nothing catches a Refuel that ends the other tug's Hurry,** though the game doesn't do that today.

Places are in meters. On the page, each time of day was reached by resuming a kept season.

### Bugs, worst first

**1. "Give up the unfinished season?" names one season, and another is lost.**
- Input: in one tab, pause a thaw on day 1 at 02:10. In a second tab, play a surge to day 6, and close that tab. In the first, open the menu and choose Midsummer.
- Right: the question names the surge on day 6. That's the kept season, which this will destroy, and README.md says that starting a level asks first about an unfinished season, "even another tab's".
- Seen: it says only "Starting Midsummer ends the one in progress: Spring thaw, day 1, 02:10." After "Give it up", Midsummer is the kept season, and the surge is gone without having been mentioned.

**2. A tagged berg can't be chosen by mouse or finger.**
- Input: leave `?season=thaw&ice=37` alone until day 3, 12:40, and pause. Berg 9 split at 12:27. It and its piece, berg 33, are both afloat at about (1665, 781), and both are tagged 16:00. Try to drag each to Seal Bank.
- Right: each can be given an order, since README.md says to drag a berg or click it, and a phone has no N key.
- Seen: both drags go to berg 9, so the second replaces its goal, and Walrus stands by. No point within 30 pixels chooses berg 33, by mouse at 1280 wide, nor any within 24 by touch at 390. Clicking again doesn't either. The two lie on exactly the same spot for the rest of the season, and cancel the 16:00. Berg 33 can be reached only by N, or once berg 9 has been pulled away, which starts at about 13:34.
- It also happens to a tagged piece in `?season=surge&ice=9` (berg 43, day 3, 01:20) and `?season=midsummer&ice=12` (berg 73, day 5, 18:40). Those two were seen in the rules, and not on the page. At least 21 of 62 seasons left alone had two bergs on one spot.

**3. A held N or arrow counts as many presses.** This one is small, and the sentence may be what's wrong.
- Input: in `?season=thaw&ice=1`, paused at 02:00, hold N for three repeats. Then press Escape and N, hold Left for three repeats, and press T.
- Right: berg 1 is chosen, and is sent 60 m west. README.md says "A key that's held down counts as one press."
- Seen: the held N ends on berg 4, and the held Left sends berg 1 240 m west. A held 1 does count once.

### For the owner to decide

- **Hurry is of almost no use to a tug that turned for home by itself** (README.md's open question). In `?season=thaw&ice=1`, order berg 4 to (600, 1000). Walrus turns at 06:02 with 24 liters for 24 minutes, and its Hurry button is off, with no reason given. In the random seasons, no such tug had over 3 liters to spare, which saves 3 minutes. The ticket has a tug hurry until it reaches its berth.
- **A double click gives two different orders.** On Refuel, it also hurries, which costs fuel and can't be undone. On a tug's "Cast off", it also casts off the next berg in the queue: with bergs 1 to 4 ordered, a double click on berg 1's drops bergs 1 and 3.
- **A forgotten tab can replace a long season.** The tab that was played last is kept, so one order or a moment's play in an old tab replaces the other's season, and nothing asks.
- **If the browser's store fills up, nothing says so.** A season that was played on to 02:51, with an order, was offered at 02:10 after a reload.
- **The nearer tug takes an order that it hasn't the fuel for, while a full one stands by.** In `?season=thaw&ice=1`, order berg 1 to (2300, 900), and at 05:00 berg 3 to (1180, 1370). Puffin takes it with 200 liters, pulls for 16 minutes and turns home at 06:52. Walrus had 600 all the while.
- **A tag can come too late to act on,** since forecasts don't foresee splits, rolls or new ice. Left alone, `?season=thaw&ice=15` has day 3's 11:00 canceled by berg 34, which is first tagged at 11:11. In 25 thaws, two sailings were canceled by bergs tagged less than an hour before they were due.

## 2027-01-08, of af0fd48 (a second look at the same code)

### What was tried

This looked where the review above didn't. Its three bugs are still open, and aren't repeated here.

- What the browser can do to the built page, in Chromium: Back and Forward, a restart of its graphics process, being killed, and storage that's forbidden outright. With no storage, a whole thaw plays, and the page says that the score couldn't be saved.
- A finished season's controls and link, and the chart's Trace, sorting and zoom, also while the window turns. Going between the fjord and the chart 75 times leaks nothing that matters.
- Twelve sizes of window, long presses, a drag that leaves the map and returns, keys after each kind of click, and other keyboard layouts. A double click on a level never accepts "Give it up", even where that button opens under the pointer.
- 1,019 random aims in 30 seasons, in the rules alone. In 170 of them, no berg under orders split or rolled in the next 11 hours. Each of those that said it would end aground did so if its tow ended, and none of those bergs canceled a sailing unless its aim said "Blocks".
- Each Refuel with and without a Hurry, at every tenth minute until 15:00, for 15 pairs of tows.

Places are in meters. On the page, most times of day were reached by resuming a kept season.

### Bugs, worst first

**1. The browser's Back button brings back a season that was given up, and that destroys the kept one.**
- Input: in one tab, open `?season=thaw&ice=1` and start the thaw. Without pausing, go to the address `?season=surge&ice=42`, start the surge, and accept "Give it up". Order a tow, play to day 2, 08:24, and pause. Press Back once. Then close the tab, and open the game again.
- Right: the surge is offered, at day 2, 08:24. The thaw was given up, and README.md says that the unfinished season is kept, and that starting a level asks before replacing it.
- Seen: Back shows the thaw, already running, with no menu or question. Within half a second it's the kept season. The game then offers "Spring thaw, day 1, 02:41", and the surge is nowhere in the browser's store. Forward did still show the surge, in a run where the tab stayed open, but nothing tells the player that.
- It also winds one season back. Leave a running thaw for another of the game's addresses, resume it there, play to 07:59 and press Back. It's then kept at 03:03.
- Unlike the forgotten tab above, this needs no second tab, and nothing is pressed in the game.

**2. "Cast off" in a finished season erases the unfinished one.**
- Input: in `?season=thaw&ice=1`, order a tow for berg 2 at 23:50 on day 3, and let the season end. Click "A link to the same ice", which opens a tab. Start the thaw there, play to 06:16, pause, and close that tab. In the first, choose Fjord, and click the "Cast off" that's still beside "Fetching berg 2". Reload.
- Right: the thaw is offered at day 1, 06:16. It's the only unfinished season, and the one that was played last. A season that's over can't be played, and its keys, Pause and Refuel are all off.
- Seen: the click is obeyed, and Puffin goes to "Standing by". The kept season is erased with no question, and after the reload none is offered.

**3. If the browser restarts its graphics, the fjord or the chart stays blank.** Nothing is lost.
- Input: in a Chromium whose canvases are drawn by the graphics process, open a season and restart that process, as a driver's reset would. This review used the DevTools command `Browser.crashGpuProcess`. Do it again on a finished season's chart.
- Right: both are drawn again once the browser has given the canvases back, as the bergs and the side view are.
- Seen: the season runs on with no land, glacier, water or ledges, only bergs and boats on a dark ground. The chart is an empty box, and was still empty 12 seconds later. Going to the other screen and back draws it again, but nothing says so.

### For the owner to decide

- **A Hurry can cost a tug the rest of the day.** In `?season=thaw&ice=1`, order berg 4 to (600, 1000) and berg 1 to (2950, 1340). At 07:30 the depot is dry, and Puffin has 156 liters. Press 1 once, and it's home with 112 and sets out again at 08:14. Press 1 twice, and it's home at 07:52 with 90, which is under 100, so it waits until 00:14. Each rule is kept, but Hurry is meant to have the tug back sooner, can't be undone, and gives no warning. The same happened with many other tows once the depot was dry.
- **A browser that's killed can lose most of a day, with its orders.** `?season=surge&ice=42` was played for 55 seconds, to 20:34, with an order 5 seconds before the kill. It was then offered at 03:39, with no order. README.md says that a season is kept "at every minute and every order", which is true of a reload.
- **An aim can say "Misses the ferry" for an order that cancels a sailing.** In `?season=thaw&ice=1`, order berg 1 to (1700, 700), berg 4 to (600, 1000) and berg 2 to (2950, 1340), and then aim berg 1 at (3500, 1000). The aim is green, though it warns about fuel, and berg 2 has no tag. Once that's ordered, berg 2 is tagged 11:00, and goes on to cancel it.
- **A best score's fuel is never shown,** and nor is how many of its sailings were on time. A thaw that burned nothing replaced a best of 2,000 liters. The menu said "best 6 of 12" before and after, and the result didn't mention it. So a player can't see the figure to beat.
- **The keys go by their letters.** With a Russian layout, the F key does nothing. With a French one, 1 needs Shift.
