# Reviews

## 2027-01-08, of 425214c (after Hurry)

### What was tried

- The built page in Chromium, with mouse, keys and touch: held keys, double clicks, reloads, two tabs, a full store, odd and huge `ice` numbers, and the end of a season. The surge's last day resumes in under a second, and aims at 37 frames a second with every berg under orders.
- 40 whole seasons of random orders, cast-offs, Refuels and Hurries, on all three levels. Nothing panicked, no tug or berg was on land, and no free tug left an order waiting. Kept tags matched a fresh forecast, but for sailings over ten hours off.
- About 16,000 tows to random places. None stalled, and no tug circled its berg without roping it.
- Five slips, planted in a copy, to see what the claims permit. All five passed `stet prove`, so README.md now claims less. The tests caught four. **Nothing catches a Refuel that ends the other tug's Hurry,** though the game doesn't do that today.

Places are in meters. On the page, each time of day was reached by resuming a kept season.

### Bugs, worst first

**1. "Give up the unfinished season?" names one season, and another is lost.**
- Input: in one tab, pause a thaw on day 1 at 02:10. In a second tab, play a surge to day 6, and close that tab. In the first, open the menu and choose Midsummer.
- Right: the question names the surge on day 6. That's the kept season, which this will destroy, and README.md says that starting a level asks first about an unfinished season, "even another tab's".
- Seen: it says only "Starting Midsummer ends the one in progress: Spring thaw, day 1, 02:10." After "Give it up", Midsummer is the kept season, and the surge is gone without having been mentioned.

**2. A tagged berg can't be chosen by mouse or finger.**
- Input: leave `?season=thaw&ice=37` alone until day 3, 12:40, and pause. Berg 9 split at 12:27. It and its piece, berg 33, are both afloat at about (1665, 781), and both are tagged 16:00. Try to drag each to Seal Bank.
- Right: each can be given an order, since README.md says to drag a berg or click it, and a phone has no N key.
- Seen: both drags go to berg 9, so the second replaces its goal, and Walrus stands by. No point within 30 pixels chooses berg 33, by mouse at 1280 wide, nor any within 24 by touch at 390. Clicking again doesn't either. The two lie on exactly the same spot for the rest of the season, and cancel the 16:00. Berg 33 can be reached only by N, or once berg 9 has been pulled away, which starts at about 13:34.
- It also happens to a tagged piece in `?season=surge&ice=9` (berg 43, day 3, 01:20) and `?season=midsummer&ice=12` (berg 73, day 5, 18:40). Those two were seen in the rules, and not on the page. At least 21 of 62 seasons left alone had two bergs on one spot.

**3. A held N or arrow counts as many presses.** This one is small, and the sentence may be what's wrong.
- Input: in `?season=thaw&ice=1`, paused at 02:00, hold N for three repeats. Then press Escape and N, hold Left for three repeats, and press T.
- Right: berg 1 is chosen, and is sent 60 m west. README.md says "A key that's held down counts as one press."
- Seen: the held N ends on berg 4, and the held Left sends berg 1 240 m west. A held 1 does count once.

### For the owner to decide

- **Hurry is of almost no use to a tug that turned for home by itself** (README.md's open question). In `?season=thaw&ice=1`, order berg 4 to (600, 1000). Walrus turns at 06:02 with 24 liters for 24 minutes, and its Hurry button is off, with no reason given. In the random seasons, no such tug had over 3 liters to spare, which saves 3 minutes. The ticket has a tug hurry until it reaches its berth.
- **A double click gives two different orders.** On Refuel, it also hurries, which costs fuel and can't be undone. On a tug's "Cast off", it also casts off the next berg in the queue: with bergs 1 to 4 ordered, a double click on berg 1's drops bergs 1 and 3.
- **A forgotten tab can replace a long season.** The tab that was played last is kept, so one order or a moment's play in an old tab replaces the other's season, and nothing asks.
- **If the browser's store fills up, nothing says so.** A season that was played on to 02:51, with an order, was offered at 02:10 after a reload.
- **The nearer tug takes an order that it hasn't the fuel for, while a full one stands by.** In `?season=thaw&ice=1`, order berg 1 to (2300, 900), and at 05:00 berg 3 to (1180, 1370). Puffin takes it with 200 liters, pulls for 16 minutes and turns home at 06:52. Walrus had 600 all the while.
- **A tag can come too late to act on,** since forecasts don't foresee splits, rolls or new ice. Left alone, `?season=thaw&ice=15` has day 3's 11:00 canceled by berg 34, which is first tagged at 11:11. In 25 thaws, two sailings were canceled by bergs tagged less than an hour before they were due.
