# Reviews

## 2027-01-08, at 37153fe

### Bugs
Each is on a fresh server in UTC, with a reading every minute on 2026-01-01.

**1. A heater that's still on is dropped at a fall that's smaller than the heater itself.**
- Input: 100 W from 00:00, 700 W from 00:10, 1,300 W from 00:20, 3,300 W from 00:30, 2,100 W from 00:40,
  and 100 W from 08:00 through the next midnight. So two 600 W loads go off together beneath a 2,000 W
  heater, which is left on. Then `TARIFF 2026-01-01 0 00:00 0.30`.
- Right answer: at 07:59, `NOW` has `overdue 2026-01-01T00:30:00+00:00 26940s 2000W limit 21600s ?`.
  Afterwards the heater has a run of 27000s, and `appliance 15000Wh 54000000J 4.50 #1` in the day's bill.
  NOTES.md drops a load when the level "shows that it has gone off with something else". A fall of
  1,200 W can't be 2,000 W and something else, and the level left is just the background and the heater.
  README.md excuses the two loads that switched together, but both of the heater's steps stand alone.
- The program: `NOW` lists only the two 600 W loads, as overdue. `RUNS` is empty, and the bill has no
  appliance, and `unexplained 15500Wh 55800000J 4.65`.
- The heater is lost too with a reading every five seconds, with the two going off at 00:38 and 00:40,
  or with one 1,200 W load in their place that came on during a three-minute silence. It's kept if
  they go off at 00:37 and 00:40. The owner has settled a like case only for a fall that ends a load in
  doubt, and here none is.

**2. A small load is dropped when a large one beneath it goes off, having drifted up by 2%.**
- Input: 100 W from 00:00, 3,100 W from 00:10, 3,120 W from 00:20, 3,140 W from 00:30, 3,160 W from 00:40,
  3,260 W from 00:50, 200 W from 01:00, and 100 W from 08:00 through 08:04. So a heater drifts with the
  mains, a 100 W freezer starts, the heater stops, and the freezer goes on for seven hours.
- Right answer: at 07:59, `NOW` has `overdue 2026-01-01T00:50:00+00:00 25740s 100W limit 21600s ?`, and
  afterwards `RUNS` has `run 2026-01-01T00:50:00+00:00 25800s 100W #2`, as they do without the drift.
  No two loads switch together, and 200 W leaves all of the freezer above the house's 100 W, so none of
  NOTES.md's reasons for dropping it holds. The load that's lost isn't the one that varied.
- The program: `NOW` lists no load, and `RUNS` has only the heater.

### For the owner to decide
These are gaps that the documents name or allow. Each was seen.
- **A short bill can differ from the full one** (NOTES.md's open question), which the ticket forbids
  and rule 9 needs. In lifelike houses, 135 of 2,497 short bills were rounded afresh. In 26 of them it
  changed even `standing`, with charges of five places.
- **Two lost readings cost a whole run.** A car that charged at 7,200 W for four hours, with one
  three-minute silence, isn't in the bill. Its 8.53, of a total of 9.25, is unexplained.
- **A heater can be left on with no warning,** if it comes on during a three-minute silence, or is on
  through one of 32 minutes. Seven hours later, `NOW` lists nothing.
- **One forgotten run hides the next, until a group has 11 runs.** After nine runs of three minutes and
  one of ten hours, the limit is 20 hours. With one more short run it's eight minutes.
- **A load in doubt can end another's run.** With 2,000 W in doubt, 2,400 W comes on, and the first goes
  off. The second gets a run that ends there, and `NOW` goes on listing the first.
- **A load that hasn't ended is billed as background.** With 2,000 W on since 00:10, all of that day's
  15.02 is `background`, and the bill doesn't say that this may change. One that's on for a week and a
  minute never gets a run.
- **An appliance that starts in two stages and stops in one never gets a run,** as with two steps of
  1,000 W, ten minutes apart, and a fall of 2,000 W.
- **`--zone` has the rules that were built in, and the default has the machine's.** Here they disagree
  about when days begin in `America/Havana` after 2026-11-01. README.md doesn't say that a change to
  a zone's rules needs a new build.

### What else was tried, and was right
- `DAY`, 250 full bills and all their short ones, against a separate model that was given the readings
  and the server's `RUNS`. That was ten houses of four weeks in nine zones, with clock changes,
  silences, shared names and changing tariffs.
- Odd counts, prices, dates, names and datagrams; the calendar's ends; a request that's cut short; and
  the edges of 30 W, a quarter, two minutes and seven days.
- A stranger, a lodger, each token on the wrong port, and repeated readings.
- A year of readings every ten seconds. Its bill takes 0.15 s, and 100 at once take 3.8 s without
  holding up the monitor. Sent again through over 20 kills, with three readers naming and billing
  meanwhile, it gave the same reports.
- A second server on the folder, a linked folder, and each saved file cut short, changed or removed.
  The server either gave the same reports or refused to start.
