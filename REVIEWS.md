# Reviews

## 2027-01-08, at 37153fe

### Bugs
Each is on a fresh server in UTC, with a reading every minute on 2026-01-01.

**1. A heater that's still on is dropped at a fall that's smaller than the heater itself.**
- Input: 100 W from 00:00, 700 W from 00:10, 1,300 W from 00:20, 3,300 W from 00:30, 2,100 W from 00:40,
  and 100 W from 08:00 through the next midnight. So two 600 W loads go off together beneath a 2,000 W
  heater, which is left on. Then `TARIFF 2026-01-01 0 00:00 0.30`.
- Right answer: at 07:59, `NOW` has `overdue 2026-01-01T00:30:00+00:00 26940s 2000W limit 21600s ?`.
  Afterwards the heater has a run of 27000s, and `appliance 15000Wh 54000000J 4.50 #1` in the day's bill.
  NOTES.md drops a load when the level "shows that it has gone off with something else". A fall of
  1,200 W can't be 2,000 W and something else, and the level left is just the background and the heater.
  README.md excuses the two loads that switched together, but both of the heater's steps stand alone.
- The program: `NOW` lists only the two 600 W loads, as overdue. `RUNS` is empty, and the bill has no
  appliance, and `unexplained 15500Wh 55800000J 4.65`.
- The heater is lost too with a reading every five seconds, with the two going off at 00:38 and 00:40,
  or with one 1,200 W load in their place that came on during a three-minute silence. It's kept if
  they go off at 00:37 and 00:40. The owner has settled a like case only for a fall that ends a load in
  doubt, and here none is.

**2. A small load is dropped when a large one beneath it goes off, having drifted up by 2%.**
- Input: 100 W from 00:00, 3,100 W from 00:10, 3,120 W from 00:20, 3,140 W from 00:30, 3,160 W from 00:40,
  3,260 W from 00:50, 200 W from 01:00, and 100 W from 08:00 through 08:04. So a heater drifts with the
  mains, a 100 W freezer starts, the heater stops, and the freezer goes on for seven hours.
- Right answer: at 07:59, `NOW` has `overdue 2026-01-01T00:50:00+00:00 25740s 100W limit 21600s ?`, and
  afterwards `RUNS` has `run 2026-01-01T00:50:00+00:00 25800s 100W #2`, as they do without the drift.
  No two loads switch together, and 200 W leaves all of the freezer above the house's 100 W, so none of
  NOTES.md's reasons for dropping it holds. The load that's lost isn't the one that varied.
- The program: `NOW` lists no load, and `RUNS` has only the heater.

### For the owner to decide
These are gaps that the documents name or allow. Each was seen.
- **A short bill can differ from the full one** (NOTES.md's open question), which the ticket forbids
  and rule 9 needs. In lifelike houses, 135 of 2,497 short bills were rounded afresh. In 26 of them it
  changed even `standing`, with charges of five places.
- **Two lost readings cost a whole run.** A car that charged at 7,200 W for four hours, with one
  three-minute silence, isn't in the bill. Its 8.53, of a total of 9.25, is unexplained.
- **A heater can be left on with no warning,** if it comes on during a three-minute silence, or is on
  through one of 32 minutes. Seven hours later, `NOW` lists nothing.
- **One forgotten run hides the next, until a group has 11 runs.** After nine runs of three minutes and
  one of ten hours, the limit is 20 hours. With one more short run it's eight minutes.
- **A load in doubt can end another's run.** With 2,000 W in doubt, 2,400 W comes on, and the first goes
  off. The second gets a run that ends there, and `NOW` goes on listing the first.
- **A load that hasn't ended is billed as background.** With 2,000 W on since 00:10, all of that day's
  15.02 is `background`, and the bill doesn't say that this may change. One that's on for a week and a
  minute never gets a run.
- **An appliance that starts in two stages and stops in one never gets a run,** as with two steps of
  1,000 W, ten minutes apart, and a fall of 2,000 W.
- **`--zone` has the rules that were built in, and the default has the machine's.** Here they disagree
  about when days begin in `America/Havana` after 2026-11-01. README.md doesn't say that a change to
  a zone's rules needs a new build.

### What else was tried, and was right
- `DAY`, 250 full bills and all their short ones, against a separate model that was given the readings
  and the server's `RUNS`. That was ten houses of four weeks in nine zones, with clock changes,
  silences, shared names and changing tariffs.
- Odd counts, prices, dates, names and datagrams; the calendar's ends; a request that's cut short; and
  the edges of 30 W, a quarter, two minutes and seven days.
- A stranger, a lodger, each token on the wrong port, and repeated readings.
- A year of readings every ten seconds. Its bill takes 0.15 s, and 100 at once take 3.8 s without
  holding up the monitor. Sent again through over 20 kills, with three readers naming and billing
  meanwhile, it gave the same reports.
- A second server on the folder, a linked folder, and each saved file cut short, changed or removed.
  The server either gave the same reports or refused to start.

## 2027-01-08, at c9bdd06
This is a second review of the same code, so all of the above still stands. Each input is on a fresh
server in UTC, with a reading every minute. Times are on 2026-01-01 unless another day is given.

### Bugs
**3. A load that's still on is dropped an hour after a days-old load in doubt has gone off.**
- Input: 100 W from 00:00, and 2,100 W from 00:10. On the 3rd the readings of 12:00 and 12:01 are lost.
  It's then 9,300 W from 13:00, 7,300 W from 13:10, 10,300 W from 13:20, 3,100 W from 14:00, and 100 W
  from 22:00 through midnight. So a 2,000 W heater has been on for days, a car starts to charge, the
  heater stops, a 3,000 W water heater starts, and the car stops. The water heater is left on.
- Right answer: at 21:59, `NOW` has `overdue 2026-01-03T13:20:00+00:00 31140s 3000W limit 21600s ?`.
  Afterwards the water heater has a run of 31200s, and 26000Wh in `DAY 2026-01-03`. The program gives
  just that if the two readings aren't lost. By rule 8, a load in doubt never costs another load its
  run. This one started after both the silence and the heater had ended, and every step stands alone.
  NOTES.md's test for a load that has "faded out" is met to the letter, but nothing has faded: 3,100 W
  is the background and the whole load.
- The program: `NOW` lists the water heater at 13:59, and no load at 21:59. `RUNS` has only the car, and
  the 26 kWh is unexplained.
- It's lost too with a reading every five seconds, or if a 2,000 W kettle puts the heater in doubt, with
  no silence. It's kept if the heater came on only on the 3rd, or stops before the car starts. Unlike
  bugs 1 and 2, the fall at which it's lost matches its own switch-on exactly.

### For the owner to decide
Each of these follows a rule that the documents give or allow, and each was seen.
- **The background can be far too high, and take a finished run's energy.** README.md warns only of too
  little. It's 100 W from 23:00 and 1,100 W from 23:10. On the 2nd it's 8,300 W from 22:00 and 7,300 W
  from 22:30, and on the 3rd it's 100 W from 02:00. The 2nd has `appliance 22500Wh` for the heater, and a
  background of 100W. But if the readings of 01:00 and 01:01 on the 3rd are lost, the car has no run,
  and its minutes are the 2nd's only quiet ones. That day then has `background 38800Wh 139680000J 7300W`
  for good, though the house drew 1,100 W for 22 hours of it. The heater keeps its run but gets 500Wh,
  and nothing is unexplained. At 0.30 a kWh, the background is 11.64 of a bill of 11.79.
- **One small, restless load hides all the others.** A television reads 150 W and 190 W by turns, from
  00:20 to 08:10. A 2,000 W heater that's on from 00:30 to 08:00 is never in `NOW`, and gets no run. If
  it's on from 00:10, its run is `600s`, which its group then learns as its length. README.md says only
  that a varying load isn't itself followed.
- **Giving two groups one name can't be fully undone.** With groups at 84 W and 96 W both named
  `freezer`, a 90 W run goes to group 1, and counts in `GROUPS`. After `NAME 2 fridge` it's still the
  freezer's, though it fits both equally well. Had it ended before the naming, it would be `?` again.
- **Groups with one name don't share a limit.** A kettle has 20 runs of three minutes at 2,000 W, and one
  in a second group at 2,200 W. Both are named `kettle`. Left on at 2,200 W, it's `running` for six hours.
- **After five minutes of 0 W, the background is a load.** When the house's 100 W comes back, it's listed
  in `NOW`, is overdue six hours later, and costs a 100 W freezer its next run.
- **`NOW` keeps its loads while the monitor is dead.** Ten days after the last reading, it's `stale`, but
  still has `running … 240s 2000W`. NOTES.md's 1,800 seconds apply only once the readings resume.

### What else was tried, and was right
- 60,000 made-up sequences of clean switchings, with equal loads, short silences and loads that last for
  days, against what was really on. They found bug 3. The other differences that I looked at were known
  ones: a load in doubt that ends another's run, the band for noise, and the seven days.
- Data saved by four earlier releases, killed or stopped partway through ten days. The runs, names and
  tariffs were kept, and the later reports were those of a server that had never been upgraded.
- Writes that fail and then work again, and the data folder deleted, moved or replaced while in use.
  Changes got `ERR down` while they couldn't be saved, and sending the readings again lost nothing.
- A month sent one reading to a datagram, in 8 MB of memory and under 6 MB of disk. Fifteen years take
  64 MB of disk, and restart in half a second. 60,000 `DAY`s at once held a reading up by 6 ms at most.
- The length of each day around a clock change from 2000 to 2040, in every zone, by `--zone` and by `TZ`,
  against Python's. The only differences are in a few zones from late 2026 on, Havana among them. The
  built-in rules are 2026f and this machine's are 2025b, so there the machine's are the older.
- A reader who closes the sending side at once, lines of 512 and 513 bytes, IPv6, a second server on the
  monitor's port, empty and 65,000-byte datagrams, and names in other scripts.
