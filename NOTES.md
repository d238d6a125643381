# Notes
README.md explains the words that are used here, such as "run", "tie", "waiting" and "in doubt".

## Rules that must always hold
1. A day's appliances, background and unexplained remainder add up exactly to its measured total,
   and none of them is negative.
2. The total is what the monitor measured. No second is counted twice, however often a reading is
   sent, and nothing is made up for a time when the monitor was silent.
3. Each step belongs to at most one run, and a saved run never changes.
4. A step that fits two appliances equally well is left unassigned.
5. An appliance is never blamed for more than its runs could have used.
6. A reading, a name or a tariff that the server has confirmed survives a crash.
7. Only our monitor adds readings, only our readers see them or the tariffs, and only we name the
   groups and set the tariffs.
8. A load in doubt never becomes a run, and never costs another load its run.
9. A bill's costs add up exactly to its total. None is negative, or a hundredth or more from its
   exact cost, however many days it covers. That goes for a short bill's `other` too.
10. A bill never disagrees with its days about a joule, and every joule is charged once at most.
11. A short bill has the same first line and the same total as the full one, and never hides an
    appliance that's dearer, by exact cost, than one that it lists.
12. No load is taken to have gone off with something else at a fall that's too small for it.
13. A day's background is never 30 W or more above what 95% of its measured minutes reach.
14. For new readings, no report depends on a name that a group no longer has.

## Other rules that a user would notice

### When a load leaves `NOW`
- **At its own fall.** A waiting load then makes a run, unless others fit that fall equally well, even
  if they're of one appliance. A load in doubt gets only a fall that fits no waiting load. Of several
  that fit equally well, the newest leaves.
- **When it has gone off with something else,** at a fall that isn't too small for it and leaves under
  half of it above what was beneath it.
  - Take from the fall the waiting switch-on that it ends, if any. After a tie, that's the newest. The
    fall is too small if the load exceeds the rest by over 15 W and by over a quarter of that rest.
  - For a load in doubt, one in doubt that the fall ends is taken from it too.
- **When it has faded out,** so that a steady level leaves under half of it above the house's lowest
  level of the day or two before it. A reading that low which isn't steady only hides it meanwhile.
  - Each load is judged alone. So a 1 kW charger that fades out beside a 3 kW heater stays in `NOW`,
    and can become overdue or be paired, until the heater stops.
  - Once a load in doubt has left at its own fall, its power no longer counts in that lowest level.
    That spares a load that starts later, and one that was already waiting as well.
- **When the monitor has been silent** for over 1,800 seconds.
- **After seven days.**
- **When it's the oldest** of 65 that are waiting, or of more than 64 in doubt.

At the fall that ends a load in doubt, the waiting loads are judged as if that load had been forgotten.
Any that would leave are put in doubt instead, unless they're ruled out even with that load gone.

### Readings
- A datagram's readings may be in any order. Of two with the same time, the first counts.
- After a reading that's up to five minutes ahead, the true ones of those minutes are ignored as late.
- No energy or run is ever removed. Single readings aren't kept, only each minute's energy and the runs.

### Runs and groups
- A run gets its energy only once it has ended. Until then that energy is unexplained or background,
  and its minutes count as quiet, so an earlier day's parts can still change. Its total doesn't.
- Where a minute's energy is too little for all of its runs, the one that started first comes first.
- If the power is unsettled around a step, that time is left outside the run.
- A run is grouped once, as it ends, and by its power alone. So a kettle that's left on is a long run
  of the kettle, not a new group.
- A tie that an earlier release saved without its groups is `?`, whatever is named.
- A name is saved in lower case (with `ß` as `ss`, and `ς` as `σ`), with single spaces. It has at most
  100 bytes, all printable, and can't begin with `#`, `?` or an invisible character.

### What `NOW` shows
- It shows a load's switch-on power, which may be above the power that its run is given.
- It goes by today's names, so a load that fits two groups of one name equally well has that name.
- A load's limit is twice the 90th percentile of its group's last 20 runs, and at least five minutes
  more than that percentile. It's at least six hours until the group has five runs, and exactly six
  hours for a load with no group. Loads are timed up to the latest reading.

### Tariffs and bills
- A bill is worked out when it's asked for, so it changes with a later name, run or past tariff.
- A bill's days may be in the future, and pay their standing charge like any other.
- Watt-hours are rounded along a running total: the appliances in the order of their first runs, then
  the background and the unexplained rest. So one day's bill has just the watt-hours of its `DAY`, and
  those of a short bill's `other` can be one or more from what its joules come to.
- A price may have leading zeros. A malformed `TARIFF` is `ERR syntax` whoever sends it.
