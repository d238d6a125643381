# Notes

## Open questions about the spec
- **How close is "equally well"?** Readings are noisy, so an exact tie would hardly ever happen.
  Two fits count as equal when they differ by no more than 5 W, or 1% of the step if that's more.
- **What makes two pairs "similar"?** Only their power. If length counted too, a kettle that was
  left on would become a new group, and not a kettle that's running unusually long. The price is
  that two appliances of the same power share a group.
- **Can the house export power?** It's taken that it can't, so a negative reading is refused.
- **Who are the "readers"?** It's taken that they hold a token, since the reports show when the
  house is empty, and that only the family may name groups.

## Rules that must always hold
1. A day's appliances, background and unexplained remainder add up exactly to its measured total,
   and none of them is negative.
2. The total is what the monitor measured. No second is counted twice, however often a reading is
   sent, and nothing is made up for a time when the monitor was silent.
3. Each step belongs to at most one run.
4. A step that fits two appliances equally well is left unassigned.
5. An appliance is never blamed for more than its runs could have used.
6. A reading or a name that the server has confirmed survives a crash.
7. Only our monitor adds readings, only our readers see them, and only we name the groups.
