# One Meter Many Appliances

A server that collects a house's power readings over UDP, and estimates which appliances ran and
what each used. It finds the steps between steady levels, pairs each switch-on with a switch-off,
and groups similar pairs. The family names the groups, and readers ask for reports over TCP.

## Running it

    stet build
    export MONITOR_TOKEN=$(openssl rand -hex 16) FAMILY_TOKEN=$(openssl rand -hex 16)
    TOKENS=family:$FAMILY_TOKEN tmp/main --listen 127.0.0.1:7000 --monitor 127.0.0.1:7001 --zone UTC &

- `--monitor` is where readings arrive. For a real monitor, give an address on the home network.
- `--zone` decides when a day begins, as in `Europe/London`. It's this machine's zone by default.
- `--data` is the folder for the saved data, `data` by default. A year takes about 10 MB.
- `TOKENS` lists the readers, as in `family:…,lodger:…`. Only `family` may name groups or set tariffs.

Give the monitor and each reader a different token, with no spaces. The server starts with a token
that has a space in it, but never accepts it. Tokens aren't encrypted on their way, so keep both
ports on a network that you trust.

Once it's listening, in bash, boil a kettle for three minutes, name it and ask for the day:

    t=1767254400  # 2026-01-01, 08:00 UTC
    for watts in 120 120 120 2120 2120 2120 120 120 120; do
      echo "$MONITOR_TOKEN $t $watts" > /dev/udp/127.0.0.1/7001
      t=$((t + 60))
    done
    sleep 1
    exec 3<> /dev/tcp/127.0.0.1/7000
    printf 'AUTH %s\nNAME 1 kettle\nDAY 2026-01-01\n' "$FAMILY_TOKEN" >&3
    head -8 <&3

That prints:

    OK 0
    OK 0
    OK 5
    day 2026-01-01 measured 480s of 86400s
    total 116Wh 417600J
    appliance 100Wh 360000J kettle
    background 16Wh 57600J 120W
    unexplained 0Wh 0J

## The monitor's protocol
A datagram is `TOKEN TIME WATTS [TIME WATTS]...`, in at most 8,192 bytes. A time is in whole seconds
since 1970, and a power is from 0 to 100,000 whole watts. A reading holds until the next one, if
that's within two minutes. A longer silence isn't measured.

Once the readings are on disk, the reply is `OK ADDED LATEST`: how many were new, and the time of
the latest so far. A reading that isn't later than that is ignored. So to lose nothing, always send
the oldest unconfirmed readings, as many as fit (400 do), and hold the rest until those are confirmed.

The errors are `ERR syntax`, `ERR range`, `ERR clock` (before 2000, or over five minutes ahead) and
`ERR down` (send it again). One bad reading has its whole datagram refused, so leave it out of the
next. A datagram that's too long or has the wrong token gets no reply.

## The readers' protocol
A request is one line, and the first is `AUTH TOKEN`. A reply is `OK N` and then N lines, or an error.

| Request | Lines of the reply |
|-|-|
| `DAY [2026-01-01]` | As above, with the largest appliance first. The date is today by default |
| `RUNS [2026-01-01]` | `run START 180s 2000W kettle`, for each run that touched the day |
| `GROUPS` | `group 1 2000W runs 12 usually 180s kettle`, for each group |
| `NOW` | `reading TIME 2120W live`, or `stale` after two minutes. Then `running START 60s 2000W limit 480s kettle` for each load that's on, with `overdue` in place of `running` if it has been on unusually long |
| `NAME 1 kettle`, `UNNAME 1` | None. Groups with the same name are one appliance, on past days too |
| `TARIFF DATE STANDING TIME PRICE [TIME PRICE]...`, `UNTARIFF DATE` | None. See [Tariffs and bills](#tariffs-and-bills) |
| `TARIFFS` | `tariff 2026-01-01 0.50000 00:30 0.07500 04:30 0.30000`, for each tariff, earliest first |
| `BILL FROM TO [COUNT]` | As below, for both dates and those between. With a count, it's a [short bill](#short-bills) |

A group with no name is shown as `#1`, and an unassigned run or a load in doubt as `?`. Joules are
exact, and each line's watt-hours are rounded up or down so that they add up too. A short bill's
`other` has the sum of several lines' watt-hours.

The errors are `ERR syntax`, `ERR missing` (no such group or tariff), `ERR range` (a bill that ends
before it begins, or has over 366 days), `ERR denied` (not the family) and `ERR down` (the change may
not have been saved, or a shutdown cut the bill short). The connection is closed after `ERR auth`, `ERR busy`, `ERR unknown`,
`ERR long` (over 512 bytes) or five idle minutes.

## Tariffs and bills
`TARIFF 2026-01-01 0.5 00:30 0.075 04:30 0.30` sets a standing charge of 0.5 a day, and a price for a
kWh of 0.075 from 00:30 and 0.30 from 04:30. It holds from that local day, even a past one, until the
next tariff's, and replaces any of the same date.

- A charge or a price is under 1000, and is digits, perhaps with a point and one to five more. Prices
  can't be negative, and can't vary by weekday or by the amount used.
- There are 1 to 24 times, strictly rising, from `00:00` to `23:59`. A minute has the price of the
  last time at or before its own on the house's clock, also when the clocks change. Before the first
  time, that tariff's last price holds.

With that tariff, a car that charged at night and a heater that ran in the evening,
`BILL 2026-01-01 2026-01-02` gives:

    OK 7
    bill 2026-01-01 2026-01-02 measured 172800s of 172800s priced 2 of 2 days
    total 54600Wh 196560000J 11.19
    appliance 21000Wh 75600000J 5.96 heater
    appliance 28800Wh 103680000J 2.97 car
    background 4800Wh 17280000J 1.26
    unexplained 0Wh 0J 0.00
    standing 1.00

- Its joules and seconds are the sums of those days' `DAY`s. Each joule costs the price of the minute
  that it was taken from, and a silence costs nothing.
- A day that has a tariff is `priced`, and pays its standing charge, measured or not. A day before the
  first tariff has its energy counted, and costs nothing.
- The dearest appliance is first, by exact cost. Of equals, the one with more joules is first, and
  then the one whose name's bytes come first.
- The total is its exact cost to the nearest hundredth, a half going up. Each line below it is rounded
  down, and the hundredths left over go to the lines that lost most, the earlier of equals first.

### Short bills
`BILL FROM TO COUNT` lists only the first `COUNT` appliances, where `COUNT` is one to three digits and
may be 0. Had that house also run two small appliances, `BILL 2026-01-01 2026-01-02 2` would give:

    OK 8
    bill 2026-01-01 2026-01-02 measured 172800s of 172800s priced 2 of 2 days
    total 54900Wh 197640000J 11.28
    appliance 21000Wh 75600000J 5.96 heater
    appliance 28800Wh 103680000J 2.97 car
    other 300Wh 1080000J 0.09 appliances 2
    background 4800Wh 17280000J 1.26
    unexplained 0Wh 0J 0.00
    standing 1.00

- `other` adds up the watt-hours, joules and costs of the lines that it replaces, and ends with how
  many they were. The remaining lines read as they do in the full bill.
- There's one exception. If that sum would be a hundredth or more from `other`'s exact cost, the short
  bill's own lines are rounded by the rule above. The total is the same, but a line's cost may then
  be a hundredth from what the full bill shows.
- With `COUNT` appliances or fewer, the reply is the full bill.

## How it estimates
- A level is steady after three readings and five seconds that stay within 15 W plus half a percent.
  A step is a change that leaves that band, and is of 30 W or more. So a 40 W lamp makes no step from
  5 kW up.
- A fall is paired with the closest switch-on that's within 15 W or a quarter of it. The run's power
  is the smaller of the two steps.
- A run joins the closest group within 10 W or 8%, or else starts a new one. Names play no part in
  that, or in whether it's a tie, so a mistaken name can be undone.
- Two fits are equally good if they're within 5 W or 1% of each other. The step is then unassigned,
  and its energy isn't given to any appliance.
- A run that's tied between groups keeps all those that either of its steps fitted best. For as long
  as they all have one name, it's that appliance's in `RUNS` and `DAY`, on past days too. `GROUPS`'
  figures and the limits never count it. Groups don't merge by themselves, so give one name to those
  of an appliance that has split.
- When a fall fits several switch-ons equally well, all but the newest are put in doubt. A silence of
  up to 30 minutes puts every load in doubt.
- A load in doubt stays in `NOW`, with a limit of six hours, but makes no run. NOTES.md says
  [when a load leaves `NOW`](NOTES.md#when-a-load-leaves-now).
- A minute is quiet if any of it was measured and no run touches it, assigned or not. On a day with
  at least 60 of them, the background is the power that 95% of them reach. It's taken out of every
  measured minute first, as far as that minute's energy goes, and the runs share the rest.
- On a day with fewer, the runs come first, and the background is the power that 95% of the measured
  minutes still reach. The same goes for a day whose quiet minutes would give a background of 30 W or
  more above what 95% of all its measured minutes reach.
- A load is overdue after twice the length of its group's long runs (NOTES.md has the details).

## Limits
- It can't tell apart two appliances of the same power, or two that switch at the same moment, and it
  doesn't follow a load that varies smoothly.
- An appliance that starts in stages and stops at once gets no run.
- A small load that keeps varying hides other loads' steps, and can cut their runs short.
- A silence costs the runs that span it. A load that starts in one, or outlasts one of over 30 minutes,
  isn't in `NOW`.
- A load in doubt may not be the one that's really on.
- A load that outlasts a fall too small for it can still be dropped when two others later go off
  together.
- A load can be lost if it starts on top of a charger that hid a days-old load's end, and that then
  fades out.
- A load with no run can be billed as background. A day with few quiet minutes can still show too
  little background.
- Each group has its own limit, even if it shares a name. One forgotten run can set that limit until
  the group has 11 runs.
- After the power has read 0 W, the background can be listed as a load.
- A stale `NOW` lists what was on at the last reading.
- `--zone` uses built-in rules, so a change to a zone's rules needs a new build that has them.

## What's proved, and what's tested
The proofs are about calls that return, so they don't rule out a request that panics. They take the
libraries at their word: the store, the listener, the comparing of tokens and the time zones. What's
proved of the saved data holds for a folder that began empty and that only this program has changed.

**Energy**
- A datagram's readings add to each minute just what they measured in it: each one's power times the
  time until the next, and nothing for a silence, a repeat or a late reading. No change counts a
  second twice, takes energy away, or alters a minute that had ended by the latest reading.
- The total that `DAY` prints is all the energy that's saved from that day's start until the next
  one's, however long the day is. Days are taken to start on a whole minute.
- The appliances, background and unexplained rest add up exactly to the total, in joules and in
  watt-hours. No appliance gets more than its own runs' power times their time in that day, so an
  unassigned run gives none to any.
- The background's power is never 30 W or more above what 95% of the day's measured minutes reach.
- On a day with at least 60 quiet minutes that keep to that limit, the background gets its power from
  every measured minute, as far as that minute's energy goes, whatever ran then.
- Only tested: printing `DAY`'s other lines, that an appliance does get its energy, the background's
  exact level, and the bounds of 9999-12-31, which has no next day.

**Runs**
- A run is a fall and a switch-on that was waiting for one, each with its own time and size. The rise
  is within 15 W or a quarter of the fall, and at most seven days before it.
- A fall is paired exactly when one waiting switch-on fits it clearly best, by over 5 W and over 1%.
  Switch-ons that fit equally well stop waiting, and no later run has them.
- The runs that are saved are just those pairs. No step is in two of them, none lasts through a
  silence or starts with one's end, and none is ever changed or removed.
- A run is saved with no group exactly when one of its steps fits two groups equally well, whatever
  their names. It's then saved with just the groups that either step fits best.
- `RUNS` has one line for each saved run that touched the day, earliest first. It ends with the run's
  group's name or number. For a tie it ends with the name that all of its groups have, or else `?`.
- Only tested: finding the steps, saving the right group for a run that isn't a tie, the groups'
  averages, that no report depends on a name that a group no longer has, and printing `GROUPS` and times.
- At a fall that's too small for it, and that it doesn't fit best, a switch-on goes on waiting, unless
  it's over seven days old or has faded out. A load in doubt stays likewise, unless 64 others are in doubt.
- Beyond that, it isn't proved that a switch-on goes on waiting while its load is on. One that's given
  up too soon gets no run, and can be missing from `NOW`.

**Loads that are on**
- A load that's waiting or in doubt counts as on, unless it's over seven days old or the latest
  reading is too low for it. It has no group if it's in doubt, or fits two appliances equally well.
- A load in doubt never becomes a run. Each step makes the same run, and leaves the same switch-ons
  waiting, as if the loads in doubt had been forgotten. So when one goes off, its fall can still end
  or give up another load. After that fall, no waiting load needs a higher level than it would have.
- A silence of up to 30 minutes puts every load in doubt.
- A fall that fits several switch-ons equally well puts all but the newest in doubt. Any other fall
  puts a load in doubt only if it gives that load up, and fits a load in doubt but no waiting one.
- A load stays in doubt until a silence of over 30 minutes, or a fall that fits it and no waiting
  switch-on. It leaves sooner only if it's over seven days old, the level is too low for it, or 64
  others are in doubt.
- Only tested: working out how low is too low for a load, timing the silence, that a load in doubt does
  leave and which one, that the loads which its fall gives up are put in doubt, that no later load
  fades out for want of its power, overdue loads, and printing `NOW`.

**Bills**
- When a day is divided, each joule of each minute goes to just one part. When it's added to a bill,
  each part gains just its own joules, each charged once at the price that was found for its minute.
- A bill's parts add up to all the energy that's saved for its days, in joules and in watt-hours.
- The total is the parts' exact cost to the nearest hundredth. The costs below it add up to just that,
  and none is negative, or a hundredth or more from its exact cost. That holds for a short bill and
  its `other` too. In a full bill, those that are rounded up would have lost most, or are the earlier
  of equals.
- The appliances are dearest first, by exact cost. A short bill has the full one's total and its first
  `COUNT` appliances, and never hides one that's dearer than one that it lists.
- `other` has the number, joules and watt-hours of the lines that it replaces, and the remaining lines
  keep their energy. It has the sum of their costs, and the remaining lines keep theirs, whenever that
  sum is under a hundredth from its exact cost.
- A tariff's price at a time is that of its last time at or before it, or else its last price.
- Only tested: that a bill gives each part the same energy as its days' `DAY`s do, and that it finds
  the right price for each minute and the right standing charge for each day. So are the order of
  appliances that cost the same, the first line (and that a short bill's is the same), printing the
  costs, the lines below the total and `TARIFFS`, and that no sum overflows.

**Who may do what**
- A datagram adds readings, or gets a reply, only if its first word is the monitor's token. The rest
  is accepted exactly when it's pairs of numbers within the limits above, and is then sent to the store.
- Nothing saved is read or changed for a connection until it has sent `AUTH` and a reader's token.
  Until then its handler sends only `ERR auth` or `ERR busy`.
- Only `family` names groups. Its request is sent to the store, and changes only that group's name.
  The same goes for setting or removing a date's tariff.
- Readings, names and tariffs are confirmed only after the store has said that they're saved.
- Only tested: that a reader with a token gets in, parsing a request and choosing its report, the
  numbers after the monitor's `OK`, and the text sent as a connection is dropped. Nothing checks what
  the timing of replies gives away.

Checked at run time: no amount is negative, each step is later than the last, and a minute never has
more than 60 seconds.

The rest is only tested, including that what's confirmed survives crashes and disk faults. In a
made-up noisy house, each appliance gets at least 95% of the energy of the runs whose steps stand
apart. It hasn't met a real monitor.
