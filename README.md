# One Meter Many Appliances

This server tells a family what is driving its electricity bill, from the one monitor that measures
the whole house. It estimates which appliances ran, how much energy each used, and what each cost on
the family's tariff. It also warns, when asked what's on now, about a load that has been left on for
unusually long, such as a forgotten heater.

The monitor sends its power readings over UDP, and readers ask for reports over TCP.

## The words that it uses
- A **load** is anything that draws power. A **step** is a change from one steady level of power to
  another: a rise when a load switches on, and a fall when it switches off.
- A load is **waiting** from its switch-on until a fall of about the same size ends it.
- A **run** is a switch-on paired with its fall, such as one boil of a kettle.
- Runs of similar power make a **group**. The family names the groups that it recognizes, and those
  with one name are one **appliance**.
- A **tie** is a step that fits two waiting loads, or two groups, equally well. The server doesn't
  guess whose energy that is.
- A load is **in doubt** when the server can't tell whether it's still on, as after a tie or a
  silence from the monitor. It's still listed as on, but it never becomes a run.
- The **background** is the power that the house draws all the time. Energy that belongs to neither
  the background nor an appliance is **unexplained**.

## Running it
In bash, build the server and start it:

    stet build
    export MONITOR_TOKEN=$(openssl rand -hex 16) FAMILY_TOKEN=$(openssl rand -hex 16)
    TOKENS=family:$FAMILY_TOKEN tmp/main --listen 127.0.0.1:7000 --monitor 127.0.0.1:7001 --zone UTC &

- `--monitor` is where readings arrive. For a real monitor, give an address on the home network.
- `--zone` decides when a day begins, as in `Europe/London`. It's this machine's zone by default.
- `--data` is the folder for the saved data, `data` by default. A year takes about 10 MB.
- `TOKENS` lists the readers, as in `family:…,lodger:…`. Only `family` may name groups or set tariffs.

Give the monitor and each reader a different token, with no spaces. The server starts with a token
that has a space in it, but never accepts it. Tokens aren't encrypted on their way, so keep both
ports on a network that you trust.

The server prints some notices as it starts, and is ready once it prints `listening on`. They aren't
errors:
- The warning about `DATA_THERE`, and the `journal` line, say that it found no saved data and is
  starting empty, as it should the first time. From then on, start it with `DATA_THERE=1`. It will then
  refuse to start if the data is missing, as it would be after a mistyped `--data`.
- The `backup` line says that it knows of no copy of the data outside this machine. It makes none by
  itself. `stet deploy backup` writes a tool that does, and `BACKUP_SENT` names the folder where that
  tool leaves its receipts. If you don't want a backup, `BACKUP_SENT=none` turns the notice off.

### From readings to a bill
In the same shell, send the readings of a kettle that boils for three minutes. Then name it, ask for
the day, set a tariff of 0.50 a day and 0.30 a kWh, and ask for the bill:

    sleep 1       # in case the server is still starting
    t=1767254400  # 2026-01-01, 08:00 UTC
    for watts in 120 120 120 2120 2120 2120 120 120 120; do
      echo "$MONITOR_TOKEN $t $watts" > /dev/udp/127.0.0.1/7001
      t=$((t + 60))
    done
    sleep 1
    exec 3<> /dev/tcp/127.0.0.1/7000
    printf '%s\n' "AUTH $FAMILY_TOKEN" 'NAME 1 kettle' 'DAY 2026-01-01' >&3
    printf '%s\n' 'TARIFF 2026-01-01 0.50 00:00 0.30' 'BILL 2026-01-01 2026-01-01' >&3
    head -16 <&3

That prints:

    OK 0
    OK 0
    OK 5
    day 2026-01-01 measured 480s of 86400s
    total 116Wh 417600J
    appliance 100Wh 360000J kettle
    background 16Wh 57600J 120W
    unexplained 0Wh 0J
    OK 0
    OK 6
    bill 2026-01-01 2026-01-01 measured 480s of 86400s priced 1 of 1 days
    total 116Wh 417600J 0.53
    appliance 100Wh 360000J 0.03 kettle
    background 16Wh 57600J 0.00
    unexplained 0Wh 0J 0.00
    standing 0.50

Had the kettle been left on, the request `NOW` would list it, and in time call it `overdue`. To stop
the server, run `kill $!`.

## The monitor's protocol
A datagram is `TOKEN TIME WATTS [TIME WATTS]...`, in at most 8,192 bytes. A time is in whole seconds
since 1970, and a power is from 0 to 100,000 whole watts. A reading holds until the next one, if
that's within two minutes. A longer silence isn't measured.

Once the readings are on disk, the reply is `OK ADDED LATEST`: how many were new, and the time of
the latest so far. A reading that isn't later than that is ignored. So to lose nothing, always send
the oldest unconfirmed readings, as many as fit (400 do), and hold the rest until those are confirmed.

The errors are `ERR syntax`, `ERR range`, `ERR clock` (before 2000, or over five minutes ahead) and
`ERR down` (send it again). One bad reading has its whole datagram refused, so leave it out of the
next. A datagram that's too long or has the wrong token gets no reply.

## The readers' protocol
A request is one line, and the first is `AUTH TOKEN`. A reply is `OK N` and then N lines, or an error.

| Request | Lines of the reply |
|-|-|
| `DAY [2026-01-01]` | As above, with the largest appliance first. The date is today by default |
| `RUNS [2026-01-01]` | `run START 180s 2000W kettle`, for each run that touched the day, earliest first |
| `GROUPS` | `group 1 2000W runs 12 usually 180s kettle`, for each group |
| `NOW` | `reading TIME 2120W live`, or `stale` after two minutes. Then `running START 60s 2000W limit 480s kettle` for each load that's on, with `overdue` in place of `running` if it has been on unusually long |
| `NAME 1 kettle`, `UNNAME 1` | None. Groups with the same name are one appliance, on past days too |
| `TARIFF DATE STANDING TIME PRICE [TIME PRICE]...`, `UNTARIFF DATE` | None. See [Tariffs and bills](#tariffs-and-bills) |
| `TARIFFS` | `tariff 2026-01-01 0.50000 00:30 0.07500 04:30 0.30000`, for each tariff, earliest first |
| `BILL FROM TO [COUNT]` | As below, for both dates and those between. With a count, it's a [short bill](#short-bills) |

A group with no name is shown as `#1`, and an unassigned run or a load in doubt as `?`. Joules are
exact, and each line's watt-hours are rounded up or down so that they add up too. A short bill's
`other` has the sum of several lines' watt-hours.

The errors are `ERR syntax`, `ERR missing` (no such group or tariff), `ERR range` (a bill that ends
before it begins, or has over 366 days), `ERR denied` (not the family) and `ERR down` (the change may
not have been saved, or a shutdown cut the bill short). The connection is closed after `ERR auth`, `ERR busy`, `ERR unknown`,
`ERR long` (over 512 bytes) or five idle minutes.

## Tariffs and bills
`TARIFF 2026-01-01 0.5 00:30 0.075 04:30 0.30` sets a standing charge of 0.5 a day, and a price for a
kWh of 0.075 from 00:30 and 0.30 from 04:30. It holds from that local day, even a past one, until the
next tariff's, and replaces any of the same date.

- A charge or a price is under 1000, and is digits, perhaps with a point and one to five more. Prices
  can't be negative, and can't vary by weekday or by the amount used.
- There are 1 to 24 times, strictly rising, from `00:00` to `23:59`. A minute has the price of the
  last time at or before its own on the house's clock, also when the clocks change. Before the first
  time, that tariff's last price holds.

With that tariff, a car that charged at night and a heater that ran in the evening,
`BILL 2026-01-01 2026-01-02` gives:

    OK 7
    bill 2026-01-01 2026-01-02 measured 172800s of 172800s priced 2 of 2 days
    total 54600Wh 196560000J 11.19
    appliance 21000Wh 75600000J 5.96 heater
    appliance 28800Wh 103680000J 2.97 car
    background 4800Wh 17280000J 1.26
    unexplained 0Wh 0J 0.00
    standing 1.00

- Its joules and seconds are the sums of those days' `DAY`s. Each joule costs the price of the minute
  that it was taken from, and a silence costs nothing.
- A day that has a tariff is `priced`, and pays its standing charge, measured or not. A day before the
  first tariff has its energy counted, and costs nothing.
- The dearest appliance is first, by exact cost. Of equals, the one with more joules is first, and
  then the one whose name's bytes come first.
- The total is its exact cost to the nearest hundredth, a half going up. Each line below it is rounded
  down, and the hundredths left over go to the lines that lost most, the earlier of equals first.

### Short bills
`BILL FROM TO COUNT` lists only the first `COUNT` appliances, where `COUNT` is one to three digits and
may be 0. Had that house also run two small appliances, `BILL 2026-01-01 2026-01-02 2` would give:

    OK 8
    bill 2026-01-01 2026-01-02 measured 172800s of 172800s priced 2 of 2 days
    total 54900Wh 197640000J 11.28
    appliance 21000Wh 75600000J 5.96 heater
    appliance 28800Wh 103680000J 2.97 car
    other 300Wh 1080000J 0.09 appliances 2
    background 4800Wh 17280000J 1.26
    unexplained 0Wh 0J 0.00
    standing 1.00

- `other` adds up the watt-hours, joules and costs of the lines that it replaces, and ends with how
  many they were. The remaining lines read as they do in the full bill.
- There's one exception. If that sum would be a hundredth or more from `other`'s exact cost, the short
  bill's own lines are rounded by the rule above. The total is the same, but a line's cost may then
  be a hundredth from what the full bill shows.
- With `COUNT` appliances or fewer, the reply is the full bill.

## How it estimates
- A level is steady after three readings and five seconds that stay within 15 W plus half a percent.
  A step is a change that leaves that band, and is of 30 W or more. So a 40 W lamp makes no step from
  5 kW up.
- A fall is paired with the closest switch-on that's within 15 W or a quarter of it. The run's power
  is the smaller of the two steps.
- A run joins the closest group within 10 W or 8%, or else starts a new one. Names play no part in
  that, or in whether it's a tie, so a mistaken name can be undone.
- Two fits are equally good if they're within 5 W or 1% of each other. The step is then unassigned,
  and its energy isn't given to any appliance.
- A run that's tied between groups keeps all those that either of its steps fitted best. For as long
  as they all have one name, it's that appliance's in `RUNS` and `DAY`, on past days too. `GROUPS`'
  figures and the limits never count it. Groups don't merge by themselves, so give one name to those
  of an appliance that has split.
- When a fall fits several switch-ons equally well, all but the newest are put in doubt. A silence of
  up to 30 minutes puts every load in doubt.
- A load in doubt stays in `NOW`, with a limit of six hours, but makes no run. NOTES.md says
  [when a load leaves `NOW`](NOTES.md#when-a-load-leaves-now).
- A minute is quiet if any of it was measured and no run touches it, assigned or not. On a day with
  at least 60 of them, the background is the power that 95% of them reach. It's taken out of every
  measured minute first, as far as that minute's energy goes, and the runs share the rest.
- On a day with fewer, the runs come first, and the background is the power that 95% of the measured
  minutes still reach. The same goes for a day whose quiet minutes would give a background of 30 W or
  more above what 95% of all its measured minutes reach.
- A load is overdue after twice the length of its group's long runs (NOTES.md has the details).

## Limits
- It can't tell apart two appliances of the same power, or two that switch at the same moment, and it
  doesn't follow a load that varies smoothly.
- An appliance that starts in stages and stops at once gets no run.
- A small load that keeps varying hides other loads' steps, and can cut their runs short.
- A silence costs the runs that span it. A load that starts in one, or outlasts one of over 30 minutes,
  isn't in `NOW`.
- A load in doubt may not be the one that's really on.
- A load that outlasts a fall too small for it can still be dropped when two others later go off
  together.
- A load can be lost if it starts on top of a charger that hid a days-old load's end, and that then
  fades out.
- A load with no run can be billed as background. A day with few quiet minutes can still show too
  little background.
- Each group has its own limit, even if it shares a name. One forgotten run can set that limit until
  the group has 11 runs.
- After the power has read 0 W, the background can be listed as a load.
- A stale `NOW` lists what was on at the last reading.
- `--zone` uses built-in rules, so a change to a zone's rules needs a new build that has them.

## What's proved, and what's only tested

### Proved
The proofs cover calls that return, so they don't rule out a request that panics. They trust the
libraries for storage, networking, tokens and time zones. They assume that days start on a whole
minute, and that only this program has written to the data folder.

- **Energy.** Each minute gains just what the readings measured in it, and no second is counted twice.
  `DAY`'s total is all the energy saved for that day, and its parts add up to that exactly. No
  appliance gets more than its own runs could have used.
- **The background.** It's never 30 W or more above what 95% of the day's measured minutes reach. On a
  day with at least 60 quiet minutes that keep to that limit, no run takes any of its energy.
- **Runs.** A fall is paired exactly when one waiting switch-on fits it clearly best. No step is in two
  runs, no run spans a silence, and no saved run changes. `RUNS` lists each one that touched the day.
- **Ties.** A run is saved with no group exactly when one of its steps fits two groups equally well.
  `RUNS` gives it to an appliance only while all the groups that it fitted best have that name.
- **Loads that are on.** None is taken to have gone off with something else at a fall that's too small
  for it. A load in doubt never becomes a run, and each step makes the same run as it would if the
  loads in doubt had been forgotten just before it.
- **Bills.** A bill's parts add up to all the energy saved for its days, and each joule is charged once,
  at the price that was found for its minute. The total is the exact cost to the nearest hundredth.
  The costs below it add up to it, and none is negative, or a hundredth or more from its exact cost.
- **Short bills.** Their costs keep to those rules too. They have the full bill's total, and never hide
  an appliance that's dearer than one that they list.
- **Access.** Only the monitor's token adds readings, only a reader's sees what's saved, and only the
  family's changes names and tariffs. A change is confirmed only after the store says that it's saved.

### Only tested
- **The estimates.** Only tests check that the steps are found, that a run joins the right group, that
  an appliance does get its energy, and that the background has the right level. In a made-up noisy
  house, each appliance gets at least 95% of the energy of the runs whose steps stand apart. The
  program hasn't met a real monitor.
- **The warning.** It isn't proved that a load stays in `NOW` for as long as it's really on. When a
  load does leave, and when it's overdue, are only tested.
- **Groups.** Only tests check their averages, and that no report depends on a former name.
- **Bills.** Only tests check that the right prices and standing charges are found, that each part has
  the energy that its days' `DAY`s give it, the order of equal costs, and that no sum overflows.
- **Requests and replies.** Letting a reader in, parsing requests and printing most of each reply are
  only tested. So are a bill's first line, and the total of 9999-12-31, which has no next day.
- **Crashes.** Simulated crashes and disk faults test that what's confirmed survives.

The server checks as it runs that no amount is negative, that each step is later than the last, and
that no minute has over 60 seconds. Nothing checks what the timing of replies gives away.

`stet prove --thorough` checks the proofs, and `stet test --thorough --scripts` runs the tests.
