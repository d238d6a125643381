# One Meter Many Appliances

A server that collects a house's power readings over UDP, and estimates which appliances ran and
what each used. It finds the steps between steady levels, pairs each switch-on with a switch-off,
and groups similar pairs. The family names the groups, and readers ask for reports over TCP.

## Running it

    stet build
    export MONITOR_TOKEN=$(openssl rand -hex 16) FAMILY_TOKEN=$(openssl rand -hex 16)
    TOKENS=family:$FAMILY_TOKEN tmp/main --listen 127.0.0.1:7000 --monitor 127.0.0.1:7001 --zone UTC &

- `--monitor` is where readings arrive. For a real monitor, give an address on the home network.
- `--zone` decides when a day begins, as in `Europe/London`. It's this machine's zone by default.
- `--data` is the folder for the saved data, `data` by default. A year takes about 10 MB.
- `TOKENS` lists the readers, as in `family:…,lodger:…`. Only `family` may name groups.

Tokens aren't encrypted on their way, so keep both ports on a network that you trust.

Once it's listening, in bash, boil a kettle for three minutes, name it and ask for the day:

    t=1767254400  # 2026-01-01, 08:00 UTC
    for watts in 120 120 120 2120 2120 2120 120 120 120; do
      echo "$MONITOR_TOKEN $t $watts" > /dev/udp/127.0.0.1/7001
      t=$((t + 60))
    done
    sleep 1
    exec 3<> /dev/tcp/127.0.0.1/7000
    printf 'AUTH %s\nNAME 1 kettle\nDAY 2026-01-01\n' "$FAMILY_TOKEN" >&3
    head -8 <&3

That prints:

    OK 0
    OK 0
    OK 5
    day 2026-01-01 measured 480s of 86400s
    total 116Wh 417600J
    appliance 100Wh 360000J kettle
    background 16Wh 57600J 120W
    unexplained 0Wh 0J

## The monitor's protocol
A datagram is `TOKEN TIME WATTS [TIME WATTS]...`, in at most 8,192 bytes. A time is in whole seconds
since 1970, and a power is from 0 to 100,000 whole watts. A reading holds until the next one, if
that's within two minutes. A longer silence isn't measured.

Once the readings are on disk, the reply is `OK ADDED LATEST`: how many were new, and the time of
the latest so far. A reading that isn't later than that is ignored. So to lose nothing, send every
unconfirmed reading again with each new one.

The errors are `ERR syntax`, `ERR range`, `ERR clock` (before 2000, or over five minutes ahead) and
`ERR down` (send it again). A datagram that's too long or has the wrong token gets no reply.

## The readers' protocol
A request is one line, and the first is `AUTH TOKEN`. A reply is `OK N` and then N lines, or an error.

| Request | Lines of the reply |
|-|-|
| `DAY [2026-01-01]` | As above, with the largest appliance first. The date is today by default |
| `RUNS [2026-01-01]` | `run START 180s 2000W kettle`, for each run that touched the day |
| `GROUPS` | `group 1 2000W runs 12 usually 180s kettle`, for each group |
| `NOW` | `reading TIME 2120W live`, or `stale` after two minutes. Then `running START 60s 2000W limit 480s kettle` for each load that's on, with `overdue` in place of `running` if it has been on unusually long |
| `NAME 1 kettle`, `UNNAME 1` | None. Groups with the same name are one appliance, on past days too |

A group with no name is shown as `#1`, and a run that's unassigned as `?`. Joules are exact, and each
line's watt-hours are rounded up or down so that they add up too.

The errors are `ERR syntax`, `ERR missing` (no such group), `ERR denied` (not the family) and
`ERR down` (the name may not have been saved). The connection is closed after `ERR auth`, `ERR busy`,
`ERR unknown`, `ERR long` (over 512 bytes) or five idle minutes.

## How it estimates
- A level is steady after three readings and five seconds. A step is a change of 30 W or more.
- A fall is paired with the closest switch-on that's within 15 W or a quarter of it. The run's power
  is the smaller of the two steps.
- A run joins the closest group within 10 W or 8%, or else starts a new one.
- Two fits are equally good if they're within 5 W or 1% of each other. The step is then unassigned,
  and its energy isn't given to any appliance.
- The background is the power that 95% of the day's minutes reach, once the runs are taken out.
- A load is overdue after twice the length of its group's long runs (NOTES.md has the details).

It can't tell apart two appliances of the same power, or two that switch at the same moment, and it
doesn't follow a load that varies smoothly.

## What's proved, and what's tested
Proved, for calls that return:
- A day's appliances, background and unexplained rest add up exactly to the energy of its minutes,
  in joules, and to its total in watt-hours. No appliance gets more than its runs' power times their
  time in that day. Fetching the day's minutes and runs, and printing them, is only tested.
- The energy between two readings is the first one's power times the time between them, or nothing
  after a silence. Saving it in the right minutes, once, is only tested.
- The pairing never puts a step in two runs, and pairs a fall only if every other waiting switch-on
  that it could end is over 5 W further off. That it does pair the clear cases is only tested.
- A run is judged a tie exactly when one of its steps fits two appliances equally well. That a tie is
  then saved and reported as unassigned is only tested.
- A request from a reader other than `family` never saves a name. Checking tokens is only tested.

Checked at run time: no amount is negative, steps come in order, a minute never has more than 60
seconds, the latest reading never goes back, and a saved run never changes.

The rest is only tested, including finding steps, the background, overdue loads, time zones, and that
what's confirmed survives crashes and disk faults. In a made-up noisy house, each appliance gets at
least 95% of the energy of the runs whose steps stand apart. It hasn't met a real monitor.
