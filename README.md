# When the Tanks Ran Dry

`drytanks` rebuilds water deliveries and shortages from the levels in shared tanks. It finds
refills, adds the water that was drawn while they went on, and assembles them into rounds that the
trucks could have driven. Its report says which neighborhoods went without, and lists dry spells,
unmet demand, silent sensors, probable overnight leaks and loads that the readings can't explain.

    stet build
    tmp/main example/tanks.csv example/readings.csv example/loads.csv

That prints [example/report.txt](example/report.txt), which has:

    NEIGHBORHOODS
    Name       Verdict       Tanks  All dry  Any dry  Any unknown    Unmet
    Hillside   went without      2   10.4 h   14.0 h        0.0 h  8,540 L
    School     unknown           1    0.0 h    0.0 h       13.5 h  unknown
    Market     had water         2    0.0 h    0.0 h        0.0 h      0 L
    Riverbank  had water         1    0.0 h    0.0 h        0.0 h      0 L

It exits with 0 after a report, 2 if an input is refused, and 3 if the report couldn't be written.

## The three files
Each is a CSV file with a header. Rows may be in any order, and other columns are ignored.

| File | Columns |
|-|-|
| Tanks | `tank`, `neighborhood`, `shape`, its sizes, `outlet_cm`, and optionally `depot_minutes` |
| Readings | `tank`, `time`, `level_cm` (the depth of the water) |
| Loads | `truck`, `loaded`, `returned`, `liters` |

| Shape | Inside sizes |
|-|-|
| `upright` cylinder | `diameter_cm`, `height_cm` |
| `lying` cylinder | `diameter_cm`, `length_cm` |
| `box` | `length_cm`, `width_cm`, `height_cm` |
| `tapered` | `diameter_cm` (at the bottom), `top_diameter_cm`, `height_cm` |

`outlet_cm` is the level at which the taps stop running. If it's too low, an empty tank looks like
one that nobody uses. `depot_minutes` is the shortest drive from where the trucks load. A time looks
like `2027-01-04 06:30` or `2027-01-04T06:30:00+03:00`.

| Option | Default | Meaning |
|-|-|-|
| `--zone` | UTC | The local time zone, such as `Africa/Nairobi`. Needed if times have an offset |
| `--max-gap` | `2h` | A sensor that gives no usable level for longer is silent |
| `--noise` | 10 | How many millimeters a reading may be off |
| `--trust-zeros` | | Take every run of zeros for an empty tank, and not for a dead sensor |
| `--night-starts`, `--night-ends` | 0, 4 | The hours in which to look for leaks |
| `--leak-rate` | 20 | A leak loses more liters than this in an hour |
| `--pump-rate` | 1000 | The most liters that a truck unloads in a minute |
| `--drive` | `5m` | The shortest drive between two tanks, or from the depot if that isn't given |

## Reading the report
A neighborhood **went without** if all its tanks were dry at once, and **ran short** if only some
were. Otherwise it's **unknown** if a sensor was silent, and **had water** if none was. One moment is
enough to go without, if a trusted reading showed a tank empty just then and all the others were in
dry spells, ends included. So a neighborhood can go without for 0.0 h. Spells that only touch at an
estimated end, with no such reading, don't count as at once.

A dead sensor sends about 0, so any level no higher than `--noise` counts as a zero, and a doubtful
run of zeros is set aside as if the sensor were silent. A run is doubtful after a sudden fall. If the
outlet is higher than twice `--noise`, it's also doubtful when it skips the water below the outlet, or
has no trusted reading before it. A level that's seen to sink gradually to 0 is believed. The readings
can't always settle it, so there are limits:
- A tank that really stands at 0 from the start may be called unknown.
- With a low outlet, no higher than twice `--noise`, 0 is the ordinary empty level, and a sensor that's
  dead from the start is called dry. So may one that dies in a silence, in a nearly empty tank, or
  before the tank's usual rate of fall is known.
- With any outlet, a sensor may be called dry if it dies once the level has sunk below the outlet, or
  if it sends an empty level that's higher than `--noise`.

Unmet demand is what a tank's users drew at the same hours when it had water. It says **roughly**
if some hours had to be borrowed from others, and **unknown** where nothing is known.

The rounds are one account that fits the records. **An unexplained load is a reason to ask, and not
proof of theft.** Levels don't say which truck came, so when trucks with like loads are out
together, a shortfall can land on the wrong one or be spread among them, and the load's note names
the other trips. In simulations with 3,000 L stolen from some loads, one truck's robbed loads were
all found. With two trucks, between a third and three quarters of the flagged loads were the robbed
ones, and with six or more, a third at best. The totals loaded and poured don't depend on the match.

## What's proved
- A truck is never credited with more liters than it loaded, nor a refill with more than the
  estimate of what was poured.
- A truck is never at two tanks at once, on one trip or across trips. Each stop lies within its trip
  and its refill, with time to pump and to drive.
- No part of a dry spell lies in a gap of more than `--max-gap` between trusted readings, or outside
  those readings. Every such gap is among the silences.
- A trusted reading is in a dry spell if it shows an empty tank, and only then.
- If the outlet is higher than twice `--noise`, and without `--trust-zeros`, a zero is trusted only
  after a trusted reading that's below the outlet by more than the noise, or at most the noise above
  that zero. So zeros from the start are never trusted there.
- A neighborhood went without just if its "All dry" time is above zero, or all its tanks were in dry
  spells when a trusted reading showed one empty. So it did if they were all seen empty at once.
- Each fall that demand is learned from lies between two consecutive readings that both show water,
  with no silence between them.

## What's only tested
Reading the files, the rest of deciding which readings to trust (including that real zeros are kept),
volumes, finding refills and leaks, handing each refill's place, time and size to the rounds, the
estimates of demand, grouping tanks into neighborhoods, adding up their hours, the other three
verdicts, and printing the report. So is how well the rounds fit: the search for them isn't
exhaustive, and may miss a better account. The tests compare the findings with the truth in a
simulated operation, and haven't used real field data.

A season of 60 tanks and 12 trucks takes about 2 seconds. A year of 200 tanks and 40 trucks, with
5 million readings, takes about 90 seconds and 400 MB.
