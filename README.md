# When the Tanks Ran Dry

An aid agency trucks water to shared tanks, and wants to know which neighborhoods went without.
`drytanks` works that out from the levels in the tanks and the trucks' logbook. It finds refills,
adds the water that was drawn while they went on, and assembles them into rounds that the trucks
could have driven. Its report lists dry spells, unmet demand, silent sensors, probable overnight
leaks and loads that the readings can't explain.

Read [Limits](#limits) before you act on a report. [NOTES.md](NOTES.md) has the finer rules, and
[AGENTS.md](AGENTS.md) shows a programmer around.

## Running it
Build the program in this folder, and give it the three files of the example:

    stet build
    tmp/main example/tanks.csv example/readings.csv example/loads.csv

That prints [example/report.txt](example/report.txt), whose first section is:

    NEIGHBORHOODS
    Name       Verdict       Tanks  All dry  Any dry  Any unknown    Unmet
    Hillside   went without      2   10.4 h   14.0 h        0.0 h  8,540 L
    School     unknown           1    0.0 h    0.0 h       13.5 h  unknown
    Market     had water         2    0.0 h    0.0 h        0.0 h      0 L
    Riverbank  had water         1    0.0 h    0.0 h        0.0 h      0 L

Add `--people example/people.csv` to see the liters per person too, day by day.

The program exits with 0 after a report, 2 if an input is refused, 3 if the report couldn't be
written, and 141 if a pipe is closed early. A season of 60 tanks and 12 trucks takes a few seconds.

### The files
Each is a CSV file with a header. Rows may be in any order, and other columns are ignored.

| File | Columns |
|-|-|
| Tanks | `tank`, `neighborhood`, `shape`, its sizes, `outlet_cm`, and optionally `depot_minutes` |
| Readings | `tank`, `time`, `level_cm` (the depth of the water) |
| Loads | `truck`, `loaded`, `returned` (which may be blank), `liters` |
| People | `neighborhood`, `people` (1 to 10,000,000), and optionally `from` |

| Shape | Inside sizes |
|-|-|
| `upright` cylinder | `diameter_cm`, `height_cm` |
| `lying` cylinder | `diameter_cm`, `length_cm` |
| `box` | `length_cm`, `width_cm`, `height_cm` |
| `tapered` | `diameter_cm` (at the bottom), `top_diameter_cm`, `height_cm` |

- `outlet_cm` is the level at which the taps stop running, and `depot_minutes` is the shortest drive
  from where the trucks load.
- A time looks like `2027-01-04 06:30` or `2027-01-04T06:30:00+03:00`. If the readings and loads
  together skip more than 180 days, they're refused, since a date is probably wrong.
- If `returned` is blank, the truck is taken to be back after `--trip`, or at its next loading if
  that's sooner.
- A count of people holds from its `from`, a local date such as `2027-01-06`, until the
  neighborhood's next dated count. With no date, it holds from the start.
- Case, spaces and hyphens make no difference to the name of a truck or a neighborhood, except that
  "1-12", "11-2" and "112" are three names.

### The options
| Option | Default | Meaning |
|-|-|-|
| `--people` | | The file of people |
| `--minimum` | 15 | A person's daily liters, from 0.1 to 1,000 with at most one decimal. Needs `--people` |
| `--zone` | UTC | The local time zone, such as `Africa/Nairobi`. Needed if times have an offset |
| `--max-gap` | `2h` | The longest that a working sensor goes without a usable level |
| `--noise` | 10 | How many millimeters a reading may be off |
| `--trust-zeros` | | Take every run of zeros for an empty tank, and not for a dead sensor |
| `--night-starts`, `--night-ends` | 0, 4 | The hours in which to look for leaks |
| `--leak-rate` | 20 | A leak loses more liters than this in an hour |
| `--pump-rate` | 1000 | The most liters that a truck unloads in a minute |
| `--drive` | `5m` | The shortest drive between two tanks on one trip, or from the depot if that isn't given |
| `--trip` | `3h` | How long a truck is out if its return isn't logged, from `1s` to `24h` |

## Reading the report
### Tanks
- A **spike** is one reading that's far above or below two neighbors that agree with each other.
- A **zero** is a level no higher than `--noise`. Dead sensors send zeros, so they're doubted after
  a sudden fall. Unless the outlet is low, they're also doubted at the start of the readings, or if
  the level skips the water below the outlet. A **low** outlet is at most twice `--noise`.
- A reading is **trusted** unless it's set aside as a spike, a doubted zero or another fault. Only
  trusted readings are used, and a **silence** is more than `--max-gap` without one.
- A tank is empty at its outlet plus `--noise`, or below. A **dry spell** reaches halfway to the
  readings with water on each side, but not into a silence.
- **Unmet** demand is what a tank's users drew at the same hours when it had water. It says
  **roughly** if some hours had to be borrowed from others, and **unknown** where nothing is known.
- A **leak** is a steady loss on at least two nights. It has a row for each of its rates.

### Neighborhoods
Each gets the first of these verdicts that fits, and they're listed in this order:
- It **went without** if all its tanks were dry at once. One moment is enough if a trusted reading
  showed a tank empty just then, so a neighborhood can go without for 0.0 h. Without such a reading,
  spells that only touch don't count.
- It **may have gone without** if, at some moment, some tanks were dry and all the others were silent.
- It **ran short** if any tank was dry.
- It's **unknown** if a sensor was silent, and **had water** if none was.

### Trucks
- A **refill** is a rise of more than twice `--noise`. What was **poured** is that rise, plus an
  estimate of what was drawn or leaked meanwhile.
- A load is **credited** with liters at each of its **stops**, and several loads may share a refill.
  A load's **part** of a refill runs between the readings on each side of its trip.
- A refill's **margin** is how far its liters may be off. A load's is 3% plus its refills' margins.
- A load is **unexplained** if it has no stop, or more than its margin is missing. Its note says
  what else could account for it, such as another trip, missing readings or a queue at an empty tank.
- A refill has **no truck** if none of it is credited, or more than its margin is left over.

### Days
With `--people`, DAYS SHORT OF WATER sums up each neighborhood, and DAY BY DAY lists its days:

    DAY BY DAY
    Name       Day         Verdict     People              Drawn              Each  Short by  All dry  Any dry  Note
    Hillside   2027-01-04  enough         600           12,037 L            20.0 L       0 L    0.0 h    0.0 h
    Hillside   2027-01-05  enough         600           10,798 L            17.9 L       0 L    1.8 h    3.6 h
    Hillside   2027-01-06  too little     600            5,327 L             8.8 L   3,673 L    8.7 h   10.4 h

**Drawn** is how far the neighborhood's tanks fell on that local date, less any leak. During a refill
it's the usual demand. It's partly unknown if that demand is, or if a tank was **unwatched** for part
of the day: in a silence, before its first trusted reading or after its last.

A day had **enough** if the known liters reach the minimum times the people. Failing that, it's
**unknown** if Drawn is partly unknown or no count holds, and otherwise it had **too little**.
"In a row" is the longest run of days with too little.

## Limits
### Loads
**An unexplained load is a reason to ask, and not proof of theft.** The rounds are just one account
that fits the records, though the totals loaded and poured don't depend on it.
- Levels don't say which truck came. If trucks with like loads are out together, or have no reading
  between their trips, a shortfall can land on the wrong one, and the logbook's order can decide
  which. In simulated thefts, one truck's robbed loads were all found. With two trucks, a third to
  three quarters of the listed loads were the robbed ones, and with six or more, a third at best.
- The search for rounds can miss a better account, so it lists some honest drivers.
- A piece of a divided load can go uncredited in a long refill if it's under half of the load, and
  its honest driver may then be listed.
- A long refill has a wide margin, so a load in one can fall well short and not be listed.
- If a return is blank, a trip that was longer than assumed may leave its load unexplained, and a
  shorter one may be credited with another truck's water.
- People who have queued at an empty tank draw faster than usual while it fills, so the liters poured
  and Drawn are too low.
- Where the taps draw about as fast as trucks pour, sparse readings hide deliveries, and honest loads
  are listed. In one simulation, hourly readings found about 60% of the water, and readings every
  five minutes 94% or more.
- A load that raises the level by no more than twice `--noise` isn't seen, unless it lies between
  larger steps or the level rises at each reading. So a slow fill that's read as 100, 100, 101, 101 cm
  and so on isn't found.
- Frequent noisy readings can leave a few hundred liters of an honest refill with no truck.

### Sensors
- A dead sensor may be called dry if it dies once the level has sunk below the outlet, or if it sends
  an empty level that's higher than `--noise`. One reading of a refill just before the zeros doesn't
  always prevent that, since it can be taken for a spike.
- With a low outlet, 0 is the ordinary empty level, so a sensor that's dead from the start is called
  dry. So may one that dies in a silence, in a tank that's nearly empty or was so a reading earlier,
  before the tank's usual fall is known, or when three times its busy rate would have emptied it. With
  readings hours apart, that can be a half-full tank.
- A tank that really stands at 0 from the start, or suddenly falls to 0, may be called unknown.
- A real emptying that lasts one reading may be taken for a spike, and so may a delivery that's drained
  between two readings.
- A level just under 0 is set aside, and so are two nearly equal levels at one time. Either can hide
  a dry spell.
- A bad last reading, two bad ones in a row, and a sensor that jitters, or sticks for under a day, are
  believed. A sensor that's worse than `--noise` gets no warning.

### Leaks
- "None found" may mean that no night could be judged. A night that's read only at 00:00 and 02:00,
  or at 02:00 and 04:00, can't show a leak.
- Visits to the taps in both halves of a night can pass for a leak. So can one that goes on from one
  half into the other, or any visit if there's no reading at the middle of the night.
- A leak's change shows only from the next night, and one that's over after a night may not show.
- With sparse, noisy readings, a short half of a night can seem to lose nothing, which ends a leak early.

### Days
- Water from other sources, such as wells, rain or vendors, isn't seen.
- Daily readings can give sure but wrong days, since water that comes and goes between them isn't seen.
- The first and last days are usually incomplete, so they're "enough" or "unknown".
- Each tank's day is rounded by itself and is never below 0, so the days may not add up exactly.

### Files and speed
- If `outlet_cm` is too low, an empty tank looks like one that nobody uses.
- A wrong date within 180 days of the others stretches the report.
- Turkish dotted and dotless i in capitals can split a name, so "Işık" and "IŞIK" are two trucks.
- Ditto marks (`"`) in an ignored column are read as quotes, and swallow rows with no warning.
- A year of 200 tanks and 40 trucks, with 5 million readings, takes about 2 minutes and 470 MB. One
  refill of 2,000 overlapping loads, a tenth of them robbed, takes half a minute.

## What's proved
The compiler proves these rules for every input. They're about the findings, and not their wording.
It's also proved that the command, when it exits with 0, has printed the whole report on the files
that it was given, with every option passed on.

**Trucks**
- A truck is never credited with more liters than it loaded, nor a refill with more than the estimate
  of what was poured. No load gets more of a refill than the estimate for its part.
- A truck is never at two tanks at once, on one trip or across trips. Each stop lies within its trip
  and within a refill of that very tank, with time to pump and to drive.
- A refill gains more than twice `--noise`, with no fall of that size in it, and every step up of that
  size between trusted readings is in one. A tank's refills don't overlap, and each is offered to the
  trucks just once.
- A load is unexplained, and a refill has no truck, exactly as described above.
- A blank return is filled in as described above, and no logged time is changed. Two trips are refused
  as a clash only if a truck loads twice at one moment, or during a trip whose return was logged.

**Tanks**
- No report is printed if the records skip more than 180 days, and a gap that's refused is the
  earliest real one. Otherwise the report runs from the earliest row to the latest. An assumed return
  counts in neither, so it never makes a sensor silent.
- A tank's silences are just its gaps of more than `--max-gap`, or the whole period if it has no
  trusted reading. No dry spell overlaps a silence, or reaches outside the trusted readings.
- A trusted reading is in a dry spell just if it shows an empty tank, and every spell holds one.
- No trusted reading is made up, and an empty one is never set aside as a stuck sensor's.
- Unless the outlet is low or `--trust-zeros` is given, zeros from the start are never trusted. A later
  zero is trusted only if the level sank steadily to it, or was already within `--noise` of it, or was
  more than `--noise` below the outlet.
- Time in which a tank was seen empty never counts as low demand. Demand is learned only between two
  consecutive trusted readings that both show water, with no silence or refill between them.
- An hour's demand is measured just if there are 30 minutes of such time in it, and is unknown just if
  all the daytime hours, or all the night's, have less. If no hour is known, a spell of any length
  above 0 has an unknown unmet demand.

**Neighborhoods and days**
- Each neighborhood is summed up once, from all its tanks, and gets exactly the verdict described
  above. Its hours are those of its tanks' dry spells and silences. Its unmet demand is the sum of
  theirs, and is at least partly unknown if any was silent.
- No second is in two days, and without `--people` no day is worked out.
- Each neighborhood's day gets exactly the verdict described above, by the latest count that has
  begun. Drawn is the sum of its tanks' days, none of which is below 0. On a "too little" day, Short by
  is the fewest whole liters that would have been enough.
- A day is never "too little" if a tank was unwatched for part of it. A day that every tank spent dry
  has 0 L drawn, and is "too little" if a count holds.

That a tank's trusted readings, dry spells and silences are in order of time is checked on every run,
and the proofs rely on that check.

## What's only tested
- Reading the files and the command line is only tested, including which spellings are one name. So
  are the report's tables, notes, totals and order.
- So is the rest of choosing which readings to trust, and all that's said of leaks.
- So are all estimates in liters: a tank's volume, each hour's demand, a spell's unmet demand and when
  it says "roughly", the water drawn during a refill, and what a tank gave on a day.
- So are finding a refill that's made of small steps, just where a refill, a dry spell, a local hour or
  a local day begins and ends, and that no liter counts on two days.
- So is how well the rounds fit: that an honest load gets its stops, and that loads whose parts overlap
  aren't credited with the same stretch of a refill.
- So is that `--people` changes no other section, and that `--trip` changes nothing if every return is
  logged.

The tests run the command on worked examples, and on random days whose reports are compared with a
plain model. Others compare the findings with the truth in a simulated operation with noise, a leak and
theft. None has used real field data. To run the proofs and the tests:

    stet prove --thorough
    stet test --thorough --scripts
