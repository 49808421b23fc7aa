# When the Tanks Ran Dry

`drytanks` rebuilds water deliveries and shortages from the levels in shared tanks. It finds
refills, adds the water that was drawn while they went on, and assembles them into rounds that the
trucks could have driven. Its report says which neighborhoods went without, and lists dry spells,
unmet demand, silent sensors, probable overnight leaks and loads that the readings can't explain.

    stet build
    tmp/main example/tanks.csv example/readings.csv example/loads.csv

That prints [example/report.txt](example/report.txt), which has:

    NEIGHBORHOODS
    Name       Verdict       Tanks  All dry  Any dry  Any unknown    Unmet
    Hillside   went without      2   10.4 h   14.0 h        0.0 h  8,540 L
    School     unknown           1    0.0 h    0.0 h       13.5 h  unknown
    Market     had water         2    0.0 h    0.0 h        0.0 h      0 L
    Riverbank  had water         1    0.0 h    0.0 h        0.0 h      0 L

It exits with 0 after a report, 2 if an input is refused, and 3 if the report couldn't be written.
A pipe that's closed early ends it quietly with 141.

## The files
Each is a CSV file with a header. Rows may be in any order, and other columns are ignored.

| File | Columns |
|-|-|
| Tanks | `tank`, `neighborhood`, `shape`, its sizes, `outlet_cm`, and optionally `depot_minutes` |
| Readings | `tank`, `time`, `level_cm` (the depth of the water) |
| Loads | `truck`, `loaded`, `returned` (which may be blank), `liters` |
| People, for `--people` | `neighborhood`, `people` (1 to 10,000,000), and optionally `from` |

| Shape | Inside sizes |
|-|-|
| `upright` cylinder | `diameter_cm`, `height_cm` |
| `lying` cylinder | `diameter_cm`, `length_cm` |
| `box` | `length_cm`, `width_cm`, `height_cm` |
| `tapered` | `diameter_cm` (at the bottom), `top_diameter_cm`, `height_cm` |

`outlet_cm` is the level at which the taps stop running. If it's too low, an empty tank looks like
one that nobody uses. `depot_minutes` is the shortest drive from where the trucks load. A time looks
like `2027-01-04 06:30` or `2027-01-04T06:30:00+03:00`.

`from` is a local date, such as `2027-01-06`. A count holds from that date, or from the start if it's
blank, until the neighborhood's next dated count.

If `returned` is blank, the truck is taken to be back 3 hours after it loaded, or after `--trip`. That's
elapsed time, even across a change of the clocks. If the same truck loads again sooner, it's taken to
be back then. The load is matched to refills like any other. An assumed return isn't a record, so it
doesn't stretch the report's period or count in the rule on gaps below.

One stray date would stretch the whole report. So the input is refused if the readings and loads
together skip more than 180 days, and the message gives the times on each side of the first such gap.

| Option | Default | Meaning |
|-|-|-|
| `--people` | | The file of people, which adds the liters per person, day by day |
| `--minimum` | 15 | A person's daily liters, from 0.1 to 1,000 with at most one decimal. Needs `--people` |
| `--zone` | UTC | The local time zone, such as `Africa/Nairobi`. Needed if times have an offset |
| `--max-gap` | `2h` | A sensor that gives no usable level for longer is silent |
| `--noise` | 10 | How many millimeters a reading may be off |
| `--trust-zeros` | | Take every run of zeros for an empty tank, and not for a dead sensor |
| `--night-starts`, `--night-ends` | 0, 4 | The hours in which to look for leaks |
| `--leak-rate` | 20 | A leak loses more liters than this in an hour |
| `--pump-rate` | 1000 | The most liters that a truck unloads in a minute |
| `--drive` | `5m` | The shortest drive between two tanks on one trip, or from the depot if that isn't given |
| `--trip` | `3h` | How long a truck is out if its return isn't logged, from `1s` to `24h` |

## Reading the report
A neighborhood gets the first of these verdicts that fits, and they're listed in this order:
- It **went without** if all its tanks were dry at once. One moment is enough, if a trusted reading
  showed a tank empty just then and all the others were in dry spells, ends included. So a
  neighborhood can go without for 0.0 h. Spells that only touch at an estimated end, with no such
  reading, don't count as at once.
- It **may have gone without** if, at some moment, at least one tank was in a dry spell, at least one
  was silent, and each was one or the other. Spells and silences include their ends, but a tank is
  never silent at the moment of its own trusted reading.
- It **ran short** if any tank was dry.
- It's **unknown** if a sensor was silent, and **had water** if none was.

A dead sensor sends about 0, so any level no higher than `--noise` counts as a zero, and a doubtful
run of zeros is set aside as if the sensor were silent. A run is doubtful after a sudden fall. If the
outlet is higher than twice `--noise`, it's also doubtful when it skips the water below the outlet, or
has no trusted reading before it. A level that's seen to sink gradually to 0 is believed. So is a steady
sinking, such as 7, 4, 1 cm with the outlet at 5: the level is read below the outlet, and the step to
zero is no larger than the fall just before it, with no silence among the three readings. The readings
can't always settle it, so there are limits:
- A tank that really stands at 0 from the start may be called unknown.
- With a low outlet, no higher than twice `--noise`, 0 is the ordinary empty level, and a sensor that's
  dead from the start is called dry. So may one that dies in a silence, in a tank that's nearly empty
  or was so one reading earlier, before the tank's usual rate of fall is known, or when three times its
  busy rate would have emptied the tank since the last reading. With readings hours apart, that can be
  a half-full tank.
- With any outlet, a sensor may be called dry if it dies once the level has sunk below the outlet, or
  if it sends an empty level that's higher than `--noise`. Just after a fall that looks like a steady
  sinking, a reading that's below the outlet by less than the noise is enough. If one reading of a
  refill comes between that level and the zeros, it may be taken for a spike.

Unmet demand is what a tank's users drew at the same hours when it had water. It says **roughly**
if some hours had to be borrowed from others, and **unknown** where nothing is known.

Several loads may fill a tank in one refill. A load's **part** of it runs between the readings on each
side of its trip, and the load is credited with no more than was poured then: the rise, plus what was
drawn meanwhile. Margins, and the columns Rise, Drawn meanwhile and Also out, are the whole refill's.
A share is large enough to be credited if it's at least half of the load or half of its part, or more
than the load's and the refill's margins together.

A leak takes two nights. If one half of a night lost clearly less than its share, somebody is taken to
have fetched water in the other, and the night is judged at the slower half's rate. A leak whose rate
changes by more than the noise can explain has a row in PROBABLE LEAKS for each rate.

The rounds are one account that fits the records. **An unexplained load is a reason to ask, and not
proof of theft.** Levels don't say which truck came, so when trucks with like loads are out together, or
have no reading between their trips, a shortfall can land on the wrong one or be spread among them, and
the load's note names the trips whose parts overlap its own. In simulations with 3,000 L stolen from
some loads, one truck's robbed loads were all found. With two trucks, between a third and three quarters
of the flagged loads were the robbed ones, and with six or more, a third at best. The totals loaded and
poured don't depend on the match.

A load with no return time has **about** before its To in TRUCK ROUNDS, as in "about 10:30". If it's
unexplained, its note begins with "no return time was logged". A trip that really took longer than was
assumed may leave its load unexplained, and a shorter one may be credited with another truck's water.

Other limits:
- A queue makes the liters poured too low, since people who have waited at an empty tank draw faster
  than usual while it fills. So an unexplained load's note names the tanks that were empty when its
  refills began. A delivery that's drained between two readings may be taken for a spike.
- A long refill has a wide margin, since that includes half of all that was drawn during it. A load in
  one can fall well short and not be listed.
- Less than half of a divided load may go uncredited in a long refill.
- Where the taps draw about as fast as trucks pour, sparse readings hide deliveries, so the liters
  poured are too low and honest loads are listed. In a simulation of one busy tank, hourly readings
  found about 60% of the water, and readings every five minutes 94% or more.
- A load that raises the level by no more than twice `--noise` isn't seen, unless it lies between
  larger steps or adds up with other small ones.
- A leak's change shows only from the next night, and one that's over after a night may not show.
- Visits in both halves of a night can pass for a leak. So can one visit that goes on from one half into
  the other, or any visit if there's no reading at the middle of the night.
- With sparse, noisy readings, a short half of a night can seem to lose nothing, which ends a leak early.
- Frequent noisy readings can leave a few hundred liters of an honest refill with no truck.
- A wrong date within 180 days of the others still stretches the period.

## Liters per person

    tmp/main example/tanks.csv example/readings.csv example/loads.csv --people example/people.csv

That adds a section after NEIGHBORHOODS, and one at the end, which begins as shown:

    DAYS SHORT OF WATER (under 15.0 L a person)
    Name       Too little  In a row  Unknown  Enough         Short by
    Hillside            1         1        0       2          3,673 L
    Market              1         1        0       2            636 L
    School              1         1        2       0  242 L + unknown
    Riverbank           0         0        0       3              0 L

    DAY BY DAY
    Name       Day         Verdict     People              Drawn              Each  Short by  All dry  Any dry  Note
    Hillside   2027-01-04  enough         600           12,037 L            20.0 L       0 L    0.0 h    0.0 h
    Hillside   2027-01-05  enough         600           10,798 L            17.9 L       0 L    1.8 h    3.6 h
    Hillside   2027-01-06  too little     600            5,327 L             8.8 L   3,673 L    8.7 h   10.4 h

Drawn is how far the neighborhood's tanks fell on that local date, less any probable leak. During a
refill it's the usual demand, and says **roughly** if those hours had to be borrowed. It's partly
**unknown** if that demand is, or if any tank was unwatched for part of the day: in a silence, before
its first trusted reading or after its last.

A day had **enough** if the known liters reach the minimum times the people. Failing that, it's
**unknown** if Drawn is partly unknown or no count holds, and otherwise it had **too little**. In a
row is the longest run of such days. The neighborhoods with the most of them come first.

Its limits:
- Water from other sources, such as wells, rain or vendors, isn't seen.
- A queue makes Drawn too low, since people who have waited draw faster than usual during a refill.
  A "too little" day says "a queue may have drawn more" if a refill began that day from an empty
  reading, and is credited to an unexplained load.
- The first and last days are usually incomplete, so they're "enough" or "unknown".
- Each tank's day is rounded by itself and is never below 0, so the days may not add up exactly.

## What's proved
The rules below are proved. Reading the files and wording the report are only tested. It's also proved
that the command, when it exits with 0, has printed the whole report on the files that it was given,
with every option passed on.

A **trusted** reading is one that wasn't set aside as a spike, a doubtful zero or another fault.
Refills, dry spells and silences come from those alone. Choosing them is mostly only tested, so a real
empty reading may be set aside, and a faulty one may be trusted.

Trucks
- A truck is never credited with more liters than it loaded, nor a refill with more than the
  estimate of what was poured.
- No load is credited with more of a refill than the estimate of what was poured between the trusted
  readings on each side of its trip.
- A truck is never at two tanks at once, on one trip or across trips. Each stop lies within its trip
  and within a refill of that very tank, with time to pump and to drive.
- A refill is a gain of more than twice `--noise` between two trusted readings, with no fall of that
  size between them. A tank's refills don't overlap, and each is offered to the trucks just once.
  Every step up of that size between consecutive readings is in a refill.
- A load is unexplained exactly when it has no stop, or more of it is missing than 3% plus its
  refills' margins. A refill's margin is an estimate of how far its liters may be off.
- A refill lacks a truck exactly when none of it is credited, or more than its margin is left over.
- A load with no return time is back after `--trip`, or at its truck's next loading if that's sooner.
  No logged time is changed, whatever `--trip` is.
- Apart from a bad row or a gap of over 180 days, a logbook is refused only if a truck loads twice at
  one moment, or during a trip whose return was logged. An assumed return never causes such a clash.

These rules limit what a truck is credited with. That an honest load gets its stops is only tested,
and so is that loads whose parts overlap aren't credited with the same stretch of a refill.

Dry and silent tanks
- No report is printed if the readings and loads skip more than 180 days. A gap that's refused is a
  real one, and the earliest.
- An assumed return counts neither in those gaps nor in the period, so it never makes a sensor silent.
- The report's period runs from the earliest row to the latest. A tank's silences are just the gaps
  of more than `--max-gap` between its trusted readings, before the first or after the last, or the
  whole period if it has none.
- No dry spell overlaps a silence, or reaches outside the trusted readings.
- A trusted reading is in a dry spell if it shows an empty tank, and only then. Every spell holds
  such a reading.
- Each trusted reading is a level that was sent for that tank and time, cut down to the tank's top.
  An empty reading is never set aside as stuck.
- Zeros from the start are never trusted. A later zero is trusted only in a steady sinking, or if the
  trusted level before it was within the noise of it, or below the outlet by more than the noise.
  This holds only without `--trust-zeros`, and for an outlet that's higher than twice `--noise`.

Demand
- Time in which a tank was seen empty never counts as low demand. Demand is learned only between two
  consecutive trusted readings that both show water, with no silence or refill between them.
- An hour of the day is measured exactly when there are at least 30 minutes of such time in it, over
  all days. A daytime hour's demand is unknown exactly when all the daytime hours together have less
  than that, and likewise at night.
- If no hour's demand is known, a spell's unmet demand is unknown, unless the spell has no length.
  That it says "unknown" or "roughly" in other cases is only tested.

Neighborhoods
- Each neighborhood is summed up once, from all its tanks. Its "All dry", "Any dry" and "Any unknown"
  times are exactly those of its tanks' dry spells and silences.
- It went without exactly when its "All dry" time is above zero, or all its tanks were in dry spells
  when a trusted reading showed one empty. So it did if trusted readings showed them all empty at
  once.
- Failing that, it may have gone without exactly when, at some moment, some of its tanks were dry and
  all the others were silent. So it never merely ran short then.
- It had water exactly when no tank had a dry spell or a silence, and is unknown exactly when there
  was a silence and no spell. Otherwise it ran short.
- Its unmet demand is the sum of its tanks', and is at least partly unknown if any was silent.

Days
- No second is in two days. Without `--people`, no day is worked out.
- Each neighborhood is judged once for each day, from all its tanks and by its latest count that has
  begun. Drawn is the sum of its tanks' days, and none of those is below 0.
- A day is "enough" exactly when a count holds and the known liters reach the minimum times the
  people. Failing that, it's "too little" exactly when a count holds and no part of Drawn is unknown,
  and then Short by is the fewest whole liters that would have been enough.
- A day is never "too little" if any of its tanks spent part of it in a silence, before its first
  trusted reading or after its last.
- A day that each of the tanks spent in a dry spell has 0 L drawn, and is "too little" if a count holds.

## What's only tested
- Reading the files and the command line, including which spellings are one truck or neighborhood.
  Case, spaces and hyphens make no difference, except that "1-12", "11-2" and "112" are three names.
- The rest of deciding which readings to trust, including that good ones and real zeros are kept.
- Leaks, including their changes, and that one visit a night never makes a tight tank leak.
- Volumes, finding a refill that's made of small steps, just where a refill or a dry spell
  begins and ends, and which hour of the day a time is in.
- All estimates in liters: each hour's demand, adding it up over a spell, and the water drawn during
  a refill or a part of one.
- The liters that a tank gave on a day, including that none counts on two days. Where a local day
  begins, and that the days cover the whole period. Also Each, a day's dry hours and its note, the
  totals in DAYS SHORT OF WATER and the order of the rows.
- That `--people` changes no other section, and that `--trip` changes nothing in the report on a
  logbook with all its return times.
- How well the rounds fit. The search for them isn't exhaustive, and may miss a better account.
- The report's tables and notes, such as where a queue may have drawn a load, and each tank's own
  total hours.

Tests run the command on random days, read its report back and compare it with a plain model. In
those days each tank is drawn at a steady rate, so the unmet demand has to be exact or unknown. Some
lack return times. With `--people`, the records run for several days. On other random days, trucks fill
one tank, in turn or with trips that overlap in any way, and each honest load has to be credited in
full. Other tests compare the findings with the truth, for leaks that change or meet a visit, and in a
simulated operation with noise, a leak and theft. None has used real field data.

That a tank's trusted readings, dry spells and silences are in order of time is checked on every run,
and the proofs rely on that check.

A season of 60 tanks and 12 trucks takes about 2 seconds. A year of 200 tanks and 40 trucks, with
5 million readings, takes about 2 minutes and 470 MB. One refill that's shared by 6,000 honest loads takes
about 2 seconds, but one of 2,000 overlapping loads, a tenth of them robbed, takes half a minute.
