# Notes

## Open questions about the spec
None.

## Rules that must always hold
1. A truck is never credited with more liters than it loaded.
2. A truck is never in two places at once, however the logbook varies its name's case, spaces and
   hyphens. The one limit is Turkish dotted and dotless i, which can split a name in capitals:
   "Işık" and "IŞIK" are two trucks.
3. An empty tank's lack of outflow never counts as low demand.
4. A silent or dead sensor is reported as unknown, and never as a dry tank, within the limits that
   README.md gives.
5. A tank that a trusted reading shows empty is always reported as dry, and a neighborhood whose
   tanks were all seen empty at once as having gone without.
6. A neighborhood never merely "ran short" if, at some moment, one tank was dry and all the others
   were silent.
7. No water is credited twice, or to a load that wasn't out for it. A refill's shares add up to no
   more than the refill, and no load gets more than was poured between the readings on each side of
   its trip.
8. On exact records, honest loads that fill one tank are all explained, however many there are:
   - If they come in turn, with readings between their trips, that covers each load that raises the
     level by more than twice `--noise`.
   - If all are poured whole into one refill, with a known, steady draw, all are credited in full,
     however their trips overlap. A silence or a dry spell in the refill leaves the draw unknown.
9. A blank `returned` is never the reason that a logbook is refused, or that a sensor counts as
   silent.
10. With exact levels and a reading at the night's middle, one visit a night never makes a tight tank
    leak.
11. A day is never "too little" if any of the neighborhood's tanks went unwatched for part of it.
12. No liter counts on two days, before rounding, and a day that all the tanks spent dry shows 0 L
    drawn.

## Other rules
Below, the tolerance is twice `--noise`, and a zero is any level no higher than `--noise`.

Inputs
- The report covers the time from the earliest row in the readings or loads to the latest. An assumed return doesn't stretch it.
- If two consecutive times among all the readings, loadings and logged returns are more than 180 days of 24 hours apart, the input is refused. Rows with no usable level count. The message gives both times of the earliest such gap. Any other mistake in the files is reported first.
- A reading for an unlisted tank is refused. So is a date with no time, and a local time that a clock change skips or repeats.
- A logbook that has one truck on two trips at once is refused: it loads twice at one moment, even if a return is blank, or during a trip whose return was logged.
- If `returned` is blank, the truck is taken to be back `--trip` after it loaded, in elapsed time, or at its next loading if that's sooner. The load is then matched like any other.
- A tank measures at most 100 m each way. `depot_minutes` is given for every tank or for none.
- Neighborhoods whose names differ only in case, spaces and hyphens are one, and so are trucks. But a run of spaces and hyphens between two digits counts as one separator: "1-12" and "1 12" are one name, and "11-2" and "112" are two others. Tanks' names are exact.
- Any Unicode space, hyphen (U+2010, U+2011) or decimal digit counts as one there, but a dash such as "–" is no hyphen.
- The first spelling is shown, except that the list of tanks gives each tank's own.
- A load's liters are rounded down.
- The file of people is refused, with the line, for a neighborhood with no tank, its second count with the same `from` (two blanks included), a date that isn't like 2027-01-04, or people that aren't a whole number from 1 to 10,000,000. It may leave neighborhoods out, or have no rows. Its dates don't stretch the period.
- `--minimum` is judged by its value, so 7.50 is 7.5, and 7.55 is refused. Without `--people`, even 15 is refused.

Readings that are set aside
- A level that's blank, not a number, negative, or above the tank by more than the noise.
- Different levels for one tank at one time. An exact repeat counts once.
- A lone spike: a sudden fall to or from one reading whose neighbors agree. The later neighbor doesn't count if it's a zero that the next rule would set aside even without that reading. Sudden is three times the 90th percentile of the tank's falls.
- That holds even if the sensor may have died just after a refill. In hourly levels of 20, 16, 12, 8, 4, 80, 0, 0 cm with the outlet at 5, the 80 is a spike and the tank is dry. The owner accepts that limit.
- A run of zeros that begins with a sudden fall, or that skips the water below an outlet that's higher than the tolerance. It skips that water if the level before it is at least the outlet less the noise, and the step down is more than the noise. But it doesn't in a steady sinking: the last trusted level is lower than the outlet, and had just fallen at least as far from the trusted level before it, with no silence among the three readings. So with the outlet at 5 cm, the zero in 7, 4, 1 is believed, and those in 6, 4, 0 and 9, 5, 1 aren't.
- All but the first of six or more equal readings that span a day, unless the tank is empty.

Dry spells and demand
- A tank is empty at its outlet plus the noise, or below.
- A dry spell reaches halfway to the readings with water on each side, but not into a silence.
- A gap of up to `--max-gap` between two empty readings counts as dry.
- An hour of the day is measured once water was seen in it for 30 minutes. Otherwise it borrows the tank's average for the day or the night, whichever it's in.
- A leak is no part of demand.

Leaks
- A night says nothing unless at least half of it was seen with water. It leaks if it lost more than both the tolerance and `--leak-rate`, is tight if it lost at most half of the larger, and otherwise says nothing.
- If one half lost less than its share of the night's loss, by time, by more than the noise, the whole night is judged at that half's rate. If it would then leak, but that half lost less than the tolerance, it says nothing. The halves meet at the reading nearest the middle of the time that was seen. Even a short half can make a night tight, and so end a leak, which the owner accepts.
- A night that would leak says nothing if its level changed just once, between two readings on one side of the night's middle. A reading at the middle is on both sides. So a real leak is missed on a night that's read only at 00:00 and 02:00, or at 02:00 and 04:00, which the owner accepts.
- A leak takes two such nights with no tight night between them. Nights that say nothing are skipped.
- A leak is taken to run, by day too, halfway to the nearest tight nights, or else to the ends of the report.
- One of a leak's nights begins a new row if its rate, and that of the leak's next night if any, differ from that of the row's first night by more than two nights' noise could explain. A night's noise is the tolerance, once for each unbroken stretch of it, spread over the time that was seen. That holds even if it was judged by one half. The new row runs from its First seen, and may have just one night.
- A row's rate is the lower median of its nights, and is used in every estimate for its time.

Refills and rounds
- A refill is a rise of more than the tolerance, plus the usual draw and any leak meanwhile. A delivery that the taps hide entirely isn't found.
- Smaller steps up count if they follow each other and add up to more than the tolerance, or lie between larger ones. Otherwise one at a refill's start or end is no part of it. A refill goes on past a pause of up to ten minutes, but not past a fall of more than the tolerance.
- A rise across a silence counts for the rise alone, and is credited only if just one load was out.
- A load's part of a refill runs from the refill's last reading at or before the loading to its first at or after the return, or else to the refill's own ends. The load gets no more than the rise in its part, plus what was drawn meanwhile. What had been poured by each reading is rounded to a liter, so that parts in a row add up to the refill.
- Loads whose parts overlap can't have the same water. Together they get no more than was poured in the time that their parts cover, leaving out any dips from noise.
- "The shortfall may belong to" names a load with a stop at a refill that this one could have made, if their parts overlap for more than a moment.
- Margins, and the columns Rise, Drawn meanwhile and Also out, are those of the whole refill.
- Several loads may share a refill. A share is at least half of the load's part, or at least half of the liters loaded, or more than the load's and the refill's margins together.
- A refill's margin is the noise of its two readings, half of what was drawn meanwhile, and what the taps could have masked just before and after.
- A load is unexplained if it has no stop, or if more is left than its margin, which is 3% of it plus its refills' margins.
- A load with an assumed return has "about" before its To. If it's unexplained, its note begins with "no return time was logged". "No readings then" is about the whole assumed trip, even past the period's end, and makes no sensor silent.
- If an unexplained load is credited with refills whose first readings show an empty tank, its note ends with "a queue may have drawn it at" and those tanks, in the order of the stops. That changes no figure.
- On one trip, two tanks are at least `--drive` apart, and at least the difference between their `depot_minutes`. Between trips, a truck needs just the drives to the depot and back, even if they add up to less than `--drive`.
- The same records always give the same report.

Days, with `--people`
- The days are the period's local dates, without the last if the period ends just as it begins, and without a date that the clocks skip. Each runs from its first moment to the next day's, even outside the period.
- What people drew is counted between consecutive trusted readings with no silence between them. It's nothing in a dry spell, and otherwise the usual demand during a refill. Otherwise it's the fall, spread evenly over the time outside dry spells, less any leak in that time. A level below the outlet counts as the outlet, and a small rise is a negative fall.
- Each tank's day is rounded to the nearest liter, with a half going up, and is never below 0. Then the tanks are added up. So 25 L that midnight cuts in half shows as 13 L on each day, which the owner accepts.
- The sum is "roughly" if a refill's hours that day were borrowed. It's partly unknown if their demand is unknown, or if any tank spent part of the day in a silence, before its first trusted reading or after its last.
- Each is rounded down to a tenth, and Short by up to a liter. Each takes the wording of its row's Drawn, so it can be "0.0 L + unknown". Short by does on a "too little" day, and is "0 L" on an "enough" day and "unknown" on an "unknown" one.
- A "too little" day has the note "a queue may have drawn more" if one of the neighborhood's refills began that day from an empty reading, and is credited to an unexplained load. A reading at midnight is in the day that begins then.
- An "unknown" day ends a run of "too little" days, as an "enough" day does.
- Both sections put the most "too little" days first, then the most known liters short, and then go as NEIGHBORHOODS does.
