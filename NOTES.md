# Notes

## Open questions about the spec
None.

## Rules that must always hold
1. A truck is never credited with more liters than it loaded.
2. A truck is never in two places at once, however the logbook varies its name's case, spaces and
   hyphens. The one limit is Turkish dotted and dotless i, which can split a name in capitals:
   "Işık" and "IŞIK" are two trucks.
3. An empty tank's lack of outflow never counts as low demand.
4. A silent or dead sensor is reported as unknown, and never as a dry tank, within the limits that
   README.md gives.
5. A tank that a trusted reading shows empty is always reported as dry, and a neighborhood whose
   tanks were all seen empty at once as having gone without.
6. A neighborhood never merely "ran short" if, at some moment, one tank was dry and all the others
   were silent.
7. No water is credited twice, or to a load that wasn't out for it. A refill's shares add up to no
   more than the refill, and no load gets more than was poured between the readings on each side of
   its trip.
8. On exact records, honest loads that fill one tank are all explained, however many there are:
   - If they come in turn, with readings between their trips, that covers each load that raises the
     level by more than twice `--noise`.
   - If all are poured whole into one refill, with a known, steady draw, all are credited in full,
     however their trips overlap. A silence or a dry spell in the refill leaves the draw unknown.
9. A blank `returned` is never the reason that a logbook is refused, or that a sensor counts as
   silent.
10. With exact levels and a reading at the night's middle, one visit a night never makes a tight tank
    leak.
11. A day is never "too little" if any of the neighborhood's tanks went unwatched for part of it.
12. No liter counts on two days, before rounding, and a day that all the tanks spent dry shows 0 L
    drawn.

## Other rules
These are the ones that README.md leaves out, and they use its terms. The tolerance is twice `--noise`.

### Inputs
- A reading for an unlisted tank is refused, and tanks' names are exact. A date with no time is
  refused, and so is a local time that a clock change skips or repeats.
- The 180 days between rows are of 24 hours each, and rows with no usable level count. The refusal
  gives the times on each side of the gap, but any other mistake in the files is reported first.
- A truck that loads twice at one moment is refused even if a return is blank.
- `--trip` is elapsed time, even across a change of the clocks. A load with an assumed return is matched
  like any other.
- A tank measures at most 100 m each way. `depot_minutes` is given for every tank or for none.
- A load's liters are rounded down.
- In a name, a run of spaces and hyphens between two digits is one separator, so "1-12" is "1 12". Any
  Unicode space, hyphen (U+2010, U+2011) or decimal digit counts, but a dash such as "–" is no hyphen.
  The first spelling is shown, except that the list of tanks gives each tank's own.
- The file of people is refused, with the line, for a neighborhood with no tank, its second count with
  the same `from` (two blanks included), a bad date, or people that aren't a whole number in range. It
  may leave neighborhoods out, or have no rows. Its dates don't stretch the period.
- `--minimum` is judged by its value, so 7.50 is 7.5. Without `--people`, even 15 is refused.

### Readings that are set aside
- A level that's blank, not a number, negative, or above the tank by more than the noise.
- Different levels for one tank at one time. An exact repeat counts once.
- A spike, which takes a sudden fall to it or from it. Sudden is three times the tank's busy rate, which
  is the 90th percentile of its falls. The later neighbor doesn't count if it's a zero that would be set
  aside even without that reading. So in hourly levels of 20, 16, 12, 8, 4, 80, 0, 0 cm with the outlet
  at 5, the 80 is a spike and the tank is dry, which the owner accepts.
- A whole run of zeros, if its first is doubted. It skips the water below the outlet if the level before
  it is at least the outlet less the noise, and the step down is more than the noise. But it doesn't in
  a steady sinking: the last trusted level is lower than the outlet, and had just fallen at least as far
  from the one before it, with no silence among the three. So with the outlet at 5 cm, the zero in
  7, 4, 1 is believed, and those in 6, 4, 0 and 9, 5, 1 aren't.
- All but the first of six or more equal readings that span a day, unless the tank is empty.

### Dry spells and demand
- A gap of up to `--max-gap` between two empty readings counts as dry.
- Spells and silences include their ends, but a tank isn't silent at its own trusted reading.
- An hour that wasn't measured borrows the tank's average for the day or the night, whichever it's in.
- A leak is no part of demand.

### Leaks
- A night says nothing unless at least half of it was seen with water. It leaks if it lost more than
  both the tolerance and `--leak-rate`, is tight if it lost at most half of the larger, and otherwise
  says nothing.
- If one half lost less than its share of the night's loss, by time, by more than the noise, the whole
  night is judged at that half's rate. If it would then leak, but that half lost less than the
  tolerance, it says nothing. The halves meet at the reading nearest the middle of the time that was
  seen. Even a short half can make a night tight, which the owner accepts.
- A night that would leak says nothing if its level changed just once, between two readings on one side
  of the night's middle. A reading at the middle is on both sides. That can miss a real leak, which the
  owner accepts.
- A leak's nights have no tight night between them, and those that say nothing are skipped. It's taken
  to run, by day too, halfway to the nearest tight nights, or else to the ends of the report.
- One of a leak's nights begins a new row if its rate, and that of the leak's next night if any, differ
  from that of the row's first night by more than two nights' noise could explain. A night's noise is
  the tolerance, once for each unbroken stretch of it, spread over the time that was seen, even if it
  was judged by one half. The new row runs from its First seen, and may have just one night.
- A row's rate is the lower median of its nights, and is used in every estimate for its time.

### Refills and rounds
- Steps up within the tolerance count if they follow each other and add up to more than it, or lie
  between larger ones. Otherwise one at a refill's start or end is no part of it. A refill goes on past
  a pause of up to ten minutes.
- A rise across a silence counts for the rise alone, and is credited only if just one load was out.
- A refill's margin is the noise of its two readings, half of what was drawn meanwhile, and what the
  taps could have masked just before and after. Margins, and the columns Rise, Drawn meanwhile and Also
  out, are those of the whole refill.
- A load's part runs from the refill's last reading at or before the loading to its first at or after
  the return, or else to the refill's own ends. What had been poured by each reading is rounded to a
  liter, so that parts in a row add up to the refill.
- Loads whose parts overlap get no more together than was poured in the time that their parts cover,
  leaving out any dips from noise.
- A share is credited only if it's at least half of the load's part, at least half of the liters loaded,
  or more than the load's and the refill's margins together.
- On one trip, two tanks are at least `--drive` apart, and at least the difference between their
  `depot_minutes`. Between trips, a truck needs just the drives to the depot and back, even if they add
  up to less than `--drive`.
- A load with an assumed return has "about" before its To.
- An unexplained load has these notes, in this order, and none changes a figure:
  - "No return time was logged."
  - "No readings then from" names the tanks that were unwatched for part of the trip. For an assumed
    return, that's the whole assumed trip, even past the period's end.
  - "The shortfall may belong to" names the loads with a stop at a refill that this one could have made,
    if their parts overlap for more than a moment.
  - "A queue may have drawn it at" names the tanks where its refills began from an empty reading, in
    the order of the stops.
- The same records always give the same report.

### Days, with `--people`
- The days are the period's local dates, without the last if the period ends just as it begins, and
  without a date that the clocks skip. Each runs from its first moment to the next day's, even outside
  the period.
- What people drew is counted between consecutive trusted readings with no silence between them, and is
  nothing in a dry spell. Outside a refill, a fall is spread evenly over the time that wasn't dry. A
  level below the outlet counts as the outlet, and a small rise is a negative fall.
- Each tank's day is rounded to the nearest liter, with a half going up. So 25 L that midnight cuts in
  half shows as 13 L on each day, which the owner accepts.
- Drawn is "roughly" if a refill's hours that day were borrowed.
- Each is rounded down to a tenth, and takes the wording of its row's Drawn, so it can be
  "0.0 L + unknown". Short by does on a "too little" day, and is "0 L" on an "enough" day and "unknown"
  on an "unknown" one.
- A "too little" day has the note "a queue may have drawn more" if one of the neighborhood's refills
  began that day from an empty reading, and is credited to an unexplained load. A reading at midnight is
  in the day that begins then.
- An "unknown" day ends a run of "too little" days, as an "enough" day does.
- Both sections put the most "too little" days first, then the most known liters short, and then go as
  NEIGHBORHOODS does.
