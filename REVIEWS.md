# Reviews

## 2027-01-09, of 76c8608

Tried, on the built program: odd times, cells, headers, names, zones and pipes; blank returns and
the edges of `--trip`; the limits that README.md names; and 40,000 random inputs with extreme sizes
and options, around clock changes and the ends of the calendar, none of which panicked. In my own
simulation of honest trucks, with readings 1 to 80 minutes apart and errors within `--noise`, the totals
of dry hours and of unmet, poured and drawn liters came within 7% of the truth. A year of 200 tanks took
50 s, and 88 s with one sensor silent for eleven months.

Two bugs were found. In the examples, all times are on 2027-01-04, and the options are the defaults.

### Bug 1: honest loads that fill one tank in a row are reported as wholly unexplained
A truck shuttles to a large tank, which holds 200 L a cm. People draw 2,000 L an hour.

    tank,neighborhood,shape,height_cm,length_cm,width_cm,outlet_cm
    A,Hill,box,250,500,400,5

    truck,loaded,returned,liters
    T1,2027-01-04 08:00,2027-01-04 08:55,5000
    T1,2027-01-04 09:00,2027-01-04 09:55,5000
    T1,2027-01-04 10:00,2027-01-04 10:55,5000
    T1,2027-01-04 11:00,2027-01-04 11:55,5000
    T1,2027-01-04 12:00,2027-01-04 12:55,5000

A's levels, hourly from 06:00, are 100, 90, 80, 95, 110, 125, 140, 155, 145, 135.

**Right:** all five loads are credited to A. In each trip's hour the tank gained 3,000 L while 2,000 L
were drawn, which is exactly the load, and no other truck exists. SPEC.md asks for rounds that allow
for the water drawn during filling, and for just the loads that the readings can't explain.

**Seen:** 25,000 L loaded, 25,000 L poured and 0 L credited. Each load is listed with 5,000 L
unexplained, a margin of 150 L and no note, and the 25,000 L are under REFILLS WITH NO TRUCK. With
four such loads, all are credited. With six, none is.

It can also hit one load alone. With levels of 100, 90, 80, 145, 195, 200, 190, 180, let T1 take 15,000 L
at 08:00 and 12,000 L at 09:00, and T2 take 3,000 L at 10:00, each for 55 minutes. The report has
30,000 L loaded and 30,000 L poured, and no refill without a truck. Yet T2's whole load is unexplained,
and "the shortfall may belong to" T1. There is no shortfall.

NOTES.md has a line on the least share of a refill, but no owner would want honest drivers listed on
exact records, and README.md gives no such limit.

### Bug 2 (minor): a Turkish name in capitals is a second truck or neighborhood
Tanks A and B are each `box,200,250,200,5`, in the columns above. Both read 50 at 07:10 and 150 at 07:17.

    truck,loaded,returned,liters
    Işık,2027-01-04 07:00,2027-01-04 08:00,5000
    IŞIK,2027-01-04 07:00,2027-01-04 08:00,5000

**Right:** the logbook is refused, as it is with `Isik` and `ISIK`. By rule 2 in NOTES.md, a truck is
never in two places at once, however the logbook varies its name's case.

**Seen:** the truck is at both A and B from 07:10 to 07:15. Likewise, a dry tank in `Kırıkhan` and one
with water in `KIRIKHAN` give two neighborhoods, one of which "went without". Right is one that "ran short".

### For the owner to decide
These follow the rules in README.md or NOTES.md, but could hurt a user. Each was seen with one tank of
50 L a cm, its outlet at 5 cm and hourly levels, unless the line says otherwise.

README.md doesn't warn of these:
- **A real emptying can be taken for a spike.** If the taps open for an hour and a truck then tops the
  tank up (190, 189.8, 189.6, 189.4, 189.2, 5, 190, 189.8), the neighborhood "had water", and the
  honest load of 9,250 L is unexplained.
- **A sensor that sticks for less than a day is believed.** With 100, 96, then 92 for 23 readings from
  01:00, then 90, 86, a day for 100 people is "too little", with no unknown hours.
- **A bad last reading is believed.** A file that's cut short in its last number (75, 70, 65, 60, 55,
  and 5 for 50) gives "went without".
- **Two bad readings in a row count as water drawn.** A dip of 94, 40, 40, 88 in a steady fall added
  about 2,500 L to the day, which made it "enough" for 300 people.
- **A delivery that the taps hide leaves its load unexplained,** with no note: 100, 80, 60, 60, 40, 20,
  with 1,000 L poured in the level hour.
- **A sensor that's worse than `--noise` gets no warning.** In a simulated season of 60 tight tanks with
  errors of up to 2 cm, the report had 453 leaks, and the unmet demand was a third too low.
- **The order of the logbook's rows can decide who's listed.** If T1 and T2 both load 5,000 L at 07:00
  with no return time, and one refill is seen, the later row is unexplained. Its note names the other.

README.md does warn of these:
- **A dead sensor can be called dry,** though SPEC.md says never. Each of these "went without": 120, 100,
  80, 60, 0, 0, 0 every two hours with the outlet at 0; zeros from the start with the outlet at 2; and
  120, 115, 110, 105, 1.5, 1.5, 1.5.
- **A tank that's really dry can be unknown:** 100, 99, 98, 97, 96 and then zeros, with the outlet at 0.
- **A delivery that's drained within the hour is a spike.** With 20, 16, 12, 8, 5, 5, 100, 5, 5, the
  load is unexplained, and has no note on a queue.
- **An assumed trip can take water from a logged one.** T1 loads at 07:00 with no return, T2 is out from
  09:00 to 10:00, and the one refill is from 09:00 to 10:00. T1 gets it, and T2 is listed.
- **One visit a night can pass for a leak.** With readings at 01:00 and 03:00, 300 L fetched on each of
  two nights is a leak of 150 L/h.
- **One wrong date within 180 days** makes a neighborhood that had water "unknown".
