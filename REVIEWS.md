# Reviews

Bugs 1 and 3 to 6 have since been fixed. Bug 2 is still open.

## 2027-01-09, of 76c8608

Tried, on the built program: odd times, cells, headers, names, zones and pipes; blank returns and
the edges of `--trip`; the limits that README.md names; and 40,000 random inputs with extreme sizes
and options, around clock changes and the ends of the calendar, none of which panicked. In my own
simulation of honest trucks, with readings 1 to 80 minutes apart and errors within `--noise`, the totals
of dry hours and of unmet, poured and drawn liters came within 7% of the truth. A year of 200 tanks took
50 s, and 88 s with one sensor silent for eleven months.

Two bugs were found. In the examples, all times are on 2027-01-04, and the options are the defaults.

### Bug 1: honest loads that fill one tank in a row are reported as wholly unexplained
A truck shuttles to a large tank, which holds 200 L a cm. People draw 2,000 L an hour.

    tank,neighborhood,shape,height_cm,length_cm,width_cm,outlet_cm
    A,Hill,box,250,500,400,5

    truck,loaded,returned,liters
    T1,2027-01-04 08:00,2027-01-04 08:55,5000
    T1,2027-01-04 09:00,2027-01-04 09:55,5000
    T1,2027-01-04 10:00,2027-01-04 10:55,5000
    T1,2027-01-04 11:00,2027-01-04 11:55,5000
    T1,2027-01-04 12:00,2027-01-04 12:55,5000

A's levels, hourly from 06:00, are 100, 90, 80, 95, 110, 125, 140, 155, 145, 135.

**Right:** all five loads are credited to A. In each trip's hour the tank gained 3,000 L while 2,000 L
were drawn, which is exactly the load, and no other truck exists. SPEC.md asks for rounds that allow
for the water drawn during filling, and for just the loads that the readings can't explain.

**Seen:** 25,000 L loaded, 25,000 L poured and 0 L credited. Each load is listed with 5,000 L
unexplained, a margin of 150 L and no note, and the 25,000 L are under REFILLS WITH NO TRUCK. With
four such loads, all are credited. With six, none is.

It can also hit one load alone. With levels of 100, 90, 80, 145, 195, 200, 190, 180, let T1 take 15,000 L
at 08:00 and 12,000 L at 09:00, and T2 take 3,000 L at 10:00, each for 55 minutes. The report has
30,000 L loaded and 30,000 L poured, and no refill without a truck. Yet T2's whole load is unexplained,
and "the shortfall may belong to" T1. There is no shortfall.

NOTES.md has a line on the least share of a refill, but no owner would want honest drivers listed on
exact records, and README.md gives no such limit.

### Bug 2 (minor): a Turkish name in capitals is a second truck or neighborhood
Tanks A and B are each `box,200,250,200,5`, in the columns above. Both read 50 at 07:10 and 150 at 07:17.

    truck,loaded,returned,liters
    Işık,2027-01-04 07:00,2027-01-04 08:00,5000
    IŞIK,2027-01-04 07:00,2027-01-04 08:00,5000

**Right:** the logbook is refused, as it is with `Isik` and `ISIK`. By rule 2 in NOTES.md, a truck is
never in two places at once, however the logbook varies its name's case.

**Seen:** the truck is at both A and B from 07:10 to 07:15. Likewise, a dry tank in `Kırıkhan` and one
with water in `KIRIKHAN` give two neighborhoods, one of which "went without". Right is one that "ran short".

### For the owner to decide
These follow the rules in README.md or NOTES.md, but could hurt a user. Each was seen with one tank of
50 L a cm, its outlet at 5 cm and hourly levels, unless the line says otherwise.

README.md doesn't warn of these:
- **A real emptying can be taken for a spike.** If the taps open for an hour and a truck then tops the
  tank up (190, 189.8, 189.6, 189.4, 189.2, 5, 190, 189.8), the neighborhood "had water", and the
  honest load of 9,250 L is unexplained.
- **A sensor that sticks for less than a day is believed.** With 100, 96, then 92 for 23 readings from
  01:00, then 90, 86, a day for 100 people is "too little", with no unknown hours.
- **A bad last reading is believed.** A file that's cut short in its last number (75, 70, 65, 60, 55,
  and 5 for 50) gives "went without".
- **Two bad readings in a row count as water drawn.** A dip of 94, 40, 40, 88 in a steady fall added
  about 2,500 L to the day, which made it "enough" for 300 people.
- **A delivery that the taps hide leaves its load unexplained,** with no note: 100, 80, 60, 60, 40, 20,
  with 1,000 L poured in the level hour.
- **A sensor that's worse than `--noise` gets no warning.** In a simulated season of 60 tight tanks with
  errors of up to 2 cm, the report had 453 leaks, and the unmet demand was a third too low.
- **The order of the logbook's rows can decide who's listed.** If T1 and T2 both load 5,000 L at 07:00
  with no return time, and one refill is seen, the later row is unexplained. Its note names the other.

README.md does warn of these:
- **A dead sensor can be called dry,** though SPEC.md says never. Each of these "went without": 120, 100,
  80, 60, 0, 0, 0 every two hours with the outlet at 0; zeros from the start with the outlet at 2; and
  120, 115, 110, 105, 1.5, 1.5, 1.5.
- **A tank that's really dry can be unknown:** 100, 99, 98, 97, 96 and then zeros, with the outlet at 0.
- **A delivery that's drained within the hour is a spike.** With 20, 16, 12, 8, 5, 5, 100, 5, 5, the
  load is unexplained, and has no note on a queue.
- **An assumed trip can take water from a logged one.** T1 loads at 07:00 with no return, T2 is out from
  09:00 to 10:00, and the one refill is from 09:00 to 10:00. T1 gets it, and T2 is listed.
- **One visit a night can pass for a leak.** With readings at 01:00 and 03:00, 300 L fetched on each of
  two nights is a leak of 150 L/h.
- **One wrong date within 180 days** makes a neighborhood that had water "unknown".

## 2027-01-09, a second look, of 3794a16

The code is as it was above, so bugs 1 and 2 are still open. Tried, on the built program: leaks that
change, or that meet people at night; a short load next to an honest one; sensors that flicker, jitter
or repeat; stray quotes, decimal commas, control characters and other encodings; and simulated seasons
of 60 tanks and 12 honest trucks, with readings from 5 minutes to a day apart, up to ten stops a load,
a logbook that's 3 hours off, half the sensors missing, or no return times. None panicked, and no
season took over 3 s.

Four more bugs were found. The examples use the default options, and this tank, which holds 50 L a cm.
Its levels are exact and hourly.

    tank,neighborhood,shape,height_cm,length_cm,width_cm,outlet_cm
    A,Hill,box,200,250,200,5

### Bug 3: the honest driver is listed, and the one who was 4,000 L short is cleared
    truck,loaded,returned,liters
    T1,2027-01-04 08:00,2027-01-04 08:55,5000
    T2,2027-01-04 09:00,2027-01-04 09:55,5000

A's levels from 06:00 are 62, 60, 58, 76, 174, 172, 170. People draw 100 L an hour.

**Right:** T1 is listed with about 4,000 L unexplained, and T2 isn't. The trips don't overlap, and the
09:00 reading lies between them. The tank gained 900 L in T1's hour, and 4,900 L in T2's.

**Seen:** T2 is listed with 4,000 L unexplained, and T1 isn't listed. T1 is credited with pouring
5,000 L from 08:05 to 08:10, which the 09:00 reading rules out. With 156 in place of 76, so that T2
really is the short one, the report is the same to the byte.

T2's note does say that the shortfall may belong to T1. But README.md gives that limit only for trucks
that are "out together", and here the levels do say which truck it was. It also happens with readings
5 minutes apart, and with trips three hours apart if the level creeps up by 1 mm an hour between them.

### Bug 4: a small visit at night makes a leak lose more water than ever left the tank
In bugs 4 to 6 there are no loads. The readings run from 2027-01-04 00:00 to the midnight that ends the
last day, and people draw 1 cm an hour from 06:00 to 18:00, which is 600 L a day.

Over two days, A leaks 1 cm every hour, and somebody fetches 4 cm between 03:00 and 04:00 each night.
The levels begin 190, 189, 188, 187, 182, 181, 180, 178 and end at 110. Hill has 50 people.

**Right:** a leak of about 50 L/h and 2,400 L, and two days of 800 L, which is "enough". The leak can't
be faster, since the level falls by just 50 L an hour from 18:00 to 03:00. In all, 4,000 L left the tank.

**Seen:** a leak of 100 L/h that lost 4,800 L. Both days are "too little", with 0 L drawn.

- Start at 96 and go on for three days, with the level stopping at 5. The tank is dry from 05:30 on the
  third day, and its unmet demand should be 600 L. **The report says 0 L,** with no "roughly".
- It needs no real leak. Start at 190 for two days, with no leak and 3 cm fetched between 00:00 and
  01:00. The level is flat from 01:00 to 06:00 and from 18:00 to midnight, and 1,500 L leave in all. The
  report has a leak that lost 1,800 L, and two "too little" days of 0 L that should be 750 L and
  "enough". README.md says that a visit can pass for a leak only if no reading is near the middle of
  the night, but there's one at 02:00.

### Bug 5: a leak that changes keeps one rate, so the days get the wrong verdicts
Start at 190. A leaks 0.6 cm an hour on the first day, and 4 cm an hour on the second, to end at 55.6.
Hill has 100 people.

**Right:** about 5,500 L were lost, and both days are "too little", with 600 L drawn. The second night
shows 200 L/h plainly, and the report counts it as a night of the leak. By NOTES.md, a leak is no part
of demand.

**Seen:** 30 L/h, and 1,440 L lost. The second day is "enough", with 4,680 L drawn, or 46.8 L each
where people got 6.

It goes the other way when a leak is partly mended. With 2.5 cm an hour for two days and 0.6 on the
third, the leak "lost" 9,000 L, though just 8,520 L left the tank. For 40 people, the third day is "too
little" with 0 L, and should be "enough" with 600 L. A test fixes the rate as the nights' lower median,
but neither README.md nor NOTES.md gives that rule or its limit.

### Bug 6: a larger visit at night hides a leak altogether
As in bug 4's first case, but 10 cm are fetched between 03:00 and 04:00. The levels begin 190, 189, 188,
187, 176, 175, 174, 172 and end at 98. Hill has 100 people.

**Right:** a leak is listed. By NOTES.md, a night leaks if half of it was seen with water, it lost more
than the tolerance and `--leak-rate`, and both its halves lost water. Each night here was seen whole and
lost 700 L: 100 L in its first half, and 600 L in its second. People drew 1,100 L a day, "too little".

**Seen:** PROBABLE LEAKS says "None found." Both days are "enough", with 2,300 L drawn.

### For the owner to decide
These follow the written rules or the CSV format, but could hurt a user. README.md warns only of the
last one.
- **"None found" for leaks can mean that no night could be judged.** With `--max-gap 4h` and readings
  every 3 hours from 02:00, a steady loss of 100 L/h is no leak, and counts as water drawn. From 00:00,
  it's found.
- **Daily readings give sure but wrong answers.** With `--max-gap 24h`, levels of about 100 each morning,
  and 3,000 L delivered and drawn each day, 100 people have "too little" on every whole day, with at most
  50 L drawn. All five loads are unexplained, with no note.
- **A stuck sensor that jitters is believed for days.** With 88 and 88.1 in turn for three days, the
  neighborhood "had water" with no unknown hours, and its whole days are "too little" with 0 L.
- **An empty tank that reads just under 0 is unknown.** With the outlet at 0, levels of 12, 9, 6, 3, -0.2,
  -0.3, -0.1, -0.4 give no dry spell, though those are well within `--noise` of empty.
- **Two empty readings at one time cancel each other.** If 5 and 5.1 are both sent at each of three
  hours, as by two exports that round differently, there's no dry spell.
- **A slow fill that's read in whole centimeters is never found.** In a tank of 1,000 L a cm, read every
  15 minutes, 100, 100, 101, 101 and so on up to 110 gives 0 L poured, and ten honest loads are listed.
- **Ditto marks in an ignored column swallow rows, with no warning.** If two loads in a row each have a
  bare `"` as their note, the second is read as part of that note, and is missing from the report.
  Readings are lost in the same way, which turned "went without" into "unknown".
- **The search lists some honest drivers.** In a busy season with no theft and no sensor error, 84 of
  6,023 loads were unexplained, and 85 refills had no truck.
