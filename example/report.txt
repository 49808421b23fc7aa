Water from 2027-01-04 00:00 to 2027-01-07 00:00 (UTC)

NEIGHBORHOODS
Name       Verdict       Tanks  All dry  Any dry  Any unknown    Unmet
Hillside   went without      2   10.4 h   14.0 h        0.0 h  8,540 L
School     unknown           1    0.0 h    0.0 h       13.5 h  unknown
Market     had water         2    0.0 h    0.0 h        0.0 h      0 L
Riverbank  had water         1    0.0 h    0.0 h        0.0 h      0 L

TANKS
Tank  Neighborhood    Holds     Dry  Unknown    Unmet
H1    Hillside      9,817 L  11.5 h    0.0 h  4,442 L
H2    Hillside      8,042 L  12.9 h    0.0 h  4,098 L
M1    Market        9,900 L   0.0 h    0.0 h      0 L
M2    Market        9,817 L   0.0 h    0.0 h      0 L
R1    Riverbank     9,817 L   0.0 h    0.0 h      0 L
S1    School        6,546 L   0.0 h   13.5 h  unknown

DRY SPELLS
Tank  From              To                 About  At least    Unmet  Note
H1    2027-01-05 10:35  2027-01-05 13:23   2.8 h     2.1 h    847 L
H1    2027-01-06 06:23  2027-01-06 15:04   8.7 h     7.8 h  3,595 L
H2    2027-01-05 11:37  2027-01-05 14:08   2.5 h     1.7 h    717 L
H2    2027-01-06 05:06  2027-01-06 15:31  10.4 h     9.6 h  3,381 L

UNKNOWN: SILENT SENSORS
Tank  From              To                   For
S1    2027-01-05 15:47  2027-01-06 05:15  13.5 h

PROBABLE LEAKS
Tank  First seen        Last seen         Nights    Rate     Lost
R1    2027-01-04 00:00  2027-01-06 03:40       3  54 L/h  3,870 L

DELIVERIES
Water                      Times    In all
Loaded, by the logbook         9  80,000 L
Poured, by the readings       18  76,544 L
Credited to trucks' stops     18  76,307 L

LOADS THE READINGS CAN'T EXPLAIN
Truck  Loaded                Load  Unexplained  Margin  Note
T1     2027-01-05 13:00  10,000 L      3,408 L   721 L  a queue may have drawn it at H1, H2

REFILLS WITH NO TRUCK
None found.

TRUCK ROUNDS (each stop is shown at the earliest time that fits)
Truck, tank  From              To         Load  Credited     Rise  Drawn meanwhile  Also out
T1           2027-01-04 07:00  09:09  10,000 L  10,000 L
  H2         2027-01-04 07:47  07:51             4,515 L  4,159 L            356 L
  H1         2027-01-04 07:56  08:02             5,485 L  4,953 L            618 L
T2           2027-01-04 10:00  11:28   8,000 L   8,000 L
  M2         2027-01-04 10:17  10:20             3,496 L  3,289 L            207 L
  M1         2027-01-04 10:25  10:30             4,504 L  4,316 L            251 L
T2           2027-01-04 14:00  15:28   6,000 L   6,000 L
  R1         2027-01-04 14:15  14:18             3,486 L  3,397 L            144 L
  S1         2027-01-04 14:36  14:38             2,514 L  2,397 L            117 L
T1           2027-01-05 08:00  09:36  10,000 L   9,954 L
  M2         2027-01-05 08:30  08:34             4,511 L  4,138 L            373 L  T2
  M1         2027-01-05 08:39  08:44             5,443 L  4,996 L            447 L  T2
T2           2027-01-05 08:30  10:06   8,000 L   8,000 L
  S1         2027-01-05 08:45  08:48             3,012 L  2,831 L            181 L  T1
  R1         2027-01-05 08:53  08:58             4,988 L  4,693 L            316 L  T1
T1           2027-01-05 13:00  14:55  10,000 L   6,592 L
  H1         2027-01-05 13:25  13:29             4,071 L  3,746 L            325 L
  H2         2027-01-05 13:49  13:51             2,521 L  2,437 L             84 L
T1           2027-01-06 07:00  08:36  10,000 L   9,872 L
  M2         2027-01-06 07:18  07:22             4,892 L  4,516 L            376 L
  M1         2027-01-06 07:57  08:01             4,980 L  4,528 L            452 L
T2           2027-01-06 10:00  11:36   8,000 L   8,000 L
  R1         2027-01-06 10:15  10:20             5,024 L  4,718 L            318 L
  S1         2027-01-06 10:56  10:58             2,976 L  2,904 L             72 L
T1           2027-01-06 14:30  16:39  10,000 L   9,889 L
  H1         2027-01-06 14:55  15:00             5,469 L  5,301 L            168 L
  H2         2027-01-06 15:14  15:18             4,420 L  3,873 L            547 L

READINGS SET ASIDE
Tank  Fault
S1    17 readings at 0 after a sudden fall
