truck,loaded,returned,liters
T1,2027-01-04 07:00,2027-01-04 09:09,10000
T2,2027-01-04 10:00,2027-01-04 11:28,8000
T2,2027-01-04 14:00,2027-01-04 15:28,6000
T1,2027-01-05 08:00,2027-01-05 09:36,10000
T2,2027-01-05 08:30,2027-01-05 10:06,8000
T1,2027-01-05 13:00,2027-01-05 14:55,10000
T1,2027-01-06 07:00,2027-01-06 08:36,10000
T2,2027-01-06 10:00,2027-01-06 11:36,8000
T1,2027-01-06 14:30,2027-01-06 16:39,10000
