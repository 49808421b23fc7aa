tank,time,level_cm
H1,2027-01-04 00:00,86.0
H2,2027-01-04 00:00,68.3
M1,2027-01-04 00:00,83.4
M2,2027-01-04 00:00,81.0
R1,2027-01-04 00:00,132.2
S1,2027-01-04 00:00,110.8
H2,2027-01-04 00:33,68.8
S1,2027-01-04 00:33,110.9
R1,2027-01-04 00:34,131.9
M2,2027-01-04 00:43,81.9
H1,2027-01-04 00:50,85.6
M1,2027-01-04 00:53,83.1
M2,2027-01-04 01:16,81.1
H2,2027-01-04 01:17,68.7
H1,2027-01-04 01:22,85.6
M1,2027-01-04 01:31,83.0
R1,2027-01-04 01:40,130.5
S1,2027-01-04 01:40,110.4
H2,2027-01-04 01:53,68.5
H1,2027-01-04 01:56,85.8
M2,2027-01-04 02:26,81.6
S1,2027-01-04 02:30,110.1
M1,2027-01-04 02:40,83.0
H1,2027-01-04 02:41,85.2
R1,2027-01-04 02:44,129.3
H2,2027-01-04 02:52,68.9
S1,2027-01-04 03:04,110.0
M2,2027-01-04 03:14,81.9
H2,2027-01-04 03:26,68.8
H1,2027-01-04 03:32,85.0
M1,2027-01-04 03:36,83.4
R1,2027-01-04 03:45,127.9
M2,2027-01-04 03:49,81.8
S1,2027-01-04 04:03,110.0
H1,2027-01-04 04:06,85.3
M1,2027-01-04 04:25,82.7
H2,2027-01-04 04:26,68.3
M2,2027-01-04 04:43,81.4
R1,2027-01-04 04:43,127.1
H1,2027-01-04 04:51,85.0
S1,2027-01-04 04:51,110.3
H2,2027-01-04 05:24,66.6
M1,2027-01-04 05:26,81.2
M2,2027-01-04 05:30,79.3
H1,2027-01-04 05:38,81.7
R1,2027-01-04 05:40,123.5
S1,2027-01-04 05:43,109.0
M1,2027-01-04 06:14,78.5
R1,2027-01-04 06:18,118.9
M2,2027-01-04 06:26,73.6
H2,2027-01-04 06:31,60.5
S1,2027-01-04 06:45,102.6
H1,2027-01-04 06:47,69.5
H2,2027-01-04 07:04,56.4
R1,2027-01-04 07:13,110.3
M1,2027-01-04 07:19,70.9
H1,2027-01-04 07:24,61.8
M2,2027-01-04 07:26,64.8
S1,2027-01-04 07:28,98.1
H2,2027-01-04 07:47,50.5
R1,2027-01-04 07:52,104.4
M1,2027-01-04 08:11,64.2
H1,2027-01-04 08:24,162.7
M2,2027-01-04 08:27,55.8
S1,2027-01-04 08:27,91.8
R1,2027-01-04 08:28,99.6
H2,2027-01-04 08:36,117.6
S1,2027-01-04 09:02,87.8
M1,2027-01-04 09:04,58.6
R1,2027-01-04 09:14,94.1
H2,2027-01-04 09:16,113.0
H1,2027-01-04 09:28,152.0
M2,2027-01-04 09:30,48.6
S1,2027-01-04 09:44,84.2
R1,2027-01-04 09:58,89.8
H1,2027-01-04 09:59,148.3
M1,2027-01-04 09:59,53.5
H2,2027-01-04 10:17,108.0
M2,2027-01-04 10:17,44.7
S1,2027-01-04 10:26,81.5
H2,2027-01-04 10:47,106.5
R1,2027-01-04 10:50,85.0
H1,2027-01-04 10:51,143.2
M1,2027-01-04 10:52,118.9
S1,2027-01-04 11:01,79.6
M2,2027-01-04 11:09,111.7
H2,2027-01-04 11:24,103.6
H1,2027-01-04 11:32,139.0
R1,2027-01-04 11:32,81.7
M2,2027-01-04 11:40,109.6
S1,2027-01-04 11:41,76.3
M1,2027-01-04 12:02,115.3
H1,2027-01-04 12:11,134.2
H2,2027-01-04 12:23,98.3
M2,2027-01-04 12:32,106.1
R1,2027-01-04 12:40,74.3
M1,2027-01-04 12:44,112.1
S1,2027-01-04 12:46,73.0
H1,2027-01-04 12:54,130.9
H2,2027-01-04 13:06,94.8
M2,2027-01-04 13:17,102.5
S1,2027-01-04 13:19,70.9
R1,2027-01-04 13:30,69.5
M1,2027-01-04 13:40,108.3
H2,2027-01-04 13:45,92.1
H1,2027-01-04 13:46,125.1
M2,2027-01-04 13:48,99.7
S1,2027-01-04 14:00,68.8
R1,2027-01-04 14:09,66.5
H2,2027-01-04 14:22,90.2
H1,2027-01-04 14:36,119.4
S1,2027-01-04 14:36,66.6
M1,2027-01-04 14:40,104.8
R1,2027-01-04 14:43,135.7
M2,2027-01-04 14:51,95.8
S1,2027-01-04 15:23,131.7
H2,2027-01-04 15:31,85.0
H1,2027-01-04 15:44,109.5
M1,2027-01-04 15:44,99.8
R1,2027-01-04 15:45,129.4
M2,2027-01-04 15:54,89.2
S1,2027-01-04 16:00,129.5
H2,2027-01-04 16:21,80.4
R1,2027-01-04 16:22,124.8
M1,2027-01-04 16:27,95.2
H1,2027-01-04 16:29,100.6
M2,2027-01-04 16:33,84.3
S1,2027-01-04 16:36,125.7
H2,2027-01-04 17:05,75.8
S1,2027-01-04 17:07,122.8
M2,2027-01-04 17:08,79.1
H1,2027-01-04 17:11,91.1
R1,2027-01-04 17:19,115.9
M1,2027-01-04 17:22,89.1
H2,2027-01-04 17:42,69.4
M2,2027-01-04 17:44,73.9
S1,2027-01-04 17:51,115.9
H1,2027-01-04 17:58,80.1
M1,2027-01-04 18:00,84.0
R1,2027-01-04 18:00,110.3
H2,2027-01-04 18:28,63.2
R1,2027-01-04 18:35,106.4
H1,2027-01-04 18:48,73.9
M2,2027-01-04 18:48,66.6
M1,2027-01-04 18:57,78.5
S1,2027-01-04 18:57,108.9
H2,2027-01-04 19:02,59.7
R1,2027-01-04 19:12,102.8
S1,2027-01-04 19:29,107.5
H1,2027-01-04 19:39,68.6
M1,2027-01-04 19:44,76.7
M2,2027-01-04 19:44,62.4
H2,2027-01-04 19:51,57.4
R1,2027-01-04 19:55,100.3
M1,2027-01-04 20:15,75.6
M2,2027-01-04 20:16,61.9
H1,2027-01-04 20:26,66.2
S1,2027-01-04 20:31,105.1
R1,2027-01-04 20:37,99.0
H2,2027-01-04 20:53,55.4
M2,2027-01-04 21:05,60.7
H1,2027-01-04 21:10,65.3
M1,2027-01-04 21:10,73.7
R1,2027-01-04 21:29,96.4
H2,2027-01-04 21:31,54.9
S1,2027-01-04 21:41,105.1
H1,2027-01-04 21:58,64.3
M1,2027-01-04 21:58,74.2
M2,2027-01-04 22:07,59.8
R1,2027-01-04 22:10,95.3
H2,2027-01-04 22:29,54.6
M1,2027-01-04 22:30,73.2
S1,2027-01-04 22:34,104.3
R1,2027-01-04 22:40,94.8
M2,2027-01-04 22:49,60.4
H1,2027-01-04 23:03,63.8
H2,2027-01-04 23:04,55.0
S1,2027-01-04 23:05,104.7
M1,2027-01-04 23:37,73.7
S1,2027-01-04 23:37,104.0
R1,2027-01-04 23:50,93.9
M2,2027-01-04 23:56,60.2
H1,2027-01-05 00:04,63.6
H2,2027-01-05 00:13,54.5
M1,2027-01-05 00:39,74.0
S1,2027-01-05 00:39,104.7
H2,2027-01-05 00:45,54.4
H1,2027-01-05 00:48,64.2
R1,2027-01-05 00:53,92.4
M2,2027-01-05 01:02,60.0
H1,2027-01-05 01:19,63.8
M1,2027-01-05 01:32,73.8
S1,2027-01-05 01:33,104.5
M2,2027-01-05 01:36,59.5
R1,2027-01-05 01:38,91.6
H2,2027-01-05 01:50,54.4
M1,2027-01-05 02:06,73.2
S1,2027-01-05 02:18,104.4
H1,2027-01-05 02:19,63.5
M2,2027-01-05 02:19,59.8
R1,2027-01-05 02:37,90.7
H2,2027-01-05 02:44,54.6
M2,2027-01-05 02:52,59.6
H1,2027-01-05 02:57,64.0
M1,2027-01-05 02:57,74.0
S1,2027-01-05 03:07,104.8
R1,2027-01-05 03:13,90.3
M1,2027-01-05 03:34,73.2
H2,2027-01-05 03:45,54.4
M2,2027-01-05 03:55,59.4
H1,2027-01-05 03:56,63.7
S1,2027-01-05 04:09,104.6
R1,2027-01-05 04:11,88.5
H2,2027-01-05 04:28,54.0
M1,2027-01-05 04:28,73.4
M2,2027-01-05 04:30,59.3
H1,2027-01-05 04:59,63.1
H2,2027-01-05 05:08,54.1
S1,2027-01-05 05:10,103.2
R1,2027-01-05 05:12,86.5
M2,2027-01-05 05:25,57.4
M1,2027-01-05 05:29,71.8
H1,2027-01-05 05:38,59.9
R1,2027-01-05 05:46,84.7
H2,2027-01-05 05:50,52.0
S1,2027-01-05 05:58,101.1
H1,2027-01-05 06:11,56.2
R1,2027-01-05 06:19,80.4
M1,2027-01-05 06:26,66.9
M2,2027-01-05 06:32,51.5
S1,2027-01-05 06:37,96.8
H2,2027-01-05 06:38,46.2
M1,2027-01-05 07:01,63.5
S1,2027-01-05 07:15,91.8
H1,2027-01-05 07:21,41.6
R1,2027-01-05 07:24,69.7
H2,2027-01-05 07:26,38.3
M2,2027-01-05 07:28,43.7
M1,2027-01-05 07:47,58.0
S1,2027-01-05 08:00,86.4
R1,2027-01-05 08:01,64.4
H2,2027-01-05 08:06,31.6
H1,2027-01-05 08:26,25.6
M2,2027-01-05 08:30,34.6
R1,2027-01-05 08:36,59.8
S1,2027-01-05 08:45,82.2
M1,2027-01-05 08:48,133.7
H2,2027-01-05 08:59,24.4
M2,2027-01-05 09:01,45.5
H1,2027-01-05 09:32,15.1
H2,2027-01-05 09:32,20.5
R1,2027-01-05 09:32,155.4
M1,2027-01-05 09:35,129.0
M2,2027-01-05 09:36,118.9
S1,2027-01-05 09:48,156.7
M1,2027-01-05 10:06,126.5
H1,2027-01-05 10:17,9.3
R1,2027-01-05 10:21,150.3
H2,2027-01-05 10:30,15.0
M2,2027-01-05 10:33,113.3
S1,2027-01-05 10:48,152.5
H1,2027-01-05 10:53,5.6
R1,2027-01-05 11:00,147.2
M1,2027-01-05 11:04,122.2
H2,2027-01-05 11:06,11.4
S1,2027-01-05 11:20,151.2
H1,2027-01-05 11:31,5.3
M2,2027-01-05 11:32,109.0
M1,2027-01-05 11:40,121.2
R1,2027-01-05 11:46,144.0
M2,2027-01-05 12:02,107.2
S1,2027-01-05 12:02,148.9
H2,2027-01-05 12:09,4.6
H1,2027-01-05 12:15,5.2
M1,2027-01-05 12:29,117.2
R1,2027-01-05 12:33,139.9
S1,2027-01-05 12:44,145.9
M2,2027-01-05 12:51,103.7
H1,2027-01-05 12:59,5.2
H2,2027-01-05 13:05,4.8
R1,2027-01-05 13:05,136.7
M1,2027-01-05 13:22,113.8
S1,2027-01-05 13:40,143.5
M2,2027-01-05 13:46,100.2
H1,2027-01-05 13:47,75.3
H2,2027-01-05 13:49,5.4
R1,2027-01-05 13:53,132.6
H1,2027-01-05 14:20,81.5
S1,2027-01-05 14:21,141.4
R1,2027-01-05 14:26,129.9
H2,2027-01-05 14:28,56.2
M1,2027-01-05 14:31,109.3
M2,2027-01-05 14:47,96.9
S1,2027-01-05 14:56,138.8
M1,2027-01-05 15:03,107.7
H1,2027-01-05 15:10,75.6
R1,2027-01-05 15:17,125.3
H2,2027-01-05 15:31,51.5
M2,2027-01-05 15:41,92.5
M1,2027-01-05 15:46,104.8
S1,2027-01-05 15:47,134.9
H1,2027-01-05 15:59,69.4
R1,2027-01-05 16:14,118.9
M1,2027-01-05 16:28,100.6
H2,2027-01-05 16:31,45.4
M2,2027-01-05 16:45,83.5
S1,2027-01-05 16:47,0.0
H1,2027-01-05 16:55,57.3
R1,2027-01-05 16:56,112.5
H2,2027-01-05 17:18,38.4
M1,2027-01-05 17:36,93.3
S1,2027-01-05 17:37,0.0
H1,2027-01-05 17:44,45.2
M2,2027-01-05 17:54,74.2
R1,2027-01-05 18:04,101.5
H2,2027-01-05 18:12,27.8
S1,2027-01-05 18:15,0.0
H1,2027-01-05 18:25,37.0
M1,2027-01-05 18:33,86.9
R1,2027-01-05 18:39,97.8
M2,2027-01-05 18:43,68.0
H1,2027-01-05 18:57,30.7
S1,2027-01-05 19:00,0.0
H2,2027-01-05 19:07,19.9
M2,2027-01-05 19:17,65.7
H1,2027-01-05 19:32,27.6
R1,2027-01-05 19:36,92.6
M1,2027-01-05 19:37,82.6
M2,2027-01-05 19:54,63.5
S1,2027-01-05 19:59,0.0
H2,2027-01-05 20:11,13.7
H1,2027-01-05 20:20,25.1
M1,2027-01-05 20:23,80.1
M2,2027-01-05 20:36,62.8
S1,2027-01-05 20:40,0.0
R1,2027-01-05 20:42,89.2
M1,2027-01-05 20:55,79.6
H1,2027-01-05 20:56,23.5
H2,2027-01-05 21:13,11.6
S1,2027-01-05 21:24,0.0
H1,2027-01-05 21:29,23.5
R1,2027-01-05 21:35,87.7
M2,2027-01-05 21:36,61.4
M1,2027-01-05 21:43,79.0
S1,2027-01-05 21:54,0.0
H2,2027-01-05 21:59,10.8
M1,2027-01-05 22:15,79.2
R1,2027-01-05 22:27,86.7
M2,2027-01-05 22:29,61.4
H1,2027-01-05 22:37,22.7
S1,2027-01-05 22:40,0.0
H2,2027-01-05 22:42,10.4
R1,2027-01-05 23:01,85.9
S1,2027-01-05 23:15,0.0
H1,2027-01-05 23:16,22.5
M1,2027-01-05 23:16,79.2
M2,2027-01-05 23:24,61.6
H2,2027-01-05 23:37,10.4
S1,2027-01-05 23:46,0.0
R1,2027-01-05 23:53,84.9
M2,2027-01-06 00:07,60.7
H1,2027-01-06 00:09,22.8
M1,2027-01-06 00:11,78.6
R1,2027-01-06 00:28,84.1
H2,2027-01-06 00:34,9.6
S1,2027-01-06 00:43,0.0
M2,2027-01-06 01:02,60.9
M1,2027-01-06 01:13,79.3
S1,2027-01-06 01:17,0.0
H1,2027-01-06 01:18,22.5
R1,2027-01-06 01:20,83.5
H2,2027-01-06 01:37,10.1
R1,2027-01-06 02:00,82.5
M2,2027-01-06 02:02,60.7
S1,2027-01-06 02:11,0.0
H2,2027-01-06 02:21,10.3
M1,2027-01-06 02:21,79.1
H1,2027-01-06 02:27,21.9
R1,2027-01-06 02:32,82.0
M2,2027-01-06 02:39,61.3
M1,2027-01-06 02:53,78.7
S1,2027-01-06 02:53,0.0
H1,2027-01-06 03:17,22.2
H2,2027-01-06 03:26,10.2
S1,2027-01-06 03:38,0.0
R1,2027-01-06 03:40,80.6
M1,2027-01-06 03:49,78.5
M2,2027-01-06 03:49,60.9
H1,2027-01-06 04:02,22.5
M1,2027-01-06 04:23,78.3
H2,2027-01-06 04:35,9.7
S1,2027-01-06 04:37,0.0
R1,2027-01-06 04:40,79.8
M2,2027-01-06 04:46,60.3
H1,2027-01-06 04:52,21.2
R1,2027-01-06 05:14,78.1
S1,2027-01-06 05:15,108.6
M2,2027-01-06 05:23,58.8
M1,2027-01-06 05:25,76.6
H2,2027-01-06 05:37,5.5
H1,2027-01-06 05:53,16.0
S1,2027-01-06 05:55,106.8
R1,2027-01-06 06:23,72.0
M1,2027-01-06 06:24,72.8
M2,2027-01-06 06:32,51.9
H2,2027-01-06 06:39,4.5
S1,2027-01-06 06:41,102.9
H1,2027-01-06 06:53,6.0
M1,2027-01-06 07:04,68.0
R1,2027-01-06 07:13,64.0
M2,2027-01-06 07:18,44.7
S1,2027-01-06 07:34,96.4
H2,2027-01-06 07:42,5.1
H1,2027-01-06 07:51,4.8
M1,2027-01-06 07:57,61.7
R1,2027-01-06 08:06,55.0
S1,2027-01-06 08:09,92.6
M2,2027-01-06 08:11,136.7
H2,2027-01-06 08:23,5.4
H1,2027-01-06 08:24,5.0
R1,2027-01-06 08:38,51.5
S1,2027-01-06 08:57,88.2
M1,2027-01-06 09:00,130.3
H1,2027-01-06 09:02,5.3
M2,2027-01-06 09:08,128.8
H2,2027-01-06 09:16,5.2
S1,2027-01-06 09:28,86.2
R1,2027-01-06 09:47,43.4
M2,2027-01-06 09:48,125.2
H2,2027-01-06 10:01,5.1
M1,2027-01-06 10:03,126.1
H1,2027-01-06 10:11,4.7
S1,2027-01-06 10:26,82.5
M2,2027-01-06 10:35,121.1
H1,2027-01-06 10:56,4.7
S1,2027-01-06 10:56,81.6
R1,2027-01-06 10:57,139.5
H2,2027-01-06 10:59,5.2
M1,2027-01-06 11:06,121.6
S1,2027-01-06 11:29,158.0
R1,2027-01-06 11:33,136.5
H1,2027-01-06 11:37,5.2
M2,2027-01-06 11:39,116.6
H2,2027-01-06 12:04,4.7
M2,2027-01-06 12:09,114.0
M1,2027-01-06 12:15,117.9
S1,2027-01-06 12:18,155.8
H1,2027-01-06 12:37,5.2
M2,2027-01-06 12:41,112.0
R1,2027-01-06 12:43,131.4
H2,2027-01-06 12:50,4.6
M1,2027-01-06 13:01,114.7
S1,2027-01-06 13:05,152.4
R1,2027-01-06 13:31,127.5
H2,2027-01-06 13:33,5.4
H1,2027-01-06 13:34,5.0
M2,2027-01-06 13:44,106.5
M1,2027-01-06 13:51,111.4
S1,2027-01-06 13:59,150.3
R1,2027-01-06 14:16,123.7
M1,2027-01-06 14:22,109.9
H1,2027-01-06 14:38,5.5
H2,2027-01-06 14:43,4.5
S1,2027-01-06 14:43,148.5
M2,2027-01-06 14:47,101.8
R1,2027-01-06 14:47,121.6
H2,2027-01-06 15:14,5.4
R1,2027-01-06 15:21,117.4
S1,2027-01-06 15:21,145.6
H1,2027-01-06 15:30,113.5
M1,2027-01-06 15:31,104.2
H2,2027-01-06 15:48,35.1
M2,2027-01-06 15:57,95.0
H1,2027-01-06 16:02,110.7
S1,2027-01-06 16:04,142.7
R1,2027-01-06 16:15,111.9
S1,2027-01-06 16:37,139.8
M1,2027-01-06 16:41,98.2
H1,2027-01-06 16:48,102.7
M2,2027-01-06 16:57,87.4
H2,2027-01-06 16:58,79.0
R1,2027-01-06 17:08,104.1
H1,2027-01-06 17:19,95.2
M2,2027-01-06 17:28,81.3
M1,2027-01-06 17:29,92.0
H2,2027-01-06 17:34,74.3
S1,2027-01-06 17:45,131.7
R1,2027-01-06 17:48,98.4
M2,2027-01-06 18:01,75.8
H2,2027-01-06 18:15,68.8
H1,2027-01-06 18:22,80.9
M1,2027-01-06 18:30,85.6
R1,2027-01-06 18:50,90.9
S1,2027-01-06 18:52,126.4
M2,2027-01-06 19:11,67.4
H2,2027-01-06 19:16,63.9
R1,2027-01-06 19:26,87.8
H1,2027-01-06 19:27,70.1
M1,2027-01-06 19:40,81.3
S1,2027-01-06 19:47,123.5
H2,2027-01-06 20:10,60.9
M2,2027-01-06 20:15,64.3
H1,2027-01-06 20:26,66.4
R1,2027-01-06 20:36,84.4
M1,2027-01-06 20:48,78.9
H2,2027-01-06 20:50,59.8
S1,2027-01-06 20:55,122.3
M2,2027-01-06 21:01,62.6
H1,2027-01-06 21:04,65.1
R1,2027-01-06 21:21,83.3
S1,2027-01-06 21:34,121.7
M1,2027-01-06 21:35,78.4
M2,2027-01-06 21:37,62.8
H1,2027-01-06 21:40,64.7
H2,2027-01-06 21:59,59.3
R1,2027-01-06 22:00,81.5
M2,2027-01-06 22:13,61.9
H1,2027-01-06 22:16,64.9
S1,2027-01-06 22:23,121.5
M1,2027-01-06 22:32,78.6
H2,2027-01-06 22:53,59.5
H1,2027-01-06 23:01,64.5
M2,2027-01-06 23:08,62.2
R1,2027-01-06 23:10,80.4
S1,2027-01-06 23:20,121.5
M1,2027-01-06 23:39,78.5
H1,2027-01-06 23:42,63.9
H2,2027-01-06 23:49,59.1
R1,2027-01-06 23:56,79.5
S1,2027-01-06 23:56,121.1
H1,2027-01-07 00:00,64.6
H2,2027-01-07 00:00,59.0
M1,2027-01-07 00:00,77.7
M2,2027-01-07 00:00,62.4
R1,2027-01-07 00:00,79.3
S1,2027-01-07 00:00,121.1
