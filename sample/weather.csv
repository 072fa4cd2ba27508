date,temperature_c,humidity_percent,rain_mm
2026-04-01,5.4,68,0.7
2026-04-02,6.3,70,0.1
2026-04-03,7.6,63,0.0
2026-04-04,5.2,72,0.0
2026-04-05,4.3,66,0.7
2026-04-06,7.8,72,0.0
2026-04-07,4.7,77,1.1
2026-04-08,8.1,65,0.0
2026-04-09,7.0,74,4.2
2026-04-10,4.7,74,1.7
2026-04-11,3.0,64,0.0
2026-04-12,8.3,72,0.0
2026-04-13,5.5,69,0.0
2026-04-14,4.4,70,3.1
2026-04-15,3.3,60,0.0
2026-04-16,9.0,68,0.0
2026-04-17,5.8,65,0.0
2026-04-18,3.4,69,4.6
2026-04-19,5.6,62,0.0
2026-04-20,7.5,65,0.0
2026-04-21,4.2,65,0.0
2026-04-22,4.4,78,0.4
2026-04-23,8.2,61,0.0
2026-04-24,5.8,66,1.2
2026-04-25,3.5,64,0.0
2026-04-26,8.8,60,0.0
2026-04-27,3.9,76,2.2
2026-04-28,8.7,69,0.0
2026-04-29,3.5,69,0.0
2026-04-30,3.8,72,3.0
2026-05-01,9.5,66,0.0
2026-05-02,9.5,75,0.4
2026-05-03,14.5,66,0.0
2026-05-04,11.0,66,9.5
2026-05-05,12.9,72,0.6
2026-05-06,9.4,57,0.0
2026-05-07,12.0,62,0.0
2026-05-08,9.2,65,0.0
2026-05-09,12.4,66,9.7
2026-05-10,10.0,63,0.0
2026-05-11,9.8,64,0.0
2026-05-12,13.5,70,8.6
2026-05-13,10.0,71,0.4
2026-05-14,13.7,65,2.2
2026-05-15,10.4,64,8.7
2026-05-16,10.9,67,0.0
2026-05-17,13.2,68,0.0
2026-05-18,11.1,72,3.8
2026-05-19,14.0,62,0.0
2026-05-20,13.9,68,4.6
2026-05-21,11.7,67,0.0
2026-05-22,13.3,62,0.0
2026-05-23,14.2,58,0.0
2026-05-24,10.2,67,0.0
2026-05-25,8.8,66,0.0
2026-05-26,12.5,63,9.4
2026-05-27,12.6,64,0.0
2026-05-28,13.0,63,0.0
2026-05-29,14.0,63,0.0
2026-05-30,10.0,63,0.0
2026-05-31,13.2,60,0.0
2026-06-01,17.8,65,0.0
2026-06-02,17.4,76,9.7
2026-06-03,15.3,70,0.0
2026-06-04,13.0,73,0.0
2026-06-05,15.4,66,0.0
2026-06-06,13.3,67,0.0
2026-06-07,17.9,72,14.1
2026-06-08,17.5,63,0.0
2026-06-09,15.2,65,0.0
2026-06-10,14.4,65,0.0
2026-06-11,17.6,68,0.0
2026-06-12,16.2,73,1.8
2026-06-13,15.1,73,0.0
2026-06-14,12.9,65,0.0
2026-06-15,18.1,69,0.0
2026-06-16,17.3,64,0.0
2026-06-17,13.5,73,0.0
2026-06-18,14.5,76,7.9
2026-06-19,12.5,64,0.0
2026-06-20,15.8,75,5.0
2026-06-21,16.1,70,0.0
2026-06-22,17.6,73,3.9
2026-06-23,17.7,68,2.9
2026-06-24,16.2,67,0.0
2026-06-25,18.0,74,0.0
2026-06-26,14.3,70,0.0
2026-06-27,16.2,69,0.0
2026-06-28,14.0,71,0.0
2026-06-29,16.5,64,0.0
2026-06-30,16.1,72,0.0
2026-07-01,13.1,83,0.0
2026-07-02,16.0,85,12.7
2026-07-03,17.4,89,10.3
2026-07-04,13.8,84,5.2
2026-07-05,16.5,85,8.4
2026-07-06,16.8,79,0.0
2026-07-07,15.0,93,9.3
2026-07-08,12.5,79,0.0
2026-07-09,17.3,87,7.7
2026-07-10,13.8,95,13.3
2026-07-11,17.4,95,9.6
2026-07-12,16.5,92,5.9
2026-07-13,17.4,90,15.9
2026-07-14,13.9,91,15.5
2026-07-15,13.1,92,0.2
2026-07-16,17.0,90,9.0
2026-07-17,15.7,80,0.0
2026-07-18,17.8,94,7.3
2026-07-19,15.6,82,0.0
2026-07-20,16.5,85,0.0
2026-07-21,17.4,96,14.9
2026-07-22,12.4,86,14.8
2026-07-23,13.0,90,0.0
2026-07-24,16.3,92,9.9
2026-07-25,12.9,85,8.4
2026-07-26,12.5,88,15.2
2026-07-27,13.7,94,15.9
2026-07-28,15.9,86,11.7
2026-07-29,16.3,86,0.0
2026-07-30,17.3,86,0.0
2026-07-31,17.1,91,2.5
2026-08-01,15.8,71,0.0
2026-08-02,15.0,75,0.0
2026-08-03,15.3,75,0.0
2026-08-04,16.0,75,5.7
2026-08-05,15.3,87,10.0
2026-08-06,18.6,75,2.3
2026-08-07,16.4,86,8.2
2026-08-08,18.8,76,0.0
2026-08-09,17.7,79,0.0
2026-08-10,15.8,71,0.0
2026-08-11,17.0,70,0.0
2026-08-12,18.9,74,0.0
2026-08-13,18.9,84,9.6
2026-08-14,18.4,72,0.0
2026-08-15,17.5,79,12.7
2026-08-16,16.4,74,0.0
2026-08-17,14.0,72,0.0
2026-08-18,18.8,79,0.0
2026-08-19,13.7,74,0.0
2026-08-20,19.4,74,0.0
2026-08-21,14.6,69,0.0
2026-08-22,16.8,78,0.0
2026-08-23,13.7,79,0.0
2026-08-24,19.0,86,11.6
2026-08-25,18.8,83,7.5
2026-08-26,13.9,72,0.0
2026-08-27,17.2,69,0.0
2026-08-28,19.3,69,0.0
2026-08-29,14.4,74,0.0
2026-08-30,15.6,79,11.0
2026-08-31,17.3,75,0.0
2026-09-01,14.8,92,4.2
2026-09-02,12.1,82,0.0
2026-09-03,13.7,85,0.0
2026-09-04,10.9,77,0.0
2026-09-05,14.6,84,9.1
2026-09-06,14.7,86,9.3
2026-09-07,10.5,88,6.4
2026-09-08,12.7,90,4.1
2026-09-09,9.8,86,0.0
2026-09-10,13.7,89,9.6
2026-09-11,14.6,90,2.2
2026-09-12,13.6,90,6.6
2026-09-13,14.9,82,4.7
2026-09-14,9.6,92,5.3
2026-09-15,10.8,83,0.0
2026-09-16,9.9,85,0.0
2026-09-17,10.1,91,8.7
2026-09-18,13.5,86,0.0
2026-09-19,9.2,85,2.1
2026-09-20,13.4,86,0.0
2026-09-21,11.2,76,0.0
2026-09-22,14.7,82,2.2
2026-09-23,14.9,74,0.0
2026-09-24,10.6,84,0.0
2026-09-25,12.0,77,0.0
2026-09-26,11.4,83,0.0
2026-09-27,12.2,79,0.0
2026-09-28,11.4,74,0.0
2026-09-29,9.2,76,0.0
2026-09-30,10.8,79,0.0
2026-10-01,4.2,87,0.0
2026-10-02,5.3,86,0.0
2026-10-03,8.7,81,0.0
2026-10-04,4.1,86,0.0
2026-10-05,4.1,95,0.3
2026-10-06,8.6,85,0.0
2026-10-07,8.7,90,0.0
2026-10-08,5.4,80,0.0
2026-10-09,6.7,83,0.0
2026-10-10,5.7,80,0.0
2026-10-11,7.5,89,0.0
2026-10-12,4.3,83,0.0
2026-10-13,8.4,91,7.0
2026-10-14,3.4,93,8.5
2026-10-15,3.1,94,4.2
2026-10-16,7.8,86,5.5
2026-10-17,3.8,87,0.0
2026-10-18,4.9,94,5.5
2026-10-19,7.4,88,0.0
2026-10-20,7.0,87,0.0
2026-10-21,4.5,83,0.0
2026-10-22,3.2,80,0.0
2026-10-23,8.2,81,0.0
2026-10-24,8.0,79,0.0
2026-10-25,6.6,80,0.0
2026-10-26,6.6,84,8.9
2026-10-27,5.1,79,0.0
2026-10-28,3.3,87,0.0
2026-10-29,6.7,88,2.2
2026-10-30,8.2,81,0.0
2026-10-31,7.6,86,0.0
