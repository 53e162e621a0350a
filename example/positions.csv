station,date,east_mm,north_mm,up_mm
DEMO,2008-09-01,-0.9,-1.2,1.9
DEMO,2008-09-02,-0.1,1.8,2.3
DEMO,2008-09-03,-0.3,1.0,1.0
DEMO,2008-09-04,-0.3,1.2,-1.6
DEMO,2008-09-05,2.4,1.3,-0.7
DEMO,2008-09-06,0.4,1.3,-3.9
DEMO,2008-09-07,0.6,-0.9,1.1
DEMO,2008-09-08,0.7,2.0,-0.0
DEMO,2008-09-09,0.8,2.1,-1.5
DEMO,2008-09-10,2.2,0.4,-2.6
DEMO,2008-09-11,1.9,1.4,-0.6
DEMO,2008-09-12,2.8,2.5,-1.1
DEMO,2008-09-13,0.7,0.9,0.5
DEMO,2008-09-14,0.6,1.7,1.2
DEMO,2008-09-15,1.7,1.2,1.9
DEMO,2008-09-16,0.7,0.4,0.1
DEMO,2008-09-17,1.3,2.4,2.7
DEMO,2008-09-18,1.0,0.3,5.6
DEMO,2008-09-19,2.3,2.4,-1.9
DEMO,2008-09-20,1.9,2.5,6.3
DEMO,2008-09-21,1.7,1.7,1.4
DEMO,2008-09-22,2.5,1.5,3.2
DEMO,2008-09-23,2.3,3.2,1.2
DEMO,2008-09-24,1.7,0.8,3.0
DEMO,2008-09-25,0.7,0.9,3.4
DEMO,2008-09-26,4.4,0.1,0.2
DEMO,2008-09-27,2.7,2.1,7.5
DEMO,2008-09-28,3.5,1.9,6.5
DEMO,2008-09-29,4.0,3.1,-0.2
DEMO,2008-09-30,3.7,4.6,2.9
DEMO,2008-10-01,4.1,1.2,1.2
DEMO,2008-10-02,2.8,3.3,8.2
DEMO,2008-10-03,2.9,3.6,5.0
DEMO,2008-10-04,2.9,3.4,3.0
DEMO,2008-10-05,4.1,2.2,5.3
DEMO,2008-10-06,4.6,3.2,2.0
DEMO,2008-10-07,2.2,1.9,6.7
DEMO,2008-10-08,4.2,2.7,6.5
DEMO,2008-10-09,4.6,2.3,2.8
DEMO,2008-10-10,4.8,3.5,2.0
DEMO,2008-10-11,3.5,0.1,1.3
DEMO,2008-10-12,2.3,4.4,6.6
DEMO,2008-10-13,4.1,3.3,1.4
DEMO,2008-10-14,4.9,4.3,6.0
DEMO,2008-10-15,6.6,4.8,5.8
DEMO,2008-10-16,5.8,3.7,3.4
DEMO,2008-10-17,7.0,3.0,0.8
DEMO,2008-10-18,4.4,4.7,0.8
DEMO,2008-10-19,5.5,6.2,5.3
DEMO,2008-10-20,6.4,2.4,2.7
DEMO,2008-10-21,4.3,5.2,5.5
DEMO,2008-10-22,6.9,4.7,6.7
DEMO,2008-10-23,3.9,4.1,10.9
DEMO,2008-10-24,4.2,4.0,4.7
DEMO,2008-10-25,4.6,3.7,4.4
DEMO,2008-10-26,5.5,4.6,3.0
DEMO,2008-10-27,7.3,2.1,1.5
DEMO,2008-10-28,5.7,4.3,3.3
DEMO,2008-10-29,5.0,3.1,9.0
DEMO,2008-10-30,5.6,4.3,-2.8
DEMO,2008-10-31,5.6,5.4,5.9
DEMO,2008-11-01,6.4,4.0,9.0
DEMO,2008-11-02,8.2,4.3,6.9
DEMO,2008-11-03,8.2,5.3,8.6
DEMO,2008-11-04,4.5,3.2,5.5
DEMO,2008-11-05,7.7,4.9,7.4
DEMO,2008-11-06,7.4,6.1,4.8
DEMO,2008-11-07,7.7,5.6,3.9
DEMO,2008-11-08,6.8,5.4,10.6
DEMO,2008-11-09,7.8,5.9,-1.6
DEMO,2008-11-10,8.6,6.6,3.7
DEMO,2008-11-11,9.0,4.6,4.0
DEMO,2008-11-12,6.9,5.1,-0.3
DEMO,2008-11-13,7.1,4.7,1.3
DEMO,2008-11-14,8.1,5.7,6.5
DEMO,2008-11-15,5.2,4.9,4.7
DEMO,2008-11-16,7.5,5.5,5.6
DEMO,2008-11-17,6.3,7.2,96.0
DEMO,2008-11-18,6.4,6.1,4.3
DEMO,2008-11-19,8.3,6.9,5.8
DEMO,2008-11-20,8.7,6.5,0.7
DEMO,2008-11-21,7.0,6.8,8.9
DEMO,2008-11-22,7.0,6.4,8.3
DEMO,2008-11-23,8.2,5.3,3.7
DEMO,2008-11-24,9.2,7.3,10.3
DEMO,2008-11-25,8.4,6.7,8.1
DEMO,2008-11-26,9.1,7.4,3.9
DEMO,2008-11-27,9.0,3.9,9.2
DEMO,2008-11-28,7.8,7.5,8.4
DEMO,2008-11-29,8.9,6.0,8.2
DEMO,2008-11-30,9.3,7.0,8.4
DEMO,2008-12-01,10.4,7.1,0.4
DEMO,2008-12-02,9.8,7.4,9.5
DEMO,2008-12-03,8.5,5.6,8.7
DEMO,2008-12-04,9.4,7.3,10.5
DEMO,2008-12-05,8.5,5.9,5.6
DEMO,2008-12-06,10.8,6.3,5.9
DEMO,2008-12-07,9.7,6.6,3.6
DEMO,2008-12-08,9.3,4.9,9.9
DEMO,2008-12-09,10.1,7.6,2.2
DEMO,2008-12-10,10.9,8.0,4.1
DEMO,2008-12-11,8.9,6.4,4.3
DEMO,2008-12-12,9.9,7.9,5.3
DEMO,2008-12-13,10.1,6.1,2.8
DEMO,2008-12-14,9.4,7.7,5.9
DEMO,2008-12-15,9.3,8.9,7.0
DEMO,2008-12-16,13.3,6.9,5.8
DEMO,2008-12-17,10.4,6.9,4.5
DEMO,2008-12-18,11.0,7.1,-1.2
DEMO,2008-12-19,10.8,8.2,9.9
DEMO,2008-12-20,11.9,7.5,3.9
DEMO,2008-12-21,11.0,8.2,4.1
DEMO,2008-12-22,11.0,6.1,4.0
DEMO,2008-12-23,13.9,9.0,3.1
DEMO,2008-12-24,10.2,8.4,0.8
DEMO,2008-12-25,11.8,8.3,4.8
DEMO,2008-12-26,11.2,9.1,1.5
DEMO,2008-12-27,10.4,9.6,2.0
DEMO,2008-12-28,10.9,8.7,-1.7
DEMO,2008-12-29,10.8,8.1,6.3
DEMO,2008-12-30,11.2,9.5,2.5
DEMO,2008-12-31,11.0,6.5,4.6
DEMO,2009-01-01,12.1,7.9,3.7
DEMO,2009-01-02,12.0,8.2,1.0
DEMO,2009-01-03,13.4,7.4,5.1
DEMO,2009-01-04,11.0,8.3,2.1
DEMO,2009-01-05,12.9,9.4,0.5
DEMO,2009-01-06,12.3,8.7,0.7
DEMO,2009-01-07,11.7,6.9,-0.6
DEMO,2009-01-08,13.3,7.7,0.4
DEMO,2009-01-09,13.6,7.3,1.8
DEMO,2009-01-10,12.8,9.9,-1.9
DEMO,2009-01-11,11.5,9.1,-0.3
DEMO,2009-01-12,11.9,6.9,2.8
DEMO,2009-01-13,13.1,7.7,2.5
DEMO,2009-01-14,11.2,6.6,-0.6
DEMO,2009-01-15,13.7,8.2,-1.8
DEMO,2009-01-16,14.1,9.0,1.9
DEMO,2009-01-17,13.3,9.1,4.4
DEMO,2009-01-18,13.2,9.2,-1.3
DEMO,2009-01-19,13.0,8.6,-4.0
DEMO,2009-01-20,14.3,9.4,5.3
DEMO,2009-01-21,13.5,7.9,1.0
DEMO,2009-01-22,14.5,7.3,4.5
DEMO,2009-01-23,13.7,8.7,2.1
DEMO,2009-01-24,12.7,9.9,5.9
DEMO,2009-01-25,13.4,7.1,2.3
DEMO,2009-01-26,13.8,8.4,7.6
DEMO,2009-01-27,14.4,10.2,0.9
DEMO,2009-01-28,15.2,8.7,-0.2
DEMO,2009-01-29,16.0,10.6,-2.8
DEMO,2009-01-30,14.7,9.9,5.6
DEMO,2009-01-31,14.6,7.7,0.1
DEMO,2009-02-01,11.9,10.3,2.2
DEMO,2009-02-02,14.6,7.0,-1.1
DEMO,2009-02-03,13.4,9.1,0.2
DEMO,2009-02-04,14.3,9.4,1.8
DEMO,2009-02-05,15.0,9.6,5.8
DEMO,2009-02-06,15.0,9.7,-0.9
DEMO,2009-02-07,14.4,9.3,2.7
DEMO,2009-02-08,15.8,8.3,2.2
DEMO,2009-02-09,15.6,8.6,8.3
DEMO,2009-02-10,15.1,8.3,-0.2
DEMO,2009-02-11,16.8,8.3,3.4
DEMO,2009-02-12,14.5,9.9,4.6
DEMO,2009-02-13,14.5,10.2,0.1
DEMO,2009-02-14,16.9,9.1,2.3
DEMO,2009-02-15,14.4,9.3,6.6
DEMO,2009-02-16,16.3,10.2,-8.6
DEMO,2009-02-17,15.7,9.0,-4.5
DEMO,2009-02-18,16.4,9.7,-2.7
DEMO,2009-02-19,13.7,9.8,-7.2
DEMO,2009-02-20,16.3,8.2,2.2
DEMO,2009-02-21,15.7,8.6,-0.0
DEMO,2009-02-22,16.8,8.6,-2.8
DEMO,2009-02-23,18.3,9.4,6.6
DEMO,2009-02-24,14.4,8.4,3.1
DEMO,2009-02-25,15.8,10.3,2.9
DEMO,2009-02-26,16.4,8.9,0.5
DEMO,2009-02-27,16.6,7.8,1.4
DEMO,2009-02-28,16.8,9.2,-4.4
DEMO,2009-03-01,16.5,9.6,-1.2
DEMO,2009-03-02,17.3,9.6,0.7
DEMO,2009-03-03,17.4,10.4,6.3
DEMO,2009-03-04,17.4,11.5,-1.6
DEMO,2009-03-05,17.1,8.7,4.5
DEMO,2009-03-06,18.0,9.4,-2.4
DEMO,2009-03-07,15.5,8.6,-7.5
DEMO,2009-03-08,15.7,7.8,-4.7
DEMO,2009-03-09,17.9,8.4,-0.8
DEMO,2009-03-10,18.0,11.2,-6.8
DEMO,2009-03-11,16.6,9.4,-4.9
DEMO,2009-03-12,20.3,10.0,-3.5
DEMO,2009-03-13,17.0,8.9,-3.4
DEMO,2009-03-14,17.4,10.4,-3.6
DEMO,2009-03-15,17.0,9.3,-4.0
DEMO,2009-03-16,19.1,10.5,0.9
DEMO,2009-03-17,17.8,10.6,-0.2
DEMO,2009-03-18,18.6,9.0,-0.1
DEMO,2009-03-19,16.6,9.8,-1.0
DEMO,2009-03-20,12.6,8.3,3.6
DEMO,2009-03-21,12.5,9.0,-8.5
DEMO,2009-03-22,10.4,10.8,-6.8
DEMO,2009-03-23,12.7,8.6,-4.5
DEMO,2009-03-24,11.6,9.7,-5.4
DEMO,2009-03-25,12.2,10.8,-2.1
DEMO,2009-03-26,12.5,10.9,-3.0
DEMO,2009-03-27,11.9,10.6,3.5
DEMO,2009-03-28,13.8,8.4,-4.0
DEMO,2009-03-29,11.2,9.5,-3.1
DEMO,2009-03-30,12.3,8.7,-6.5
DEMO,2009-03-31,12.0,10.2,-9.2
DEMO,2009-04-01,11.7,9.3,-7.2
DEMO,2009-04-02,13.7,10.8,-4.7
DEMO,2009-04-03,12.1,11.9,-4.2
DEMO,2009-04-04,14.1,11.1,-4.5
DEMO,2009-04-05,13.8,11.7,-8.3
DEMO,2009-04-06,12.3,11.0,-6.4
DEMO,2009-04-07,11.4,10.8,-1.5
DEMO,2009-04-08,13.6,9.6,-0.1
DEMO,2009-04-09,12.9,10.4,-13.2
DEMO,2009-04-10,12.5,10.5,-4.1
DEMO,2009-04-11,14.6,11.7,-1.7
DEMO,2009-04-12,13.6,10.4,-8.4
DEMO,2009-04-13,15.4,10.7,-2.5
DEMO,2009-04-14,14.6,9.0,-4.1
DEMO,2009-04-15,11.6,9.7,-2.2
DEMO,2009-04-16,11.5,12.9,-4.1
DEMO,2009-04-17,13.9,12.1,-0.3
DEMO,2009-04-18,14.1,11.8,-10.2
DEMO,2009-04-19,20.4,10.2,-4.8
DEMO,2009-04-20,18.6,9.9,-6.7
DEMO,2009-04-21,20.3,9.4,-8.0
DEMO,2009-04-22,20.3,10.2,-5.7
DEMO,2009-04-23,21.2,9.8,-10.5
DEMO,2009-04-24,20.1,13.0,-5.7
DEMO,2009-04-25,21.3,10.7,-5.9
DEMO,2009-04-26,19.7,10.7,-10.2
DEMO,2009-04-27,21.0,10.7,-3.3
DEMO,2009-04-28,22.4,12.0,-2.4
DEMO,2009-04-29,20.2,12.7,-7.0
DEMO,2009-04-30,20.5,11.3,-5.8
DEMO,2009-05-01,21.9,10.9,-5.6
DEMO,2009-05-02,21.7,10.3,-1.5
DEMO,2009-05-03,22.4,10.2,-5.9
DEMO,2009-05-04,19.4,11.8,-4.8
DEMO,2009-05-05,22.8,10.7,-11.7
DEMO,2009-05-06,20.8,10.1,-12.6
DEMO,2009-05-07,23.2,12.0,-10.9
DEMO,2009-05-08,21.5,12.1,-3.2
DEMO,2009-05-09,22.3,9.7,-9.1
DEMO,2009-05-10,21.8,11.3,-16.6
DEMO,2009-05-11,23.5,12.0,-6.8
DEMO,2009-05-12,21.6,12.4,-5.2
DEMO,2009-05-13,21.6,10.6,-9.6
DEMO,2009-05-14,24.2,10.3,-11.6
DEMO,2009-05-15,20.7,12.7,-11.4
DEMO,2009-05-16,21.2,11.3,-14.6
DEMO,2009-05-17,21.1,12.9,-10.5
DEMO,2009-05-18,22.1,10.3,-5.6
DEMO,2009-05-19,22.2,12.0,-10.4
DEMO,2009-05-20,22.8,11.7,0.4
DEMO,2009-05-21,23.6,11.1,-12.2
DEMO,2009-05-22,21.0,11.3,-4.8
DEMO,2009-05-23,23.8,11.5,-7.1
DEMO,2009-05-24,21.8,10.2,-6.3
DEMO,2009-05-25,24.0,12.4,-4.7
DEMO,2009-05-26,23.3,11.1,-4.0
DEMO,2009-05-27,23.4,13.5,-8.2
DEMO,2009-05-28,22.4,13.2,-5.9
DEMO,2009-05-29,25.1,12.5,-8.2
DEMO,2009-05-30,23.2,10.3,-8.6
DEMO,2009-05-31,24.1,12.7,-10.6
DEMO,2009-06-01,22.6,10.4,-4.5
DEMO,2009-06-02,23.3,12.7,-5.7
DEMO,2009-06-03,24.5,12.8,-9.7
DEMO,2009-06-04,25.2,11.8,-3.2
DEMO,2009-06-05,23.9,11.5,-6.1
DEMO,2009-06-06,25.7,12.1,-5.6
DEMO,2009-06-07,23.3,12.2,-16.6
DEMO,2009-06-08,24.1,12.0,-5.6
DEMO,2009-06-09,25.3,13.0,-8.0
DEMO,2009-06-10,25.0,13.7,-4.8
DEMO,2009-06-11,25.6,14.1,-10.3
DEMO,2009-06-12,25.6,13.4,-6.2
DEMO,2009-06-13,23.7,12.4,-2.4
DEMO,2009-06-14,26.4,11.3,-3.8
DEMO,2009-06-15,22.7,13.4,-4.3
DEMO,2009-06-16,25.1,11.1,-4.5
DEMO,2009-06-17,24.8,13.4,-6.0
DEMO,2009-06-18,23.8,11.5,-6.7
DEMO,2009-06-19,25.8,13.3,-4.6
DEMO,2009-06-20,26.6,13.3,-4.4
DEMO,2009-06-21,25.2,14.7,-7.5
DEMO,2009-06-22,25.1,14.9,-6.0
DEMO,2009-06-23,26.0,15.4,-5.2
DEMO,2009-06-24,24.7,13.9,-5.1
DEMO,2009-06-25,25.8,13.8,-7.9
DEMO,2009-06-26,24.7,15.2,-4.5
DEMO,2009-06-27,26.6,13.3,-12.9
DEMO,2009-06-28,26.8,13.3,-6.2
DEMO,2009-06-29,26.7,15.3,-13.1
DEMO,2009-06-30,26.5,14.9,-4.3
DEMO,2009-07-01,27.7,14.5,-3.9
DEMO,2009-07-02,25.1,12.9,-1.8
DEMO,2009-07-03,25.3,12.9,-4.7
DEMO,2009-07-04,24.9,14.9,-9.0
DEMO,2009-07-05,27.4,13.5,-4.8
DEMO,2009-07-06,27.1,13.6,-6.5
DEMO,2009-07-07,28.0,16.6,-6.0
DEMO,2009-07-08,25.1,12.0,-6.3
DEMO,2009-07-09,26.7,15.7,-8.2
DEMO,2009-07-10,26.9,12.7,-10.6
DEMO,2009-07-11,28.6,16.4,-6.3
DEMO,2009-07-12,28.0,14.5,-10.1
DEMO,2009-07-13,27.9,16.3,-9.6
DEMO,2009-07-14,27.9,15.8,-6.8
DEMO,2009-07-15,28.4,15.4,-5.0
DEMO,2009-07-16,26.7,14.4,-1.9
DEMO,2009-07-17,28.1,15.8,-4.9
DEMO,2009-07-18,28.5,14.4,-2.0
DEMO,2009-07-19,26.0,15.9,-9.4
DEMO,2009-07-20,27.3,16.1,-3.5
DEMO,2009-07-21,28.4,14.8,-10.0
DEMO,2009-07-22,27.6,15.9,3.1
DEMO,2009-07-23,29.3,14.5,-1.8
DEMO,2009-07-24,28.8,16.8,-1.0
DEMO,2009-07-25,30.0,18.1,-6.5
DEMO,2009-07-26,27.9,15.6,-9.6
DEMO,2009-07-27,29.7,16.6,-1.7
DEMO,2009-07-28,28.7,16.8,-5.7
DEMO,2009-07-29,26.9,15.5,-3.6
DEMO,2009-07-30,28.9,14.7,-5.8
DEMO,2009-07-31,30.6,15.8,-9.0
DEMO,2009-08-01,30.5,15.6,-4.9
DEMO,2009-08-02,29.9,14.9,-2.4
DEMO,2009-08-03,30.7,15.1,-2.5
DEMO,2009-08-04,30.0,15.6,-3.0
DEMO,2009-08-05,29.5,16.1,-0.1
DEMO,2009-08-06,29.9,17.1,-6.0
DEMO,2009-08-07,30.4,16.9,-3.3
DEMO,2009-08-08,28.5,16.8,-7.7
DEMO,2009-08-09,29.7,17.0,-2.7
DEMO,2009-08-10,29.0,16.4,-7.5
DEMO,2009-08-11,31.0,16.8,-0.4
DEMO,2009-08-12,32.5,18.5,-0.8
DEMO,2009-08-13,31.3,17.5,-4.1
DEMO,2009-08-14,31.2,17.0,-1.4
DEMO,2009-08-15,30.9,15.0,-7.9
DEMO,2009-08-16,30.1,18.4,-7.1
DEMO,2009-08-17,29.7,19.4,-3.5
DEMO,2009-08-18,30.6,18.1,-4.2
DEMO,2009-08-19,31.6,18.1,-4.4
DEMO,2009-08-20,33.0,16.3,-8.5
DEMO,2009-08-21,31.2,16.8,-10.2
DEMO,2009-08-22,32.6,19.5,-1.8
DEMO,2009-08-23,31.7,19.3,4.2
DEMO,2009-08-24,31.8,18.4,-0.9
DEMO,2009-08-25,31.9,19.1,-0.8
DEMO,2009-08-26,32.5,19.1,-5.7
DEMO,2009-08-27,32.1,19.6,-4.0
DEMO,2009-08-28,32.8,19.4,3.9
DEMO,2009-08-29,33.3,18.2,-4.2
DEMO,2009-08-30,33.4,19.8,-1.1
DEMO,2009-08-31,32.7,19.0,-1.9
DEMO,2009-09-01,33.4,19.5,-3.6
DEMO,2009-09-02,31.9,18.3,-5.7
DEMO,2009-09-03,32.5,19.7,0.7
DEMO,2009-09-04,34.5,19.6,-3.6
DEMO,2009-09-05,33.4,21.2,-3.1
DEMO,2009-09-06,32.6,20.2,-6.4
DEMO,2009-09-07,33.8,18.5,-4.6
DEMO,2009-09-08,33.6,19.3,-1.5
DEMO,2009-09-09,35.0,20.5,-3.5
DEMO,2009-09-10,34.6,18.7,0.8
DEMO,2009-09-11,35.2,20.2,1.4
DEMO,2009-09-12,32.6,20.6,-2.3
DEMO,2009-09-13,35.1,20.6,-1.0
DEMO,2009-09-14,33.2,20.6,0.3
DEMO,2009-09-15,34.5,21.6,1.0
DEMO,2009-09-16,35.1,21.0,-1.7
DEMO,2009-09-17,33.1,20.5,2.6
DEMO,2009-09-18,34.7,18.8,-4.7
DEMO,2009-09-19,35.5,21.3,1.4
DEMO,2009-09-20,35.6,20.6,0.8
DEMO,2009-09-21,35.1,20.9,-4.6
DEMO,2009-09-22,34.7,23.4,-2.8
DEMO,2009-09-23,37.0,20.9,0.5
DEMO,2009-09-24,35.1,19.7,2.0
DEMO,2009-09-25,34.8,20.8,-4.3
DEMO,2009-09-26,34.9,20.7,3.6
DEMO,2009-09-27,34.2,20.4,2.1
DEMO,2009-09-28,34.5,21.3,4.4
DEMO,2009-09-29,34.1,21.8,0.1
DEMO,2009-09-30,34.8,21.1,3.5
DEMO,2009-10-01,35.5,19.9,-0.1
DEMO,2009-10-02,36.7,21.5,1.6
DEMO,2009-10-03,36.7,21.3,4.0
DEMO,2009-10-04,35.6,22.8,2.1
DEMO,2009-10-05,36.9,22.9,-1.4
DEMO,2009-10-06,35.7,21.3,2.9
DEMO,2009-10-07,35.2,23.9,4.6
DEMO,2009-10-08,35.5,22.9,-0.7
DEMO,2009-10-09,38.5,23.3,0.6
DEMO,2009-10-10,38.0,23.3,-2.8
DEMO,2009-10-11,37.0,21.2,-0.2
DEMO,2009-10-12,36.6,23.4,2.7
DEMO,2009-10-13,37.2,23.9,2.1
DEMO,2009-10-14,37.5,23.2,1.7
DEMO,2009-10-15,36.2,23.0,-1.0
DEMO,2009-10-16,38.8,22.9,0.1
DEMO,2009-10-17,38.9,21.7,-1.2
DEMO,2009-10-18,37.5,21.5,2.1
DEMO,2009-10-19,37.5,22.7,1.9
DEMO,2009-10-20,37.9,24.0,-0.2
DEMO,2009-10-21,38.7,22.9,-0.9
DEMO,2009-10-22,38.5,22.8,7.7
DEMO,2009-10-23,38.3,24.4,2.7
DEMO,2009-10-24,39.1,22.8,2.5
DEMO,2009-10-25,37.3,22.2,-1.5
DEMO,2009-10-26,39.1,22.9,6.1
DEMO,2009-10-27,38.8,22.7,-2.0
DEMO,2009-10-28,39.3,22.9,1.1
DEMO,2009-10-29,39.0,23.7,5.8
DEMO,2009-10-30,39.4,23.4,5.3
DEMO,2009-10-31,40.7,24.0,-0.4
DEMO,2009-11-01,38.9,23.7,7.2
DEMO,2009-11-02,37.7,24.9,2.1
DEMO,2009-11-03,40.4,24.6,1.9
DEMO,2009-11-04,39.2,24.4,5.2
DEMO,2009-11-05,38.7,24.5,8.7
DEMO,2009-11-06,39.8,24.8,-0.6
DEMO,2009-11-07,38.6,24.0,1.4
DEMO,2009-11-08,40.2,25.4,2.8
DEMO,2009-11-09,39.5,25.8,-2.7
DEMO,2009-11-10,41.9,26.6,-3.9
DEMO,2009-11-11,39.9,24.8,6.5
DEMO,2009-11-12,40.2,23.6,7.0
DEMO,2009-11-13,40.7,24.5,9.6
DEMO,2009-11-14,41.4,25.4,4.8
DEMO,2009-11-15,41.0,24.0,4.6
DEMO,2009-11-16,40.2,25.8,-1.6
DEMO,2009-11-17,42.7,24.8,5.3
DEMO,2009-11-18,41.4,26.0,5.8
DEMO,2009-11-19,41.6,26.4,4.2
DEMO,2009-11-20,40.6,25.9,-0.9
DEMO,2009-11-21,43.2,25.3,1.9
DEMO,2009-11-22,39.9,23.8,-2.2
DEMO,2009-11-23,40.9,24.6,8.0
DEMO,2009-11-24,41.8,24.9,7.7
DEMO,2009-11-25,42.0,24.4,1.6
DEMO,2009-11-26,41.8,25.2,5.6
DEMO,2009-11-27,41.7,25.3,2.7
DEMO,2009-11-28,42.2,24.8,-1.4
DEMO,2009-11-29,42.4,26.2,2.0
DEMO,2009-11-30,41.1,26.7,0.9
DEMO,2009-12-01,42.8,25.2,0.5
DEMO,2009-12-02,41.5,27.1,-3.2
DEMO,2009-12-03,44.3,26.1,4.8
DEMO,2009-12-04,43.2,25.8,1.1
DEMO,2009-12-05,43.2,24.7,7.3
DEMO,2009-12-06,42.0,26.6,1.3
DEMO,2009-12-07,40.2,28.8,4.1
DEMO,2009-12-08,42.5,24.8,1.4
DEMO,2009-12-09,43.7,27.5,1.2
DEMO,2009-12-10,43.9,26.5,3.5
DEMO,2009-12-11,41.1,27.0,2.5
DEMO,2009-12-12,41.5,27.1,3.7
DEMO,2009-12-13,42.6,25.5,4.1
DEMO,2009-12-14,42.9,25.6,3.8
DEMO,2009-12-15,43.6,26.0,1.6
DEMO,2009-12-16,44.0,29.1,4.4
DEMO,2009-12-17,42.6,25.9,8.0
DEMO,2009-12-18,43.2,28.2,2.5
DEMO,2009-12-19,43.0,27.3,-0.5
DEMO,2009-12-20,43.1,25.8,3.5
DEMO,2009-12-21,42.3,27.1,0.2
DEMO,2009-12-22,43.3,26.9,8.0
DEMO,2009-12-23,45.6,26.0,1.5
DEMO,2009-12-24,42.3,27.3,-2.6
DEMO,2009-12-25,44.2,26.5,11.6
DEMO,2009-12-26,44.3,26.9,4.8
DEMO,2009-12-27,44.9,27.5,1.7
DEMO,2009-12-28,44.6,26.3,3.7
DEMO,2009-12-29,43.1,25.5,2.9
DEMO,2009-12-30,44.4,25.9,2.8
DEMO,2009-12-31,45.5,26.8,2.6
DEMO,2010-01-01,44.2,28.4,7.9
DEMO,2010-01-02,45.3,27.4,3.0
DEMO,2010-01-03,45.4,26.7,1.6
DEMO,2010-01-04,46.0,26.7,4.8
DEMO,2010-01-05,44.3,28.9,2.5
DEMO,2010-01-06,44.6,26.3,3.3
DEMO,2010-01-07,46.5,25.5,-1.9
DEMO,2010-01-08,45.4,27.0,2.7
DEMO,2010-01-09,45.5,27.6,2.8
DEMO,2010-01-10,46.2,25.7,-0.6
DEMO,2010-01-11,45.0,28.4,5.4
DEMO,2010-01-12,45.3,25.8,2.6
DEMO,2010-01-13,45.0,27.6,2.0
DEMO,2010-01-14,46.5,27.8,3.4
DEMO,2010-01-15,47.3,27.8,6.2
DEMO,2010-01-16,45.1,26.7,-0.5
DEMO,2010-01-17,45.1,26.2,6.7
DEMO,2010-01-18,47.2,27.3,6.6
DEMO,2010-01-19,45.4,27.0,2.7
DEMO,2010-01-20,46.7,28.3,4.3
DEMO,2010-01-21,45.8,29.4,0.9
DEMO,2010-01-22,45.6,27.9,-0.9
DEMO,2010-01-23,47.3,28.9,2.3
DEMO,2010-01-24,47.5,27.8,0.3
DEMO,2010-01-25,48.0,27.9,-3.2
DEMO,2010-01-26,47.9,28.5,-1.1
DEMO,2010-01-27,46.4,26.8,1.6
DEMO,2010-01-28,46.0,28.3,3.2
DEMO,2010-01-29,47.0,26.5,1.1
DEMO,2010-01-30,46.6,27.0,-0.3
DEMO,2010-01-31,47.3,28.3,4.6
DEMO,2010-02-01,47.2,27.9,1.2
DEMO,2010-02-02,48.0,27.5,3.7
DEMO,2010-02-03,47.8,30.0,7.9
DEMO,2010-02-04,46.6,27.7,-5.6
DEMO,2010-02-05,49.4,28.9,-1.3
DEMO,2010-02-06,47.9,27.8,0.3
DEMO,2010-02-07,47.2,30.1,1.2
DEMO,2010-02-08,48.3,27.7,2.6
DEMO,2010-02-09,48.5,27.6,2.4
DEMO,2010-02-10,47.8,28.5,1.9
DEMO,2010-02-11,47.7,28.4,2.1
DEMO,2010-02-12,49.3,27.6,-2.3
DEMO,2010-02-13,50.0,29.8,-4.1
DEMO,2010-02-14,50.0,28.2,-2.2
DEMO,2010-02-15,48.9,30.2,0.8
DEMO,2010-02-16,51.0,28.3,-5.3
DEMO,2010-02-17,48.2,28.6,0.1
DEMO,2010-02-18,47.5,27.9,-0.1
DEMO,2010-02-19,46.8,27.9,2.1
DEMO,2010-02-20,49.8,27.8,-10.2
DEMO,2010-02-21,49.1,29.2,2.5
DEMO,2010-02-22,47.8,27.3,-3.0
DEMO,2010-02-23,47.2,28.3,0.8
DEMO,2010-02-24,49.4,28.9,-1.0
DEMO,2010-02-25,48.9,28.5,1.7
DEMO,2010-02-26,50.5,28.5,0.0
DEMO,2010-03-08,-2881.0,-654.3,-44.0
DEMO,2010-03-09,-2881.9,-654.0,-36.7
DEMO,2010-03-10,-2885.5,-654.6,-38.3
DEMO,2010-03-11,-2887.3,-655.5,-32.7
DEMO,2010-03-12,-2889.5,-656.9,-41.0
DEMO,2010-03-13,-2893.4,-656.9,-41.2
DEMO,2010-03-14,-2892.5,-656.0,-37.1
DEMO,2010-03-15,-2897.6,-654.6,-41.4
DEMO,2010-03-16,-2901.2,-656.7,-35.1
DEMO,2010-03-17,-2902.1,-656.7,-40.8
DEMO,2010-03-18,-2901.5,-656.7,-36.8
DEMO,2010-03-19,-2904.0,-657.3,-38.9
DEMO,2010-03-20,-2907.6,-658.5,-41.9
DEMO,2010-03-21,-2908.9,-657.7,-35.8
DEMO,2010-03-22,-2911.4,-658.8,-32.1
DEMO,2010-03-23,-2912.5,-659.6,-35.1
DEMO,2010-03-24,-2913.6,-659.1,-33.4
DEMO,2010-03-25,-2914.6,-659.3,-40.7
DEMO,2010-03-26,-2918.7,-659.7,-35.1
DEMO,2010-03-27,-2917.5,-660.3,-37.4
DEMO,2010-03-28,-2922.9,-657.5,-35.9
DEMO,2010-03-29,-2922.2,-659.1,-33.9
DEMO,2010-03-30,-2923.5,-659.6,-31.4
DEMO,2010-03-31,-2924.0,-659.1,-28.5
DEMO,2010-04-01,-2926.7,-660.7,-34.9
DEMO,2010-04-02,-2927.3,-659.6,-39.0
DEMO,2010-04-03,-2930.3,-658.6,-32.2
DEMO,2010-04-04,-2928.9,-659.0,-35.1
DEMO,2010-04-05,-2932.7,-660.9,-33.2
DEMO,2010-04-06,-2935.4,-658.8,-31.2
DEMO,2010-04-07,-2934.8,-662.1,-33.9
DEMO,2010-04-08,-2935.9,-660.3,-30.5
DEMO,2010-04-09,-2937.4,-659.3,-36.2
DEMO,2010-04-10,-2939.0,-662.4,-34.6
DEMO,2010-04-11,-2939.1,-661.8,-29.1
DEMO,2010-04-12,-2942.4,-662.6,-34.2
DEMO,2010-04-13,-2941.4,-660.9,-28.0
DEMO,2010-04-14,-2942.5,-661.2,-30.9
DEMO,2010-04-15,-2943.6,-660.9,-33.6
DEMO,2010-04-16,-2945.9,-661.2,-30.0
DEMO,2010-04-17,-2944.6,-661.6,-38.7
DEMO,2010-04-18,-2947.3,-662.3,-36.5
DEMO,2010-04-19,-2949.5,-662.1,-31.9
DEMO,2010-04-20,-2950.3,-662.8,-28.1
DEMO,2010-04-21,-2949.6,-662.3,-34.0
DEMO,2010-04-22,-2949.6,-661.7,-33.5
DEMO,2010-04-23,-2950.8,-662.7,-26.6
DEMO,2010-04-24,-2954.4,-661.5,-30.8
DEMO,2010-04-25,-2955.0,-663.3,-36.0
DEMO,2010-04-26,-2955.1,-662.0,-30.4
DEMO,2010-04-27,-2956.4,-662.0,-36.7
DEMO,2010-04-28,-2958.2,-664.0,-32.8
DEMO,2010-04-29,-2958.6,-663.3,-30.0
DEMO,2010-04-30,-2958.8,-663.4,-27.5
DEMO,2010-05-01,-2960.1,-662.2,-36.1
DEMO,2010-05-02,-2960.0,-664.3,-30.2
DEMO,2010-05-03,-2961.5,-661.6,-34.0
DEMO,2010-05-04,-2962.2,-662.0,-30.3
DEMO,2010-05-05,-2963.3,-663.0,-29.0
DEMO,2010-05-06,-2963.7,-663.7,-28.6
DEMO,2010-05-07,-2964.8,-665.3,-27.3
DEMO,2010-05-08,-2963.9,-663.9,-36.0
DEMO,2010-05-09,-2967.1,-663.4,-30.5
DEMO,2010-05-10,-2968.1,-664.7,-33.2
DEMO,2010-05-11,-2967.0,-665.2,-25.4
DEMO,2010-05-12,-2969.9,-664.5,-31.4
DEMO,2010-05-13,-2969.3,-663.8,-27.7
DEMO,2010-05-14,-2971.4,-664.7,-26.3
DEMO,2010-05-15,-2971.9,-663.4,-32.7
DEMO,2010-05-16,-2971.0,-664.1,-26.2
DEMO,2010-05-17,-2971.8,-662.9,-29.3
DEMO,2010-05-18,-2971.5,-663.2,-30.3
DEMO,2010-05-19,-2974.1,-664.2,-32.8
DEMO,2010-05-20,-2974.2,-663.4,-31.1
DEMO,2010-05-21,-2974.5,-663.3,-34.3
DEMO,2010-05-22,-2976.8,-664.4,-27.0
DEMO,2010-05-23,-2976.4,-666.0,-28.4
DEMO,2010-05-24,-2976.5,-664.5,-22.6
DEMO,2010-05-25,-2977.3,-665.7,-28.5
DEMO,2010-05-26,-2980.3,-664.6,-28.8
DEMO,2010-05-27,-2979.8,-662.8,-29.3
DEMO,2010-05-28,-2980.5,-664.0,-30.4
DEMO,2010-05-29,-2981.1,-663.3,-29.9
DEMO,2010-05-30,-2980.5,-662.9,-30.6
DEMO,2010-05-31,-2982.3,-664.5,-35.4
DEMO,2010-06-01,-2981.0,-663.8,-24.0
DEMO,2010-06-02,-2983.4,-665.7,-25.5
DEMO,2010-06-03,-2983.1,-663.8,-29.9
DEMO,2010-06-04,-2984.0,-665.6,-25.0
DEMO,2010-06-05,-2984.3,-665.2,-26.4
DEMO,2010-06-06,-2986.5,-663.6,-31.8
DEMO,2010-06-07,-2986.0,-665.7,-22.6
DEMO,2010-06-08,-2987.5,-663.8,-26.7
DEMO,2010-06-09,-2986.9,-664.2,-25.8
DEMO,2010-06-10,-2988.6,-663.4,-29.4
DEMO,2010-06-11,-2987.7,-665.0,-26.0
DEMO,2010-06-12,-2988.7,-664.9,-22.5
DEMO,2010-06-13,-2988.5,-665.4,-32.8
DEMO,2010-06-14,-2989.7,-665.1,-26.0
DEMO,2010-06-15,-2990.3,-666.2,-28.8
DEMO,2010-06-16,-2991.4,-662.7,-22.5
DEMO,2010-06-17,-2991.1,-664.3,-27.1
DEMO,2010-06-18,-2991.4,-665.8,-29.6
DEMO,2010-06-19,-2993.6,-665.6,-21.5
DEMO,2010-06-20,-2992.8,-665.1,-25.4
DEMO,2010-06-21,-2994.6,-664.8,-24.8
DEMO,2010-06-22,-2993.7,-665.8,-27.2
DEMO,2010-06-23,-2994.7,-664.0,-27.0
DEMO,2010-06-24,-2994.7,-665.0,-23.7
DEMO,2010-06-25,-2994.7,-664.2,-25.6
DEMO,2010-06-26,-2994.3,-664.1,-27.7
DEMO,2010-06-27,-2996.8,-664.9,-27.1
DEMO,2010-06-28,-2996.3,-662.9,-21.4
DEMO,2010-06-29,-2998.6,-664.2,-26.7
DEMO,2010-06-30,-2996.7,-663.8,-29.0
DEMO,2010-07-01,-2998.9,-665.9,-23.2
DEMO,2010-07-02,-2999.4,-663.7,-28.0
DEMO,2010-07-03,-3000.1,-664.6,-30.3
DEMO,2010-07-04,-2999.7,-666.4,-19.5
DEMO,2010-07-05,-2997.8,-664.2,-25.1
DEMO,2010-07-06,-3000.6,-664.7,-23.3
DEMO,2010-07-07,-3001.9,-665.4,-24.7
DEMO,2010-07-08,-3001.3,-666.3,-22.7
DEMO,2010-07-09,-3001.0,-664.0,-23.5
DEMO,2010-07-10,-3003.0,-664.7,-19.2
DEMO,2010-07-11,-3002.7,-665.6,-22.5
DEMO,2010-07-12,-3002.7,-665.3,-22.0
DEMO,2010-07-13,-3004.3,-664.4,-22.5
DEMO,2010-07-14,-3005.2,-664.9,-26.9
DEMO,2010-07-15,-3006.2,-664.7,-26.6
DEMO,2010-07-16,-3002.1,-665.6,-24.7
DEMO,2010-07-17,-3006.7,-665.0,-24.1
DEMO,2010-07-18,-3005.1,-665.1,-24.8
DEMO,2010-07-19,-3006.7,-665.6,-18.3
DEMO,2010-07-20,-3006.6,-665.5,-25.1
DEMO,2010-07-21,-3007.7,-664.1,-19.0
DEMO,2010-07-22,-3008.1,-664.6,-23.6
DEMO,2010-07-23,-3006.8,-665.2,-19.1
DEMO,2010-07-24,-3007.3,-663.9,-24.4
DEMO,2010-07-25,-3008.9,-664.3,-23.1
DEMO,2010-07-26,-3008.3,-663.3,-22.6
DEMO,2010-07-27,-3010.4,-664.6,-19.5
DEMO,2010-07-28,-3009.1,-664.7,-24.7
DEMO,2010-07-29,-3008.1,-664.6,-19.8
DEMO,2010-07-30,-3009.5,-666.1,-20.2
DEMO,2010-07-31,-3011.5,-662.5,-18.0
DEMO,2010-08-01,-3011.9,-664.5,-16.0
DEMO,2010-08-02,-3010.5,-663.4,-19.8
DEMO,2010-08-03,-3010.8,-663.4,-23.4
DEMO,2010-08-04,-3011.7,-663.7,-21.7
DEMO,2010-08-05,-3012.3,-664.6,-20.3
DEMO,2010-08-06,-3010.8,-665.7,-29.4
DEMO,2010-08-07,-3013.2,-664.8,-18.3
DEMO,2010-08-08,-3011.1,-663.0,-23.0
DEMO,2010-08-09,-3014.0,-664.1,-30.8
DEMO,2010-08-10,-3013.3,-664.2,-18.7
DEMO,2010-08-11,-3014.4,-665.5,-16.5
DEMO,2010-08-12,-3014.9,-663.9,-19.2
DEMO,2010-08-13,-3015.5,-662.9,-16.1
DEMO,2010-08-14,-3016.1,-664.4,-16.9
DEMO,2010-08-15,-3017.0,-663.2,-22.5
DEMO,2010-08-16,-3015.4,-663.7,-22.6
DEMO,2010-08-17,-3016.9,-663.3,-19.0
DEMO,2010-08-18,-3014.9,-662.0,-19.2
DEMO,2010-08-19,-3017.2,-663.6,-21.9
DEMO,2010-08-20,-3016.3,-662.9,-14.4
DEMO,2010-08-21,-3018.6,-662.8,-17.1
DEMO,2010-08-22,-3017.6,-664.3,-16.4
DEMO,2010-08-23,-3016.7,-662.3,-16.1
DEMO,2010-08-24,-3018.4,-663.0,-12.9
DEMO,2010-08-25,-3018.1,-663.5,-17.0
DEMO,2010-08-26,-3018.0,-664.6,-18.6
DEMO,2010-08-27,-3019.6,-665.0,-16.9
DEMO,2010-08-28,-3021.0,-665.0,-14.4
DEMO,2010-08-29,-3019.3,-662.7,-13.7
DEMO,2010-08-30,-3021.2,-662.8,-20.6
DEMO,2010-08-31,-3021.0,-662.8,-13.8
DEMO,2010-09-01,-3022.2,-663.1,-14.7
DEMO,2010-09-02,-3020.5,-662.3,-16.9
DEMO,2010-09-03,-3020.4,-661.5,-13.1
DEMO,2010-09-04,-3022.7,-663.3,-18.4
DEMO,2010-09-05,-3022.2,-661.7,-20.3
DEMO,2010-09-06,-3022.6,-660.1,-15.1
DEMO,2010-09-07,-3023.5,-662.1,-20.0
DEMO,2010-09-08,-3021.1,-660.9,-13.4
DEMO,2010-09-09,-3023.0,-661.2,-17.3
DEMO,2010-09-10,-3024.1,-661.7,-17.5
DEMO,2010-09-11,-3024.2,-663.1,-14.3
DEMO,2010-09-12,-3022.3,-661.8,-16.3
DEMO,2010-09-13,-3024.8,-660.9,-9.1
DEMO,2010-09-14,-3023.0,-660.5,-10.5
DEMO,2010-09-15,-3024.4,-663.4,-12.3
DEMO,2010-09-16,-3023.8,-660.2,-13.2
DEMO,2010-09-17,-3023.1,-660.9,-15.5
DEMO,2010-09-18,-3024.9,-662.4,-18.1
DEMO,2010-09-19,-3026.7,-662.3,-18.1
DEMO,2010-09-20,-3025.5,-662.8,-12.9
DEMO,2010-09-21,-3025.8,-661.6,-17.1
DEMO,2010-09-22,-3025.3,-664.1,-12.5
DEMO,2010-09-23,-3027.1,-661.6,-14.5
DEMO,2010-09-24,-3026.4,-662.9,-15.5
DEMO,2010-09-25,-3025.7,-662.0,-13.8
DEMO,2010-09-26,-3026.7,-663.1,-12.5
DEMO,2010-09-27,-3026.9,-661.2,-16.7
DEMO,2010-09-28,-3025.4,-664.6,-6.6
DEMO,2010-09-29,-3028.7,-663.1,-15.2
DEMO,2010-09-30,-3027.4,-661.6,-9.7
DEMO,2010-10-01,-3026.7,-661.8,-8.3
DEMO,2010-10-02,-3030.2,-661.7,-14.4
DEMO,2010-10-03,-3029.5,-662.6,-9.9
DEMO,2010-10-04,-3029.0,-662.8,-11.7
DEMO,2010-10-05,-3029.3,-661.9,-13.4
DEMO,2010-10-06,-3030.4,-661.6,-9.2
DEMO,2010-10-07,-3027.5,-661.6,-7.6
DEMO,2010-10-08,-3029.2,-660.8,-8.9
DEMO,2010-10-09,-3029.9,-662.3,-13.7
DEMO,2010-10-10,-3029.3,-660.0,-9.2
DEMO,2010-10-11,-3031.6,-661.2,-11.3
DEMO,2010-10-12,-3032.2,-663.0,-7.4
DEMO,2010-10-13,-3030.2,-661.6,-6.9
DEMO,2010-10-14,-3030.3,-661.5,-6.0
DEMO,2010-10-15,-3031.3,-661.4,-10.1
DEMO,2010-10-16,-3031.1,-661.3,-12.5
DEMO,2010-10-17,-3031.4,-662.1,-10.7
DEMO,2010-10-18,-3033.0,-660.1,-15.4
DEMO,2010-10-19,-3033.9,-660.6,-10.5
DEMO,2010-10-20,-3032.2,-661.2,-5.9
DEMO,2010-10-21,-3032.5,-661.8,-11.0
DEMO,2010-10-22,-3033.2,-660.6,-13.7
DEMO,2010-10-23,-3034.0,-662.2,-9.0
DEMO,2010-10-24,-3033.0,-660.8,-15.0
DEMO,2010-10-25,-3034.7,-660.7,-6.8
DEMO,2010-10-26,-3034.3,-659.1,-2.4
DEMO,2010-10-27,-3033.0,-661.0,-9.5
DEMO,2010-10-28,-3034.8,-660.4,-8.8
DEMO,2010-10-29,-3035.6,-662.4,-8.2
DEMO,2010-10-30,-3032.9,-659.8,-11.1
DEMO,2010-10-31,-3033.5,-661.4,-6.6
DEMO,2010-11-01,-3035.9,-660.3,-7.4
DEMO,2010-11-02,-3034.1,-658.3,-9.9
DEMO,2010-11-03,-3033.5,-660.0,-13.3
DEMO,2010-11-04,-3037.7,-661.6,-13.4
DEMO,2010-11-05,-3034.9,-659.9,-9.0
DEMO,2010-11-06,-3036.6,-659.8,-11.4
DEMO,2010-11-07,-3036.1,-659.1,-5.8
DEMO,2010-11-08,-3037.9,-659.0,-5.5
DEMO,2010-11-09,-3039.2,-659.6,-6.8
DEMO,2010-11-10,-3038.3,-659.3,-2.7
DEMO,2010-11-11,-3038.1,-660.2,-13.1
DEMO,2010-11-12,-3037.2,-661.1,-8.2
DEMO,2010-11-13,-3038.1,-661.3,-8.5
DEMO,2010-11-14,-3039.9,-662.9,-5.9
DEMO,2010-11-15,-3037.7,-659.8,-6.1
DEMO,2010-11-16,-3037.9,-660.8,-5.1
DEMO,2010-11-17,-3038.8,-659.5,-14.8
DEMO,2010-11-18,-3037.7,-660.2,-3.2
DEMO,2010-11-19,-3038.1,-660.5,-8.3
DEMO,2010-11-20,-3037.7,-659.5,-11.3
DEMO,2010-11-21,-3040.0,-660.4,-7.7
DEMO,2010-11-22,-3038.2,-660.1,0.5
DEMO,2010-11-23,-3039.8,-660.5,-3.3
DEMO,2010-11-24,-3039.7,-657.8,-5.3
DEMO,2010-11-25,-3039.8,-660.4,-4.8
DEMO,2010-11-26,-3038.1,-659.7,-5.9
DEMO,2010-11-27,-3038.6,-659.5,-8.1
DEMO,2010-11-28,-3040.1,-659.0,-7.5
DEMO,2010-11-29,-3039.5,-660.6,-3.6
DEMO,2010-11-30,-3041.1,-660.2,-6.7
DEMO,2010-12-01,-3042.1,-659.3,-4.8
DEMO,2010-12-02,-3039.7,-659.1,-8.5
DEMO,2010-12-03,-3042.1,-660.9,-8.1
DEMO,2010-12-04,-3040.8,-658.9,-0.9
DEMO,2010-12-05,-3041.8,-658.2,-3.4
DEMO,2010-12-06,-3041.2,-660.0,-9.1
DEMO,2010-12-07,-3044.1,-661.6,-9.0
DEMO,2010-12-08,-3041.9,-659.5,-9.3
DEMO,2010-12-09,-3044.3,-660.2,-5.2
DEMO,2010-12-10,-3043.4,-658.9,-8.4
DEMO,2010-12-11,-3043.1,-659.5,-6.3
DEMO,2010-12-12,-3042.5,-657.8,-6.9
DEMO,2010-12-13,-3042.6,-659.1,-7.9
DEMO,2010-12-14,-3042.7,-657.9,-6.6
DEMO,2010-12-15,-3042.2,-659.9,-8.4
DEMO,2010-12-16,-3043.1,-661.7,-7.0
DEMO,2010-12-17,-3043.7,-660.6,-4.6
DEMO,2010-12-18,-3044.1,-659.6,-6.7
DEMO,2010-12-19,-3043.4,-660.2,-12.9
DEMO,2010-12-20,-3044.6,-659.4,-8.2
DEMO,2010-12-21,-3042.9,-660.7,-4.6
DEMO,2010-12-22,-3043.7,-659.6,-4.0
DEMO,2010-12-23,-3045.3,-659.8,-3.4
DEMO,2010-12-24,-3044.6,-659.6,-1.9
DEMO,2010-12-25,-3043.1,-659.1,-5.3
DEMO,2010-12-26,-3045.0,-660.9,-7.2
DEMO,2010-12-27,-3044.0,-661.4,-6.3
DEMO,2010-12-28,-3044.7,-658.6,-9.0
DEMO,2010-12-29,-3045.9,-658.4,-4.5
DEMO,2010-12-30,-3044.9,-658.8,-9.6
DEMO,2010-12-31,-3046.6,-658.8,-4.7
DEMO,2011-01-01,-3045.9,-660.2,-5.1
DEMO,2011-01-02,-3046.3,-659.5,-5.1
DEMO,2011-01-03,-3047.6,-658.0,-5.9
DEMO,2011-01-04,-3046.1,-659.7,-4.3
DEMO,2011-01-05,-3048.1,-658.2,-5.9
DEMO,2011-01-06,-3044.7,-659.7,-3.7
DEMO,2011-01-07,-3047.8,-659.8,-8.7
DEMO,2011-01-08,-3046.4,-659.0,-4.9
DEMO,2011-01-09,-3049.2,-660.5,-3.9
DEMO,2011-01-10,-3046.7,-659.7,-6.6
DEMO,2011-01-11,-3047.5,-659.4,-6.5
DEMO,2011-01-12,-3047.1,-659.4,-6.3
DEMO,2011-01-13,-3048.2,-660.8,-11.3
DEMO,2011-01-14,-3046.8,-658.8,-6.9
DEMO,2011-01-15,-3047.1,-657.2,-4.0
DEMO,2011-01-16,-3050.9,-660.3,-9.2
DEMO,2011-01-17,-3048.9,-657.6,-1.9
DEMO,2011-01-18,-3050.0,-658.5,-6.5
DEMO,2011-01-19,-3048.0,-659.0,-7.1
DEMO,2011-01-20,-3047.6,-657.8,-9.0
DEMO,2011-01-21,-3048.6,-660.8,-8.2
DEMO,2011-01-22,-3050.1,-657.2,-7.6
DEMO,2011-01-23,-3050.4,-657.7,-7.5
DEMO,2011-01-24,-3049.7,-660.0,-7.1
DEMO,2011-01-25,-3049.4,-657.3,-4.5
DEMO,2011-01-26,-3050.2,-658.3,-1.6
DEMO,2011-01-27,-3051.3,-659.5,-6.8
DEMO,2011-01-28,-3049.3,-659.3,-9.3
DEMO,2011-01-29,-3049.7,-658.3,-7.0
DEMO,2011-01-30,-3051.6,-658.5,-5.3
DEMO,2011-01-31,-3050.3,-659.5,-5.2
DEMO,2011-02-01,-3051.8,-658.8,-13.1
DEMO,2011-02-02,-3049.2,-660.9,-2.4
DEMO,2011-02-03,-3052.3,-660.1,-8.8
DEMO,2011-02-04,-3051.4,-660.1,-10.8
DEMO,2011-02-05,-3052.6,-658.5,-0.5
DEMO,2011-02-06,-3052.9,-659.3,-7.4
DEMO,2011-02-07,-3051.7,-657.8,-9.5
DEMO,2011-02-08,-3051.3,-658.5,-11.0
DEMO,2011-02-09,-3052.6,-658.4,-7.6
DEMO,2011-02-10,-3051.1,-659.8,-7.3
DEMO,2011-02-11,-3052.8,-658.3,-6.3
DEMO,2011-02-12,-3052.8,-659.0,-4.1
DEMO,2011-02-13,-3050.6,-659.5,-5.2
DEMO,2011-02-14,-3053.7,-658.9,-4.8
DEMO,2011-02-15,-3054.5,-659.6,-7.4
DEMO,2011-02-16,-3055.0,-659.8,-7.5
DEMO,2011-02-17,-3052.0,-659.2,-4.3
DEMO,2011-02-18,-3053.6,-658.6,-4.8
DEMO,2011-02-19,-3051.6,-657.8,-9.2
DEMO,2011-02-20,-3053.7,-657.2,-6.7
DEMO,2011-02-21,-3051.8,-659.9,-9.4
DEMO,2011-02-22,-3053.4,-657.7,-1.3
DEMO,2011-02-23,-3051.2,-659.8,-5.1
DEMO,2011-02-24,-3054.2,-659.0,-8.4
DEMO,2011-02-25,-3052.6,-660.6,-11.5
DEMO,2011-02-26,-3053.8,-656.9,-8.3
DEMO,2011-02-27,-3053.0,-658.3,-5.7
DEMO,2011-02-28,-3052.4,-659.9,-11.3
DEMO,2011-03-01,-3054.8,-658.3,-6.6
DEMO,2011-03-02,-3055.2,-658.5,-10.0
DEMO,2011-03-03,-3053.8,-659.1,-11.8
DEMO,2011-03-04,-3055.9,-659.5,-7.9
DEMO,2011-03-05,-3055.3,-660.4,-9.2
DEMO,2011-03-06,-3055.1,-659.8,-13.7
DEMO,2011-03-07,-3054.4,-658.7,-4.9
DEMO,2011-03-08,-3056.6,-660.3,-10.2
DEMO,2011-03-09,-3054.4,-659.6,-5.8
DEMO,2011-03-10,-3056.9,-660.6,-4.5
DEMO,2011-03-11,-3057.1,-660.3,-4.5
DEMO,2011-03-12,-3057.6,-656.8,-11.5
DEMO,2011-03-13,-3055.3,-658.3,-9.1
DEMO,2011-03-14,-3056.6,-660.7,-6.1
DEMO,2011-03-15,-3056.4,-659.4,-13.3
DEMO,2011-03-16,-3055.5,-657.9,-13.7
DEMO,2011-03-17,-3056.4,-659.5,-13.2
DEMO,2011-03-18,-3056.5,-658.8,-8.0
DEMO,2011-03-19,-3057.5,-659.4,-12.8
DEMO,2011-03-20,-3056.6,-658.2,-6.9
DEMO,2011-03-21,-3057.4,-659.0,-11.3
DEMO,2011-03-22,-3057.7,-658.7,-8.4
DEMO,2011-03-23,-3056.3,-659.5,-7.1
DEMO,2011-03-24,-3057.8,-660.1,-12.9
DEMO,2011-03-25,-3057.4,-660.1,-12.3
DEMO,2011-03-26,-3058.8,-658.6,-14.3
DEMO,2011-03-27,-3058.9,-662.0,-11.7
DEMO,2011-03-28,-3057.0,-660.4,-5.1
DEMO,2011-03-29,-3057.8,-659.6,-11.6
DEMO,2011-03-30,-3057.4,-657.6,-11.9
DEMO,2011-03-31,-3058.5,-658.6,-12.0
DEMO,2011-04-01,-3060.1,-660.1,-7.0
DEMO,2011-04-02,-3058.3,-658.9,-14.7
DEMO,2011-04-03,-3058.7,-658.9,-7.4
DEMO,2011-04-04,-3059.3,-657.2,-11.4
DEMO,2011-04-05,-3059.0,-659.5,-13.4
DEMO,2011-04-06,-3059.8,-659.8,-10.3
DEMO,2011-04-07,-3058.1,-658.4,-14.1
DEMO,2011-04-08,-3059.6,-659.0,-10.6
DEMO,2011-04-09,-3059.9,-657.8,-11.5
DEMO,2011-04-10,-3060.6,-658.4,-11.9
DEMO,2011-04-11,-3060.6,-657.3,-13.0
DEMO,2011-04-12,-3061.3,-658.5,-13.5
DEMO,2011-04-13,-3059.8,-658.5,-13.5
DEMO,2011-04-14,-3058.7,-659.3,-9.4
DEMO,2011-04-15,-3059.1,-659.7,-14.3
DEMO,2011-04-16,-3059.6,-659.5,-12.2
DEMO,2011-04-17,-3062.0,-659.5,-15.6
DEMO,2011-04-18,-3058.5,-658.4,-8.0
DEMO,2011-04-19,-3062.8,-659.5,-8.5
DEMO,2011-04-20,-3061.0,-659.2,-14.2
DEMO,2011-04-21,-3060.9,-658.9,-18.6
DEMO,2011-04-22,-3059.5,-658.0,-11.6
DEMO,2011-04-23,-3061.1,-658.9,-14.2
DEMO,2011-04-24,-3062.0,-661.5,-10.0
DEMO,2011-04-25,-3059.4,-656.2,-14.4
DEMO,2011-04-26,-3060.3,-658.2,-17.3
DEMO,2011-04-27,-3059.9,-658.9,-14.0
DEMO,2011-04-28,-3061.7,-659.4,-6.7
DEMO,2011-04-29,-3062.8,-660.0,-15.7
DEMO,2011-04-30,-3061.4,-658.1,-7.4
DEMO,2011-05-01,-3060.9,-659.0,-12.5
DEMO,2011-05-02,-3063.0,-659.4,-15.1
DEMO,2011-05-03,-3061.5,-658.0,-12.3
DEMO,2011-05-04,-3061.6,-658.9,-12.8
DEMO,2011-05-05,-3062.7,-660.7,-10.5
DEMO,2011-05-06,-3060.3,-658.8,-13.4
DEMO,2011-05-07,-3062.4,-659.4,-10.6
DEMO,2011-05-08,-3061.8,-659.1,-8.4
DEMO,2011-05-09,-3061.1,-657.6,-11.9
DEMO,2011-05-10,-3062.0,-660.0,-11.4
DEMO,2011-05-11,-3062.6,-656.4,-13.3
DEMO,2011-05-12,-3062.7,-661.7,-11.2
DEMO,2011-05-13,-3063.8,-658.9,-12.4
DEMO,2011-05-14,-3062.4,-657.9,-14.0
DEMO,2011-05-15,-3061.9,-657.9,-14.7
DEMO,2011-05-16,-3063.3,-657.6,-15.3
DEMO,2011-05-17,-3063.9,-659.1,-15.5
DEMO,2011-05-18,-3064.7,-659.6,-17.9
DEMO,2011-05-19,-3063.6,-659.3,-17.4
DEMO,2011-05-20,-3062.4,-658.5,-16.4
DEMO,2011-05-21,-3063.5,-659.0,-11.3
DEMO,2011-05-22,-3064.4,-657.4,-9.8
DEMO,2011-05-23,-3063.7,-659.4,-15.9
DEMO,2011-05-24,-3063.7,-660.2,-12.2
DEMO,2011-05-25,-3064.9,-659.1,-10.9
DEMO,2011-05-26,-3064.6,-658.8,-10.9
DEMO,2011-05-27,-3064.7,-659.4,-11.2
DEMO,2011-05-28,-3063.4,-658.9,-14.3
DEMO,2011-05-29,-3064.4,-657.2,-8.0
DEMO,2011-05-30,-3064.5,-656.5,-12.1
DEMO,2011-05-31,-3064.2,-658.6,-14.3
DEMO,2011-06-01,-3063.8,-658.4,-9.8
DEMO,2011-06-02,-3064.0,-657.4,-12.0
DEMO,2011-06-03,-3064.8,-659.2,-16.5
DEMO,2011-06-04,-3064.2,-659.7,-13.3
DEMO,2011-06-05,-3064.6,-658.7,-10.9
DEMO,2011-06-06,-3064.5,-658.4,-17.4
DEMO,2011-06-07,-3064.8,-657.5,-16.4
DEMO,2011-06-08,-3064.7,-658.8,-7.0
DEMO,2011-06-09,-3066.2,-657.1,-14.2
DEMO,2011-06-10,-3064.8,-656.9,-17.0
DEMO,2011-06-11,-3066.7,-658.0,-11.7
DEMO,2011-06-12,-3063.9,-657.8,-15.5
DEMO,2011-06-13,-3065.8,-658.4,-13.7
DEMO,2011-06-14,-3065.0,-656.7,-7.0
DEMO,2011-06-15,-3065.0,-658.6,4.3
DEMO,2011-06-16,-3066.1,-657.5,5.0
DEMO,2011-06-17,-3065.1,-656.9,4.4
DEMO,2011-06-18,-3064.6,-657.7,-1.1
DEMO,2011-06-19,-3066.2,-658.3,5.9
DEMO,2011-06-20,-3066.8,-659.1,4.1
DEMO,2011-06-21,-3067.3,-658.0,6.7
DEMO,2011-06-22,-3066.1,-657.0,7.1
DEMO,2011-06-23,-3065.7,-658.7,6.6
DEMO,2011-06-24,-3065.8,-659.0,5.8
DEMO,2011-06-25,-3066.4,-657.1,9.2
DEMO,2011-06-26,-3067.0,-658.3,9.7
DEMO,2011-06-27,-3066.6,-658.4,11.7
DEMO,2011-06-28,-3066.7,-656.5,7.9
DEMO,2011-06-29,-3065.8,-658.7,5.7
DEMO,2011-06-30,-3066.5,-657.6,6.3
DEMO,2011-07-01,-3065.5,-657.2,5.9
DEMO,2011-07-02,-3067.6,-660.0,11.3
DEMO,2011-07-03,-3067.4,-658.3,9.8
DEMO,2011-07-04,-3067.6,-655.8,5.9
DEMO,2011-07-05,-3067.2,-655.9,4.3
DEMO,2011-07-06,-3066.3,-656.7,9.8
DEMO,2011-07-07,-3066.5,-656.2,3.9
DEMO,2011-07-08,-3068.2,-657.8,7.7
DEMO,2011-07-09,-3066.7,-655.1,4.8
DEMO,2011-07-10,-3068.0,-657.0,0.5
DEMO,2011-07-11,-3068.1,-655.1,1.1
DEMO,2011-07-12,-3067.0,-657.1,9.0
DEMO,2011-07-13,-3067.1,-655.6,6.0
DEMO,2011-07-14,-3066.3,-656.5,4.2
DEMO,2011-07-15,-3066.5,-655.6,5.3
DEMO,2011-07-16,-3067.9,-655.3,1.4
DEMO,2011-07-17,-3069.0,-657.1,4.7
DEMO,2011-07-18,-3067.1,-656.1,12.8
DEMO,2011-07-19,-3066.1,-655.3,4.9
DEMO,2011-07-20,-3067.8,-657.4,7.6
DEMO,2011-07-21,-3067.7,-655.5,3.7
DEMO,2011-07-22,-3069.1,-655.5,9.6
DEMO,2011-07-23,-3069.5,-655.7,11.0
DEMO,2011-07-24,-3069.3,-656.1,10.3
DEMO,2011-07-25,-3068.8,-654.9,6.5
DEMO,2011-07-26,-3067.5,-655.6,2.0
DEMO,2011-07-27,-3070.8,-656.4,11.6
DEMO,2011-07-28,-3068.4,-654.5,10.3
DEMO,2011-07-29,-3068.3,-657.0,6.8
DEMO,2011-07-30,-3068.0,-656.7,1.3
DEMO,2011-07-31,-3068.1,-655.9,9.7
DEMO,2011-08-01,-3069.5,-655.4,12.0
DEMO,2011-08-02,-3067.5,-656.1,8.1
DEMO,2011-08-03,-3066.6,-655.9,14.6
DEMO,2011-08-04,-3068.4,-655.3,9.6
DEMO,2011-08-05,-3070.6,-654.6,11.4
DEMO,2011-08-06,-3069.3,-654.4,6.9
DEMO,2011-08-07,-3067.6,-654.9,6.7
DEMO,2011-08-08,-3068.4,-655.8,12.5
DEMO,2011-08-09,-3066.8,-654.7,3.3
DEMO,2011-08-10,-3067.5,-656.5,7.0
DEMO,2011-08-11,-3068.0,-654.5,6.9
DEMO,2011-08-12,-3068.9,-655.8,8.3
DEMO,2011-08-13,-3068.4,-656.5,9.2
DEMO,2011-08-14,-3067.9,-653.6,11.1
DEMO,2011-08-15,-3069.8,-654.1,8.3
DEMO,2011-08-16,-3069.1,-655.5,9.4
DEMO,2011-08-17,-3069.1,-653.8,9.6
DEMO,2011-08-18,-3071.2,-653.1,13.5
DEMO,2011-08-19,-3070.7,-653.2,14.7
DEMO,2011-08-20,-3068.9,-654.4,5.8
DEMO,2011-08-21,-3069.0,-652.3,13.5
DEMO,2011-08-22,-3070.2,-655.0,16.4
DEMO,2011-08-23,-3070.4,-652.0,8.7
DEMO,2011-08-24,-3067.8,-653.0,10.9
DEMO,2011-08-25,-3069.3,-654.0,10.4
DEMO,2011-08-26,-3070.6,-654.5,10.9
DEMO,2011-08-27,-3069.3,-651.1,10.5
DEMO,2011-08-28,-3068.7,-655.9,7.8
DEMO,2011-08-29,-3069.9,-654.2,8.9
DEMO,2011-08-30,-3069.5,-654.1,14.7
DEMO,2011-08-31,-3070.1,-652.2,8.2
DEMO,2011-09-01,-3068.3,-652.7,12.9
DEMO,2011-09-02,-3069.2,-650.8,10.3
DEMO,2011-09-03,-3069.9,-652.5,16.4
DEMO,2011-09-04,-3071.2,-652.4,16.8
DEMO,2011-09-05,-3067.4,-652.0,10.4
DEMO,2011-09-06,-3069.7,-653.2,19.9
DEMO,2011-09-07,-3068.6,-651.8,15.7
DEMO,2011-09-08,-3069.5,-650.7,11.3
DEMO,2011-09-09,-3069.4,-653.7,13.3
DEMO,2011-09-10,-3069.4,-653.7,10.5
DEMO,2011-09-11,-3068.2,-650.6,8.5
DEMO,2011-09-12,-3068.1,-652.6,14.1
DEMO,2011-09-13,-3067.6,-653.8,13.1
DEMO,2011-09-14,-3069.2,-652.6,15.5
DEMO,2011-09-15,-3070.4,-651.6,6.2
DEMO,2011-09-16,-3068.9,-650.9,14.5
DEMO,2011-09-17,-3070.4,-652.3,10.8
DEMO,2011-09-18,-3069.5,-652.5,8.6
DEMO,2011-09-19,-3069.4,-653.5,14.1
DEMO,2011-09-20,-3069.6,-651.3,13.1
DEMO,2011-09-21,-3071.0,-650.6,11.7
DEMO,2011-09-22,-3070.5,-651.0,13.2
DEMO,2011-09-23,-3070.0,-652.3,10.1
DEMO,2011-09-24,-3069.4,-652.0,12.4
DEMO,2011-09-25,-3069.7,-653.4,15.4
DEMO,2011-09-26,-3071.1,-651.6,14.4
DEMO,2011-09-27,-3070.3,-652.9,13.6
DEMO,2011-09-28,-3071.4,-652.1,11.7
DEMO,2011-09-29,-3070.3,-650.4,8.8
DEMO,2011-09-30,-3070.9,-652.7,11.0
DEMO,2011-10-01,-3069.8,-651.3,17.1
DEMO,2011-10-02,-3070.5,-651.8,9.6
DEMO,2011-10-03,-3069.9,-652.0,17.0
DEMO,2011-10-04,-3069.3,-652.5,17.3
DEMO,2011-10-05,-3070.5,-650.6,15.9
DEMO,2011-10-06,-3071.1,-651.7,18.8
DEMO,2011-10-07,-3069.7,-650.7,11.2
DEMO,2011-10-08,-3069.2,-650.7,14.7
DEMO,2011-10-09,-3070.1,-650.6,19.2
DEMO,2011-10-10,-3071.9,-650.7,10.7
DEMO,2011-10-11,-3070.3,-650.6,19.2
DEMO,2011-10-12,-3070.7,-650.6,16.4
DEMO,2011-10-13,-3069.8,-650.6,15.3
DEMO,2011-10-14,-3071.6,-651.4,18.5
DEMO,2011-10-15,-3069.9,-650.5,16.7
DEMO,2011-10-16,-3070.2,-649.5,13.0
DEMO,2011-10-17,-3070.9,-650.0,16.5
DEMO,2011-10-18,-3072.3,-650.5,17.8
DEMO,2011-10-19,-3070.0,-651.6,16.2
DEMO,2011-10-20,-3070.4,-648.8,18.0
DEMO,2011-10-21,-3070.3,-647.8,19.3
DEMO,2011-10-22,-3071.4,-651.1,21.0
DEMO,2011-10-23,-3071.0,-648.9,25.0
DEMO,2011-10-24,-3070.3,-650.9,14.9
DEMO,2011-10-25,-3069.0,-650.0,19.8
DEMO,2011-10-26,-3070.7,-650.7,18.4
DEMO,2011-10-27,-3070.0,-651.3,18.7
DEMO,2011-10-28,-3069.7,-649.8,15.8
DEMO,2011-10-29,-3070.4,-649.7,17.9
DEMO,2011-10-30,-3071.1,-650.5,22.1
DEMO,2011-10-31,-3071.8,-648.2,19.5
DEMO,2011-11-01,-3071.8,-650.6,17.1
DEMO,2011-11-02,-3070.7,-647.8,22.0
DEMO,2011-11-03,-3073.2,-650.6,14.6
DEMO,2011-11-04,-3069.3,-649.2,16.9
DEMO,2011-11-05,-3071.1,-651.0,18.9
DEMO,2011-11-06,-3071.2,-648.9,21.1
DEMO,2011-11-07,-3071.2,-649.4,21.1
DEMO,2011-11-08,-3071.3,-649.1,16.7
DEMO,2011-11-09,-3071.2,-649.2,26.0
DEMO,2011-11-10,-3070.3,-649.4,20.0
DEMO,2011-11-11,-3071.1,-649.1,17.1
DEMO,2011-11-12,-3071.2,-648.7,20.2
DEMO,2011-11-13,-3069.3,-649.8,21.5
DEMO,2011-11-14,-3072.7,-648.8,20.5
DEMO,2011-11-15,-3069.9,-651.4,20.6
DEMO,2011-11-16,-3072.5,-647.5,13.7
DEMO,2011-11-17,-3071.0,-649.1,17.6
DEMO,2011-11-18,-3069.6,-648.1,17.8
DEMO,2011-11-19,-3071.7,-648.4,10.9
DEMO,2011-11-20,-3071.9,-648.0,12.6
DEMO,2011-11-21,-3072.6,-648.1,19.6
DEMO,2011-11-22,-3071.5,-648.1,20.1
DEMO,2011-11-23,-3071.1,-647.6,22.3
DEMO,2011-11-24,-3070.0,-648.4,20.3
DEMO,2011-11-25,-3071.6,-645.6,16.7
DEMO,2011-11-26,-3071.6,-647.4,21.8
DEMO,2011-11-27,-3071.7,-645.4,20.3
DEMO,2011-11-28,-3071.6,-647.9,12.7
DEMO,2011-11-29,-3072.6,-647.1,19.7
DEMO,2011-11-30,-3072.5,-646.2,17.9
DEMO,2011-12-01,-3071.8,-647.6,17.8
DEMO,2011-12-02,-3071.9,-648.4,16.6
DEMO,2011-12-03,-3070.7,-646.9,25.1
DEMO,2011-12-04,-3072.2,-647.3,24.0
DEMO,2011-12-05,-3072.1,-647.8,15.0
DEMO,2011-12-06,-3071.6,-646.2,22.5
DEMO,2011-12-07,-3071.7,-646.9,18.7
DEMO,2011-12-08,-3072.4,-648.1,19.4
DEMO,2011-12-09,-3071.1,-646.7,20.3
DEMO,2011-12-10,-3071.7,-647.1,21.8
DEMO,2011-12-11,-3071.4,-646.9,25.4
DEMO,2011-12-12,-3074.6,-646.8,23.5
DEMO,2011-12-13,-3070.5,-648.6,19.0
DEMO,2011-12-14,-3071.5,-645.8,21.8
DEMO,2011-12-15,-3072.4,-647.6,23.7
DEMO,2011-12-16,-3072.0,-648.7,19.6
DEMO,2011-12-17,-3071.3,-649.3,15.3
DEMO,2011-12-18,-3071.2,-646.0,17.9
DEMO,2011-12-19,-3071.3,-645.8,24.7
DEMO,2011-12-20,-3072.5,-647.8,15.8
DEMO,2011-12-21,-3074.7,-648.5,13.4
DEMO,2011-12-22,-3072.8,-648.1,24.7
DEMO,2011-12-23,-3072.7,-645.4,14.8
DEMO,2011-12-24,-3073.2,-647.9,16.2
DEMO,2011-12-25,-3073.1,-647.6,18.5
DEMO,2011-12-26,-3073.1,-647.0,27.7
DEMO,2011-12-27,-3072.4,-648.5,11.4
DEMO,2011-12-28,-3073.7,-647.6,19.2
DEMO,2011-12-29,-3072.1,-646.5,17.6
DEMO,2011-12-30,-3073.0,-646.2,20.7
DEMO,2011-12-31,-3073.3,-646.6,20.0
DEMO,2012-01-01,-3072.9,-647.4,17.7
DEMO,2012-01-02,-3071.8,-648.2,16.9
DEMO,2012-01-03,-3072.8,-646.2,22.7
DEMO,2012-01-04,-3073.0,-646.7,18.3
DEMO,2012-01-05,-3074.2,-646.8,17.0
DEMO,2012-01-06,-3074.1,-646.7,15.3
DEMO,2012-01-07,-3073.4,-644.4,19.5
DEMO,2012-01-08,-3072.3,-646.1,18.0
DEMO,2012-01-09,-3073.6,-647.7,18.5
DEMO,2012-01-10,-3072.9,-646.8,19.2
DEMO,2012-01-11,-3072.1,-646.2,20.0
DEMO,2012-01-12,-3073.8,-645.1,13.6
DEMO,2012-01-13,-3073.9,-647.5,24.6
DEMO,2012-01-14,-3073.8,-644.8,21.0
DEMO,2012-01-15,-3072.1,-646.9,19.8
DEMO,2012-01-16,-3072.9,-646.2,17.1
DEMO,2012-01-17,-3072.1,-648.1,17.4
DEMO,2012-01-18,-3072.7,-648.2,17.0
DEMO,2012-01-19,-3073.3,-646.9,16.2
DEMO,2012-01-20,-3075.2,-647.3,18.8
DEMO,2012-01-21,-3072.4,-647.5,19.2
DEMO,2012-01-22,-3075.1,-647.4,20.1
DEMO,2012-01-23,-3073.5,-646.8,14.7
DEMO,2012-01-24,-3072.9,-645.3,13.0
DEMO,2012-01-25,-3073.4,-647.6,21.8
DEMO,2012-01-26,-3074.0,-647.2,15.2
DEMO,2012-01-27,-3073.8,-645.1,19.4
DEMO,2012-01-28,-3072.7,-645.4,13.2
DEMO,2012-01-29,-3074.6,-646.2,14.9
DEMO,2012-01-30,-3074.3,-648.0,17.2
DEMO,2012-01-31,-3073.7,-647.9,13.3
DEMO,2012-02-01,-3073.9,-647.0,20.0
DEMO,2012-02-02,-3073.3,-648.6,20.0
DEMO,2012-02-03,-3075.5,-644.7,16.9
DEMO,2012-02-04,-3074.7,-646.7,17.4
DEMO,2012-02-05,-3076.0,-646.1,17.4
DEMO,2012-02-06,-3073.9,-645.7,12.2
DEMO,2012-02-07,-3074.9,-646.0,20.8
DEMO,2012-02-08,-3072.9,-646.3,15.1
DEMO,2012-02-09,-3072.5,-647.2,16.2
DEMO,2012-02-10,-3073.1,-645.6,10.0
DEMO,2012-02-11,-3075.6,-644.9,13.3
DEMO,2012-02-12,-3072.7,-645.7,19.6
DEMO,2012-02-13,-3073.5,-645.3,16.0
DEMO,2012-02-14,-3074.0,-645.3,12.3
DEMO,2012-02-15,-3075.8,-647.1,14.2
DEMO,2012-02-16,-3074.0,-646.4,16.8
DEMO,2012-02-17,-3074.0,-647.4,13.3
DEMO,2012-02-18,-3074.0,-646.2,13.3
DEMO,2012-02-19,-3073.8,-647.3,13.3
DEMO,2012-02-20,-3073.7,-645.6,8.7
DEMO,2012-02-21,-3073.8,-646.8,14.2
DEMO,2012-02-22,-3075.6,-648.2,15.2
DEMO,2012-02-23,-3075.0,-646.1,16.5
DEMO,2012-02-24,-3074.7,-647.5,14.8
DEMO,2012-02-25,-3074.7,-646.1,11.5
DEMO,2012-02-26,-3076.3,-646.8,12.2
DEMO,2012-02-27,-3076.6,-645.8,16.5
DEMO,2012-02-28,-3075.4,-645.1,17.9
DEMO,2012-02-29,-3073.3,-646.1,19.6
DEMO,2012-03-01,-3074.9,-646.5,10.3
DEMO,2012-03-02,-3075.3,-645.1,15.6
DEMO,2012-03-03,-3074.9,-647.1,9.6
DEMO,2012-03-04,-3074.0,-646.6,15.0
DEMO,2012-03-05,-3076.5,-646.1,16.3
DEMO,2012-03-06,-3075.0,-646.8,15.3
DEMO,2012-03-07,-3074.5,-646.3,14.3
DEMO,2012-03-08,-3073.7,-647.4,19.0
DEMO,2012-03-09,-3075.4,-645.5,13.8
DEMO,2012-03-10,-3074.7,-647.6,15.4
DEMO,2012-03-11,-3074.9,-647.3,15.2
DEMO,2012-03-12,-3074.3,-646.6,16.1
DEMO,2012-03-13,-3076.6,-646.1,14.6
DEMO,2012-03-14,-3077.3,-645.3,14.4
DEMO,2012-03-15,-3076.9,-645.1,11.7
DEMO,2012-03-16,-3076.1,-647.5,7.7
DEMO,2012-03-17,-3074.2,-647.3,14.5
DEMO,2012-03-18,-3075.0,-646.4,13.2
DEMO,2012-03-19,-3076.2,-646.7,13.2
DEMO,2012-03-20,-3075.6,-645.1,9.7
DEMO,2012-03-21,-3075.5,-647.2,12.9
DEMO,2012-03-22,-3074.1,-644.3,15.4
DEMO,2012-03-23,-3073.3,-646.5,8.1
