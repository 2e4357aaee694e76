date,temp_c,precip_mm,sunshine_h
2027-06-01,2.1,0.0,3.7
2027-06-02,3.4,0.0,6.7
2027-06-03,5.5,3.4,0.2
2027-06-04,5.5,3.3,2.5
2027-06-05,5.7,0.0,12.5
2027-06-06,5.9,0.0,7.0
2027-06-07,5.7,0.0,5.9
2027-06-08,4.9,0.8,0.9
2027-06-09,5.0,0.0,9.4
2027-06-10,3.4,0.0,8.5
2027-06-11,4.2,6.8,1.3
2027-06-12,4.4,5.3,1.4
2027-06-13,3.2,0.0,5.4
2027-06-14,7.0,0.0,8.3
2027-06-15,8.3,23.5,0.4
2027-06-16,4.7,0.0,10.6
2027-06-17,6.0,6.6,2.3
2027-06-18,7.4,0.0,11.8
2027-06-19,5.2,0.0,8.8
2027-06-20,7.9,0.0,11.4
2027-06-21,9.0,0.0,3.6
2027-06-22,6.8,0.0,9.5
2027-06-23,9.9,2.9,2.0
2027-06-24,8.0,3.7,0.5
2027-06-25,7.5,0.0,4.3
2027-06-26,7.2,3.0,2.6
2027-06-27,8.4,0.0,11.8
2027-06-28,8.4,0.0,11.6
2027-06-29,7.0,0.0,11.8
2027-06-30,8.5,0.0,4.5
2027-07-01,8.1,4.0,1.8
2027-07-02,8.5,0.0,1.3
2027-07-03,5.7,0.0,9.9
2027-07-04,7.6,0.0,9.2
2027-07-05,6.6,0.0,10.8
2027-07-06,5.7,0.0,11.0
2027-07-07,4.2,6.0,0.2
2027-07-08,6.0,1.4,0.5
2027-07-09,5.6,1.0,0.3
2027-07-10,6.2,0.0,3.3
2027-07-11,8.1,1.7,1.0
2027-07-12,5.3,0.0,4.2
2027-07-13,9.2,0.0,7.8
2027-07-14,3.0,0.6,1.0
2027-07-15,3.7,0.1,2.9
2027-07-16,8.2,0.0,4.5
2027-07-17,7.0,0.0,12.8
2027-07-18,6.5,0.0,10.0
2027-07-19,6.2,8.9,1.6
2027-07-20,8.0,0.0,6.3
2027-07-21,7.9,0.0,11.5
2027-07-22,10.9,0.0,11.2
2027-07-23,9.1,0.0,6.6
2027-07-24,6.6,0.2,0.8
2027-07-25,6.2,0.0,7.5
2027-07-26,9.2,0.0,12.9
2027-07-27,9.9,1.5,0.6
2027-07-28,8.0,5.9,2.7
2027-07-29,8.5,0.0,11.0
2027-07-30,5.6,6.5,2.7
2027-07-31,6.4,0.0,4.8
2027-08-01,2.9,0.0,6.3
2027-08-02,5.6,0.0,7.0
2027-08-03,0.6,0.0,10.2
2027-08-04,2.9,14.1,2.4
2027-08-05,4.8,10.5,2.9
2027-08-06,4.0,0.0,4.3
2027-08-07,3.0,21.2,1.9
2027-08-08,-0.7,0.0,11.7
2027-08-09,0.7,0.0,5.1
2027-08-10,2.3,5.3,0.8
2027-08-11,5.0,0.0,4.3
2027-08-12,6.7,0.0,8.8
2027-08-13,5.2,0.0,7.2
2027-08-14,7.2,0.0,8.2
2027-08-15,5.3,3.5,0.5
2027-08-16,8.8,3.8,2.2
2027-08-17,-0.5,14.0,0.0
2027-08-18,-1.5,14.0,0.0
2027-08-19,4.0,0.0,5.5
2027-08-20,3.7,0.0,8.6
2027-08-21,7.4,0.0,12.1
2027-08-22,3.8,0.0,8.1
2027-08-23,5.0,0.0,7.5
2027-08-24,2.5,0.0,10.0
2027-08-25,2.7,0.0,12.4
2027-08-26,3.0,0.0,11.4
2027-08-27,5.9,0.8,1.3
2027-08-28,6.6,6.6,2.4
2027-08-29,6.3,0.0,4.5
2027-08-30,4.8,12.9,2.9
2027-08-31,1.5,18.3,1.2
2027-09-01,-3.8,0.0,4.6
2027-09-02,-0.8,0.0,8.2
2027-09-03,-0.1,7.7,0.1
2027-09-04,2.2,0.0,7.4
2027-09-05,4.3,0.0,8.1
2027-09-06,4.0,25.2,2.4
2027-09-07,4.5,0.2,2.3
2027-09-08,3.7,0.8,1.3
2027-09-09,6.5,1.0,2.8
2027-09-10,3.1,0.0,10.0
2027-09-11,3.4,0.0,7.3
2027-09-12,3.4,16.7,1.9
2027-09-13,3.2,0.0,3.7
2027-09-14,2.0,0.0,7.5
2027-09-15,0.6,0.0,5.7
2027-09-16,3.1,4.5,0.7
2027-09-17,3.5,1.4,0.9
2027-09-18,3.5,8.6,0.9
2027-09-19,1.5,0.0,3.2
2027-09-20,1.3,0.1,2.2
2027-09-21,-0.0,0.0,12.3
2027-09-22,-0.1,10.3,1.3
2027-09-23,-3.6,0.0,8.1
2027-09-24,-2.1,0.0,12.8
2027-09-25,-3.3,0.0,9.4
2027-09-26,1.1,0.0,6.5
2027-09-27,1.7,8.1,0.8
2027-09-28,1.5,0.5,2.5
2027-09-29,2.9,1.7,0.9
2027-09-30,-0.4,0.0,4.6
