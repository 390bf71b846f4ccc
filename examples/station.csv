date,temperature
1871-01-01,-2.5
1871-01-02,-1.3
1871-01-03,-3.1
1871-01-04,-1.9
1871-01-05,0.0
1871-01-06,0.0
1871-01-07,2.5
1871-01-08,-1.9
1871-01-09,-1.9
1871-01-10,-4.4
1871-01-11,-5.6
1871-01-12,-5.0
1871-01-13,-3.8
1871-01-14,-2.5
1871-01-15,-1.3
1871-01-16,3.8
1871-01-17,3.1
1871-01-18,-3.1
1871-01-19,-2.5
1871-01-20,-4.4
1871-01-21,NA
1871-01-22,-1.3
1871-01-23,-2.5
1871-01-24,-7.5
1871-01-25,-5.0
1871-01-26,-5.0
1871-01-27,-6.9
1871-01-28,-7.5
1871-01-29,-6.9
1871-01-30,-5.6
1871-01-31,-5.6
1871-02-01,-3.8
1871-02-02,1.3
1871-02-03,-2.5
1871-02-04,-4.4
1871-02-05,-4.4
1871-02-06,-0.6
1871-02-07,-3.1
1871-02-08,0.6
1871-02-09,-3.8
1871-02-10,-5.6
1871-02-11,-4.4
1871-02-12,-5.6
1871-02-13,-5.6
1871-02-14,-3.1
1871-02-15,-0.6
1871-02-16,-0.6
1871-02-17,-1.7
1871-02-18,1.7
1871-02-19,1.7
1871-02-20,0.0
1871-02-21,2.8
1871-02-22,-1.1
1871-02-23,-0.6
1871-02-24,1.1
1871-02-25,0.6
1871-02-26,-1.1
1871-02-27,0.0
1871-02-28,-1.7
1871-03-01,-2.2
1871-03-02,-3.9
1871-03-03,1.1
1871-03-04,-0.6
1871-03-05,2.8
1871-03-06,2.8
1871-03-07,1.1
1871-03-08,2.8
1871-03-09,2.8
1871-03-10,2.2
1871-03-11,-1.7
1871-03-12,4.3
1871-03-13,2.8
1871-03-14,3.3
1871-03-15,5.6
1871-03-16,7.8
1871-03-17,6.7
1871-03-18,10.0
1871-03-19,2.8
1871-03-20,2.2
1871-03-21,-3.9
1871-03-22,6.15
1871-03-23,2.2
1871-03-24,6.7
1871-03-25,4.4
1871-03-26,-1.1
1871-03-27,3.9
1871-03-28,0.6
1871-03-29,-1.1
1871-03-30,0.6
1871-03-31,3.3
1871-04-01,2.8
1871-04-02,3.9
1871-04-03,-0.6
1871-04-04,6.1
1871-04-05,5.6
1871-04-06,5.6
1871-04-07,7.2
1871-04-08,7.2
1871-04-09,7.2
1871-04-10,4.4
1871-04-11,5.0
1871-04-12,6.7
1871-04-13,8.9
1871-04-14,7.8
1871-04-15,7.8
1871-04-16,8.5
1871-04-17,9.5
1871-04-18,9.0
1871-04-19,8.0
1871-04-20,6.5
1871-04-21,10.0
1871-04-22,10.0
1871-04-23,9.5
1871-04-24,17.5
1871-04-25,16.0
1871-04-26,15.5
1871-04-27,13.0
1871-04-28,9.0
1871-04-29,12.0
1871-04-30,10.5
1871-05-01,10.5
1871-05-02,12.5
1871-05-03,14.0
1871-05-04,13.0
1871-05-05,12.0
1871-05-06,16.5
1871-05-07,15.5
1871-05-08,11.0
1871-05-09,13.0
1871-05-10,12.5
1871-05-11,1?.5
1871-05-12,13.5
1871-05-13,13.5
1871-05-14,17.5
1871-05-15,16.0
1871-05-16,15.0
1871-05-17,16.5
1871-05-18,13.5
1871-05-19,15.5
1871-05-20,14.0
1871-05-21,16.5
1871-05-22,13.0
1871-05-23,14.0
1871-05-24,9.5
1871-05-25,10.0
1871-05-26,11.5
1871-05-27,13.5
1871-05-28,18.5
1871-05-29,21.0
1871-05-30,15.0
