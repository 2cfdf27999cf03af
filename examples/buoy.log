# A made-up buoy with 24 sensors, 0.1 m apart, and 8 to a line.
P,2027-01-01T12:00:00Z,85.10,120.5;
T,2027-01-01T12:00:00Z,1,-19.81,-19.81,-19.81,-19.81,-16.19,-12.62,-9.00,-8.38;
T,2027-01-01T12:00:00Z,2,-7.81,-7.19,-6.62,-6.00,-5.38,-4.81,-4.19,-3.62;
T,2027-01-01T12:00:00Z,3,-3.00,-2.38,-1.81,-1.81,-1.81,-1.81,-1.81,-1.81;
P,2027-01-02T12:00:00Z,85.13,120.1;
T,2027-01-02T12:00:00Z,1,-24.38,-24.38,-24.38,-24.38,-19.88,-15.38,-10.88,-10.12;
T,2027-01-02T12:00:00Z,2,-9.38,-8.62,-7.88,-7.12,-6.38,-5.62,-4.88,-4.12;
T,2027-01-02T12:00:00Z,3,-3.38,-2.62,-1.88,-1.81,-1.81,-1.81,-1.81,-1.81;
P,2027-01-03T12:00:00Z,85.16,119.7;
T,2027-01-03T12:00:00Z,1,-29.00,-29.00,-29.00,-29.00,-23.56,-18.19,-12.75,-11.88;
T,2027-01-03T12:00:00Z,2,-11.00,-10.06,-9.19,-7.12,-7.38,-6.50,-5.56,-4.69;
P,2027-01-04T12:00:00Z,85.19,119.3;
T,2027-01-04T12:00:00Z,1,-26.06,-26.06,-26.06,-26.06,-21.25,-16.44,-11.62,-10.81;
T,2027-01-04T12:00:00Z,2,-10.06,-9.25,-8.44,-7.12,-6.81,-6.06,-5.25,-4.44;
T,2027-01-04T12:00:00Z,3,-3.62,-2.81,-2.06,-1.81,-1.81,-1.81,-1.81,-1.81;
P,2027-01-05T12:00:00Z,85.22,118.9;
T,2027-01-05T12:00:00Z,1,-21.56,-21.56,-21.56,-21.56,-17.69,-13.75,-9.88,-9.19;
R,2027-01-05T12:00:00Z,watchdog;
T,2027-01-05T12:00:00Z,2,-8.56,-7.94,-7.25,-7.12,-5.94,-5.31,-4.69,-4.00;
T,2027-01-05T12:00:00Z,3,-3.38,-2.69,-2.06,-1.81,-1.81,-1.81,-1.81,-1.81;
P,2027-01-06T12:00:00Z,85.25,118.5;
T,2027-01-06T12:00:00Z,1,-17.06,-17.06,-17.06,-17.06,-14.06,-11.06,-8.06,-7.56;
T,2027-01-06T12:00:00Z,2,-7.06,-6.56,-6.06,-7.12,-5.06,-4.56,-4.06,-3.56;
T,2027-01-06T12:00:00Z,3,-3.06,-2.56,-2.06,-1.81,-1.81,-1.81,-1.81,-1.81;
P,2027-01-07T12:00:00Z,85.28,118.1;
T,2027-01-07T12:00:00Z,1,-20.12,-20.12,-20.12,-20.12,-16.50,-12.88,-9.31,-8.69;
T,2027-01-07T12:00:00Z,2,-8.12,-7.50,-6.88,-7.12,-5.69,-5.12,-4.50,-3.88;
T,2027-01-07T12:00:00Z,3,-3.31,-2.69,-2.12,-1.81,-1.81,-1.81,-1.81,-1.81;
P,2027-07-20T12:00:00Z,84.02,11.3;
T,2027-07-20T12:00:00Z,1,0.30,0.30,0.30,0.30,0.30,0.30,0.00,-0.11;
T,2027-07-20T12:00:00Z,2,-0.22,-0.33,-0.44,-7.12,-0.66,-0.77,-0.88,-0.99;
T,2027-07-20T12:00:00Z,3,-1.10,-1.21,-1.32,-1.43,-1.54,-1.60,-1.60,-1.60;
