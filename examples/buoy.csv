profile,time,latitude,longitude,position_time,surface_m,ice_top_m,ice_bottom_m,snow_m,ice_m,missing_sensors,stuck_sensors,rejected_sensors,marks
1,2027-01-01T12:00:00Z,85.1,120.5,2027-01-01T12:00:00Z,0.299,0.602,1.798,0.303,1.196,,,,ok
2,2027-01-02T12:00:00Z,85.13,120.1,2027-01-02T12:00:00Z,0.300,0.600,1.809,0.300,1.209,,12,,bad_sensors
3,2027-01-03T12:00:00Z,85.16,119.7,2027-01-03T12:00:00Z,0.299,0.601,,0.302,,17..24,12,,unclear incomplete bad_sensors
4,2027-01-04T12:00:00Z,85.19,119.3,2027-01-04T12:00:00Z,0.300,0.600,1.828,0.300,1.228,,12,,bad_sensors
5,2027-01-05T12:00:00Z,85.22,118.9,2027-01-05T12:00:00Z,0.302,0.598,,0.296,,9..24,,,unclear incomplete
6,2027-01-05T12:00:00Z,85.22,118.9,2027-01-05T12:00:00Z,,,1.838,,,1..8,12,,unclear mild incomplete bad_sensors restart clock
7,2027-01-06T12:00:00Z,85.25,118.5,2027-01-06T12:00:00Z,0.300,0.600,1.850,0.300,1.250,,12,,bad_sensors
8,2027-01-07T12:00:00Z,85.28,118.1,2027-01-07T12:00:00Z,0.300,0.599,1.849,0.299,1.250,,12,,bad_sensors
9,2027-07-20T12:00:00Z,84.02,11.3,2027-07-20T12:00:00Z,,,,,,,12,,uniform bad_sensors
