# Common histories for an archive in Celsius tenths.
0.1C        # read in Celsius tenths
0.5C        # read in half degrees
1C          # read in whole degrees
0.1F/0.1C   # read in Fahrenheit tenths, then converted
0.5F/0.1C   # read in half Fahrenheit degrees, then converted
1F/0.1C     # read in whole Fahrenheit degrees, then converted
1F/1C       # the same, but printed in whole Celsius degrees
0.5R/0.1C   # read in half Reaumur degrees, then converted
