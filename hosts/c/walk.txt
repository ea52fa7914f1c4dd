# A UTM zone, and a corner to find within 30 mm for 3 fixes in a row.
zone 0 0 1000000000 10000000000
corner 500000000 4650000000 30 3

# The surveyor sets off facing the wrong way, and overshoots.
fix 500003000 4649996000 900 14
fix 500001500 4649998000 3231 14
fix 500000200 4649999700 3200 12
fix 500000000 4650000150 0 12

# They're on the spot, but a tree spoils one fix, and then the receiver glitches.
fix 500000006 4650000008 1800 12
fix 500000003 4650000004 1800 45
fix -1 -1 1800 12

# The pole is steady.
fix 500000003 4650000004 1800 12
fix 499999998 4650000001 1800 11
fix 500000000 4650000000 1800 11
