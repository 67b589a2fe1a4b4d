# The time as the clock changes, its offset until then, and its new offset
2027-03-14 02:00 -05:00 to -04:00
2027-11-07 02:00 -04:00 to -05:00
