Station CONZ, 2010-01-01 to 2013-01-05
Days: 1093 used, 3 excluded, 5 missing

Motion                              east               north                  up
  speed (mm/year)                  33.00 +- 0.02       19.00 +- 0.02       -2.00 +- 0.02
  annual sway (mm)                  1.00                2.00                6.00
  semiannual sway (mm)        dropped: it adds too little
  Caution: settling from an earthquake long before the record may be part of the speed.

Events
  1960-05-22 earthquake
    jump (mm)                 not measurable: before the record
    settling (mm)             not measurable from this record
  2011-02-15 earthquake + 2011-02-17 antenna change
    combined jump (mm)          -2900.00 +- 0.06     -680.00 +- 0.06      -30.00 +- 0.06
    settling (mm)                 -80.00 +- 0.02       -9.00 +- 0.02       12.00 +- 0.02
      times log(1 + days since 2011-02-15 / 17.0)
  2012-03-11 antenna change
    jump (mm)                       0.00 +- 0.02        0.00 +- 0.02       15.00 +- 0.02
  2012-08-01 earthquake
    jump (mm)                 dropped: it adds too little
    settling (mm)             dropped: it adds too little
  2020-01-01 antenna change
    jump (mm)                 not measurable: after the record

Unexplained motion: none

Excluded days
  2012-03-11  an event falls on this day
  2012-08-01  an event falls on this day
  2013-01-05  the position is blank or unreadable

Station NEW, 2013-01-01 to 2013-01-01
Days: 0 used, 1 excluded, 0 missing

Not fitted: there are too few usable days.

Events
  2011-02-15 earthquake
    jump (mm)                 not measurable from this record
    settling (mm)             not measurable from this record

Excluded days
  2013-01-01  the station has too few days to fit
