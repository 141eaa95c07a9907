Material: plywood-3mm

Step  Outline          Line  Operation  Power  Speed  Passes  Start    Seconds
   1  coaster[1].logo     6  engrave       25    300       1  35,40       20.0
   2  coaster[1].edge     5  cut           70     12       1  95,50       23.6
   3  coaster[2].logo     6  engrave       25    300       1  130,40      20.0
   4  coaster[2].edge     5  cut           70     12       1  190,50      23.6
   5  coaster[3].logo     6  engrave       25    300       1  35,135      20.0
   6  coaster[3].edge     5  cut           70     12       1  95,145      23.6
   7  coaster[4].logo     6  engrave       25    300       1  130,135     20.0
   8  coaster[4].edge     5  cut           70     12       1  190,145     23.6

Travel: 546.0 mm in 2.7 s
Estimated time: 2 min 57 s
