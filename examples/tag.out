Material: plywood-3mm

Step  Outline  Line  Operation  Power  Speed  Passes  Start   Seconds
   1  label       6  engrave       30    300       1  30,20      20.0
   2  arrow       7  score         15    100       1  66,22       0.6
   3  bore        9  cut           70     10       1  115,30      3.1
   4  washer      8  cut           70     10       1  122,30      7.5
   5  eyelet      5  cut           70     12       1  21,30       1.6
   6  tag         4  cut           80     12       2  10,10      40.0

Travel: 252.6 mm in 1.3 s
Estimated time: 1 min 14 s
