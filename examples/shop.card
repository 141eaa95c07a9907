# The head travels at 200 mm/s, and an engraving's lines are 0.1 mm apart.
machine travel=200,spacing=0.1

material plywood-3mm
  cut      power=40..90,speed=5..30,passes=1..3     defaults power=70,speed=12,passes=1
  score    power=5..30,speed=50..200,passes=1..2    defaults power=15,speed=100,passes=1
  engrave  power=10..50,speed=100..400,passes=1..2  defaults power=25,speed=300,passes=1

# Slate can be marked, but not cut. Members choose their own power.
material slate
  engrave  power=20..60,speed=100..300,passes=1     defaults speed=200,passes=1
