# Each outline here has a mistake.
material plywood-3mm

rect    tag     10,10 90,50  op=cut,pases=2
circle  eyelet  18,30 3      op=cut,power=60,power=80
rect    label   30,20 60,40  op=engrave,power=75
