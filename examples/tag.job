# A luggage tag with an eyelet, and a washer that's cut from the same sheet.
material plywood-3mm

rect     tag     10,10 90,50        op=cut,power=80,passes=2
circle   eyelet  18,30 3            op=cut
rect     label   30,20 60,40        op=engrave,power=30
polygon  arrow   66,22 84,30 66,38  op=score
circle   washer  110,30 12          op=cut,speed=10
circle   bore    110,30 5           op=cut,speed=10
