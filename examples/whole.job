# Four coasters, each finished before the next is begun.
material plywood-3mm

part coaster
  circle  edge  45,45 45     op=cut
  rect    logo  30,35 60,55  op=engrave
end

place coaster 5,5 copies=4,across=2,step=95x95,whole=yes
