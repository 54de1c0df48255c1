# The shadow of a four-dimensional solid that's made of 120 dodecahedra
ball 2+3phi 1+phi 0 as a
strut a b3-2
strut a y3+9 r3+6 y3+7 as b
strut b b3-11
strut b r2+4 as c
strut c b3-3
strut c y3+5 as d
strut d r3+2
strut d r2-2 b3-2
repeat full
