# A star in a pentagon, which closes but whose struts cross
ball 0 -phi 1+phi
strut 1 b2+5
strut 1 b3+9
repeat around r1
