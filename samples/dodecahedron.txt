# Twelve pentagons, from one edge
ball 0 1+phi 1
strut 1 b1-3
repeat icosahedral
