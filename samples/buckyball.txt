# Twelve pentagons and twenty hexagons, as on a football
ball 3phi 0 1
strut 1 b1-3
strut 1 b1-11
repeat icosahedral
