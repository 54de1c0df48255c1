# Thirty golden rhombuses, all in red
ball 0 phi 1+phi
strut 1 r1+2
repeat icosahedral
