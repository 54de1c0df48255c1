# An icosahedron with a spike on each face, and spokes to its center
ball 0 0 0 as center
strut center r2+1 as corner
strut corner b2-2
strut corner b3+2
repeat icosahedral
