# harmonics
Smooth functions on a sphere, held as weights on spherical harmonics.
