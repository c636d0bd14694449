# A density perturbation in an annulus. It turns with the plasma, diffuses, and is driven by the
# drift that a given potential causes across the background gradient.
parameter D, Omega, B, dr, dtheta
axis r: 65 points, spacing dr, fixed
axis theta: 128 points, spacing dtheta, periodic
parameter r(r), n_0(r), L_n(r)
accuracy 2
field phi, v_r, n

v_r = -dphi/dtheta / (r * B)
dn/dt = -Omega * dn/dtheta + n_0 / L_n * v_r
  + D * (d2n/dr2 + dn/dr / r + d2n/dtheta2 / r^2)
