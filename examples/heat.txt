# Heat flows along a rod whose ends keep their temperatures.
parameter kappa, dx
axis x: 101 points, spacing dx, fixed
accuracy 4
field T

dT/dt = kappa * d2T/dx2
