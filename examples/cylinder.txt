# A heated cylinder. Its center has no gradient, and its wall keeps its temperature.
parameter chi, S
axis r: 33 points, spacing 1/32, fixed
parameter r(r)
accuracy 4
field T

dT/dt = chi * (d2T/dr2 + dT/dr / r) + S
edge r low: r*dT/dr = 0
