#!/bin/sh
# Runs the built program, $PROGRAM, on problems beyond the usual sizes.
set -eu

expect_count() {
  [ "$1" -eq "$2" ] || { echo "expected $2 $3, but got $1"; exit 1; }
}

# The last weight of the one-sided first derivative on 101 points is -1/100.
printf 'axis x: 1000000000000 points, spacing 1, fixed\naccuracy 100\nfield u, v\nv = du/dx\n' > wide
"$PROGRAM" wide -o out
expect_count "$(grep -c '^x,' out/stencils.csv)" $((101 * 101)) weights
grep -qx 'x,1,0,0,100,100,-1,100' out/stencils.csv

# Each axis has four special points at each edge, and its interior.
cat > cube <<'END'
parameter h
axis x: 256 points, spacing h, fixed
axis y: 256 points, spacing h, fixed
axis z: 256 points, spacing h, fixed
accuracy 8
field u
du/dt = d2u/dx2 + d2u/dy2 + d2u/dz2 + d2u/dxdy + d2u/dxdz + d2u/dydz
END
"$PROGRAM" cube -o out
expect_count "$(grep -c '^ *du_dt\[.* =' out/formulas.c)" $((9 * 9 * 9)) statements

# A long equation combines into one short formula.
{
  printf 'axis x: 8 points, spacing 1, periodic\naccuracy 2\nfield u, v\nv = 0\n'
  awk 'BEGIN { for (i = 0; i < 100000; i++) print "  + du/dx" }'
} > long
"$PROGRAM" long -o out
grep -qx 'v,0,7,1,u,1,50000,1' out/formulas.csv

# Sums nest as deep as parentheses may, each raised to the highest power, and are written once each.
{
  printf 'parameter a\naxis x: 8 points, spacing 1, periodic\naccuracy 2\nfield u, v\nv = u / '
  awk 'BEGIN { for (i = 0; i < 999; i++) printf "(1 + "; printf "a"; for (i = 0; i < 999; i++) printf ")^32767" }'
} > deep
"$PROGRAM" deep -o out
expect_count "$(grep -o 'power((1.0 + ' out/formulas.c | wc -l)" 999 sums

# Conditions on the longest axis, one of a high order and one with many terms.
{
  printf 'axis x: 281474976710656 points, spacing 1, fixed\naccuracy 100\nfield u\ndu/dt = -u\n'
  printf 'edge x low: d50u/dx50 = 0\nedge x high: 0 = 1\n'
  awk 'BEGIN { for (i = 0; i < 100000; i++) print "  + du/dx" }'
} > edges
"$PROGRAM" edges -o out
expect_count "$(grep -c '^x,' out/stencils.csv)" $((150 + 101)) weights
expect_count "$(grep -c '^u,' out/formulas.csv)" $((149 + 100 + 1)) 'edge weights'

# Each axis has its own accuracy: a high one, a low one, and the highest, which nothing uses.
cat > own <<'END'
axis x: 281474976710656 points, spacing 1, fixed, accuracy 100
axis y: 3 points, spacing 1, periodic, accuracy 1
axis z: 3 points, spacing 1, fixed, accuracy 281474976710656
accuracy 281474976710656
field u
du/dt = d2u/dx dy
edge x low: du/dx = 0
END
"$PROGRAM" own -o out
expect_count "$(grep -c '^x,' out/stencils.csv)" $((101 * 101)) 'weights along x'
expect_count "$(grep -c '^y,' out/stencils.csv)" 3 'weights along y'
expect_count "$(grep -c '^u,' out/formulas.csv)" 100 'edge weights'

# The widest stencils that a fixed axis may have.
printf 'axis x: 300 points, spacing 1, fixed\naccuracy 255\nfield u\ndu/dt = du/dx\nedge x low: du/dx = 0\n' > widest
"$PROGRAM" widest -o out
grep -qx 'x,1,0,0,255,255,1,255' out/stencils.csv

# All but the last two of 50,000 terms cancel, in a sum and between a condition's sides.
terms() { awk "BEGIN { for (i = 0; i < $1; i++) printf \"$2 a%d \", i }"; }
{
  printf 'axis x: 3 points, spacing 1, fixed\naccuracy 2\nfield u, v\ndu/dt = 0\nparameter c %s\n' "$(terms 50000 ,)"
  printf 'v = (%s %s) * u\n' "$(terms 50000 +)" "$(terms 49998 -)"
  printf 'edge x low: u %s = %s\n' "$(terms 49998 +)" "$(terms 50000 +)"
} > cancelling
"$PROGRAM" cancelling -o out
expect_count "$(grep -c ',(a49998 + a49999),' out/formulas.csv)" 2 'sums that are left'
