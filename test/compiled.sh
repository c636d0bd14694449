#!/bin/sh
# Compiles the statements that $PROGRAM writes, and solves equations with them.
set -eu

if ! command -v cc > /dev/null; then
  echo "there's no C compiler" > "$SKIP_FILE"
  exit 0
fi

examples=$(dirname "$0")/../examples
compile() { cc -std=c99 -Wall -Wextra -Werror "$@"; }

for example in "$examples"/*.txt; do
  "$PROGRAM" "$example" -o out
  compile -c out/formulas.c
done

# Awkward names, a high power, an unused parameter, a sum that cancels and an axis of one point.
cat > awkward <<'END'
parameter power, long, dt, unused, i_x
axis x: 4 points, spacing power^4, fixed
axis if: 1 points, spacing 1, periodic
accuracy 1
field evaluate, u, u_next, du_dt
du_dt = u - u
du/dt = long * dt * i_x * d2u/dx2 + u_next
d2evaluate/dt2 = devaluate/dx
END
"$PROGRAM" awkward -o out
compile -c out/formulas.c

# Conditions with awkward names, where only a condition has a power or uses a parameter.
cat > edges <<'END'
parameter low, set_edges, unused, u_next
axis x: 6 points, spacing 1, fixed
accuracy 2
field edge, high, u
edge = dhigh/dx
dhigh/dt = d2high/dx2 + edge
du/dt = 0
edge x low: high = low
edge x high: d2high/dx2 = 0
edge x high: u = set_edges^4 * u_next
END
"$PROGRAM" edges -o out
compile -c out/formulas.c

# The axis of one point may be fixed if nothing evolves.
sed 's/periodic/fixed/; s/^du.dt = long/evaluate = long/; /^d2evaluate/d' awkward > still
"$PROGRAM" still -o out
compile -c out/formulas.c

# A difference of nearly equal parameters keeps its digits.
cat > close <<'END'
parameter w, w0, R, R0
axis x: 1 points, spacing 1, periodic
accuracy 2
field u, v, q
v = (w - w0)^2 * u
q = (R - R0)^10
END
"$PROGRAM" close -o out
cat > close.c <<'END'
#include <math.h>
#include "out/formulas.c"

int main(void) {
  double u = 1, v, q;
  evaluate(1e11 + 1000, 1e11, 6.4, 6.2, &u, &v, &q);
  return !(v == 1e6 && fabs(q - 1.024e-7) < 1e-19);
}
END
compile close.c -o close -lm
./close || { echo "a difference of parameters lost its digits"; exit 1; }

# A sine between cold ends decays as exp(-pi^2 t).
"$PROGRAM" "$examples/heat.txt" -o out
cat > heat.c <<'END'
#include <math.h>
#include "out/formulas.c"

int main(void) {
  const double pi = acos(-1);
  double T[101] = {0}, rate[101];
  for (int i = 1; i < 100; i++) T[i] = sin(pi * i / 100);
  for (int step = 0; step < 100000; step++) {
    evaluate(1, 0.01, T, rate);
    advance(1e-6, T, rate, T);
  }
  for (int i = 0; i <= 100; i++)
    if (!(fabs(T[i] - exp(-pi * pi / 10) * sin(pi * i / 100)) < 1e-5)) return 1;
  return T[0] != 0 || T[100] != 0;
}
END
compile heat.c -o heat -lm
./heat || { echo "the rod didn't cool as it should"; exit 1; }

# A heated cylinder settles to 1 - r^2, although the rate at its center isn't finite.
"$PROGRAM" "$examples/cylinder.txt" -o out
grep -qF 'T[0] = 48.0/25.0 * T[1] - 36.0/25.0 * T[2] + 16.0/25.0 * T[3] - 3.0/25.0 * T[4];' out/formulas.c
cat > cylinder.c <<'END'
#include <math.h>
#include "out/formulas.c"

int main(void) {
  double r[33], T[33] = {0}, rate[33];
  for (int i = 0; i <= 32; i++) r[i] = i / 32.0;
  for (int step = 0; step < 50000; step++) {
    evaluate(1, 4, r, T, rate);
    advance(1, 4, r, 1e-4, T, rate, T);
  }
  for (int i = 0; i <= 32; i++)
    if (!(fabs(T[i] - (1 - r[i] * r[i])) < 1e-10)) return 1;
  return isfinite(rate[0]);
}
END
compile cylinder.c -o cylinder -lm
./cylinder || { echo "the cylinder didn't settle as it should"; exit 1; }

# A given gradient at one end, and a wall that cools at the other. The gradient keeps its digits.
cat > wall <<'END'
parameter chi, h, dr, T_wall, a, b
axis r: 5 points, spacing dr, fixed
accuracy 2
field T
dT/dt = chi * d2T/dr2
edge r low: dT/dr = a - b
edge r high: -chi*dT/dr = h*(T - T_wall)
END
"$PROGRAM" wall -o out
cat > wall.c <<'END'
#include <math.h>
#include "out/formulas.c"

static int is_set(double a, double b, double edge) {
  double T[5] = {edge, 4, 2, 3, edge};
  set_edges(1, 2, 0.5, 5, a, b, T);
  return fabs(T[0] - 11.0 / 3) < 1e-14 && T[1] == 4 && T[2] == 2 && T[3] == 3 && fabs(T[4] - 4) < 1e-14;
}

int main(void) { return !(is_set(4, 1, 9) && is_set(1e15 + 4, 1e15 + 1, INFINITY)); }
END
compile wall.c -o wall_edges -lm
./wall_edges || { echo "the wall's edges weren't set as they should be"; exit 1; }

# The later axis decides a corner, unless one of its edges is held.
cat > plate <<'END'
axis x: 4 points, spacing 1, fixed
axis y: 4 points, spacing 1, fixed
accuracy 2
field u
d2u/dt2 = d2u/dx2 + d2u/dy2
edge y low: u = 2
edge y high: du/dy = 0
edge x low: u = 1
END
"$PROGRAM" plate -o out
cat > plate.c <<'END'
#include <math.h>
#include "out/formulas.c"

int main(void) {
  double previous[4][4] = {{0}}, u[4][4], rate[4][4];
  for (int i = 0; i < 16; i++) u[i / 4][i % 4] = 10 + i;
  evaluate((void *)u, rate);
  advance(0.1, (void *)previous, (void *)u, (void *)rate, u);
  for (int j = 0; j < 4; j++)
    if (u[3][j] != 22 + j) return 1;
  return !(u[0][0] == 2 && fabs(u[0][3] - 1) < 1e-15);
}
END
compile plate.c -o corners -lm
./corners || { echo "the plate's corners weren't set as they should be"; exit 1; }

# A wave crosses a torus, by leapfrog steps. It wraps around both axes, and is back after one period.
cat > torus <<'END'
parameter dx, dy
axis x: 24 points, spacing dx, periodic
axis y: 32 points, spacing dy, periodic
accuracy 8
field u
d2u/dt2 = d2u/dx2 + d2u/dy2
END
"$PROGRAM" torus -o out
cat > wave.c <<'END'
#include <math.h>
#include "out/formulas.c"

static double wave(int i, int j, double periods) {
  return sin(2 * acos(-1) * (i / 24.0 + 2 * j / 32.0 - periods));
}

int main(void) {
  const int steps = 1000;
  static double level[2][24][32], rate[24][32];
  for (int i = 0; i < 24; i++)
    for (int j = 0; j < 32; j++) {
      level[0][i][j] = wave(i, j, 0);
      level[1][i][j] = wave(i, j, -1.0 / steps);
    }
  for (int step = 0; step < steps; step++) {
    void *current = level[step % 2], *previous = level[1 - step % 2];
    evaluate(1.0 / 24, 1.0 / 32, current, rate);
    advance(1 / sqrt(5) / steps, previous, current, (void *)rate, previous);
    for (int i = 0; i < 24; i++)
      for (int j = 0; j < 32; j++)
        if (!(fabs(level[1 - step % 2][i][j] - wave(i, j, (step + 1.0) / steps)) < 2e-5)) return 1;
  }
}
END
compile wave.c -o wave -lm
./wave || { echo "the wave didn't travel as it should"; exit 1; }

# The largest error on the grid, edges included, falls by 2^accuracy when the spacing is halved.
cat > error.c <<'END'
#include <math.h>
#include <stdio.h>
#include "out/formulas.c"

int main(void) {
  double u[STEPS + 1], v[STEPS + 1], worst = 0;
  for (int i = 0; i <= STEPS; i++) u[i] = exp((double)i / STEPS);
  evaluate(u, v);
  for (int i = 0; i <= STEPS; i++) worst = fmax(worst, fabs(v[i] - u[i]));
  printf("%.17g\n", worst);
}
END
largest_error() {
  printf 'axis x: %s points, spacing 1/%s, fixed\naccuracy %s\nfield u, v\nv = d2u/dx2\n' \
    $(($2 + 1)) "$2" "$1" > curve
  "$PROGRAM" curve -o out
  compile -DSTEPS="$2" error.c -o error -lm
  ./error
}

for accuracy in 1 2 3 4; do
  coarse=$(largest_error $accuracy 32)
  fine=$(largest_error $accuracy 64)
  awk "BEGIN { off = log($coarse / $fine) / log(2) - $accuracy; exit !(-0.1 < off && off < 0.1) }" \
    || { echo "accuracy $accuracy: the errors are $coarse and $fine"; exit 1; }
done
