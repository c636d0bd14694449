// Cools a rod of length 1, which starts as a sine between two cold ends.
#include <math.h>
#include <stdio.h>
#include "formulas.c"

int main(void) {
  const double pi = acos(-1), kappa = 1, dx = 0.01, dt = 1e-6;
  double T[101] = {0}, dT_dt[101];
  for (int i = 1; i < 100; i++) T[i] = sin(pi * i * dx);
  for (int step = 0; step < 100000; step++) {
    evaluate(kappa, dx, T, dT_dt);
    advance(dt, T, dT_dt, T);
  }
  printf("At t = 0.1 the middle is %.4f, and should be %.4f.\n", T[50], exp(-pi * pi / 10));
}
