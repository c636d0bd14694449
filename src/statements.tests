import ./c_numbers { BeyondDouble }
import ./problem

fn code(text: Str) -> Text { write(Scheme(problem.parse("accuracy 2\n{text}"))) }

test "a fixed axis has statements of their own at its edges" {
  expect code("parameter dx\naxis x: 9 points, spacing dx, fixed\nfield phi, E\nE = -dphi/dx")
    .ends_with("""
      void evaluate(
          double dx,
          const double phi[9],
          double E[9]) \{
        // E
        E[0] = 1.0 / dx * (3.0/2.0 * phi[0] - 2.0 * phi[1] + 1.0/2.0 * phi[2]);
        for (long i_x = 1; i_x <= 7; i_x++)
          E[i_x] = 1.0 / dx * (1.0/2.0 * phi[i_x - 1] - 1.0/2.0 * phi[i_x + 1]);
        E[8] = 1.0 / dx * (-1.0/2.0 * phi[6] + 2.0 * phi[7] - 3.0/2.0 * phi[8]);
      }

      """)
}

const ring = "axis x: 8 points, spacing 1, periodic\n"

test "a periodic axis wraps around" {
  expect code("{ring}field u\ndu/dt = d2u/dx2")
    .contains("du_dt[i_x] = u[(i_x + 7) % 8] - 2.0 * u[i_x] + u[(i_x + 1) % 8];")
}

test "a time step leaves a fixed edge as it is" {
  expect code("axis x: 9 points, spacing 1, fixed\nfield u\ndu/dt = d2u/dx2").ends_with("""
      for (long i_x = 0; i_x <= 8; i_x++)
        if (i_x == 0 || i_x == 8)
          u_next[i_x] = u[i_x];
        else
          u_next[i_x] = u[i_x] + dt * du_dt[i_x];
    }

    """)
}

test "a second derivative in time takes a leapfrog step" {
  expect code("{ring}field u\nd2u/dt2 = d2u/dx2").ends_with("""
    void advance(
        double dt,
        const double u_previous[8],
        const double u[8],
        const double d2u_dt2[8],
        double u_next[8]) \{
      for (long i_x = 0; i_x <= 7; i_x++)
        u_next[i_x] = 2.0 * u[i_x] - u_previous[i_x] + dt * dt * d2u_dt2[i_x];
    }

    """)
}

test "a parameter that varies is an array, read at the point" {
  text = code("{ring}axis r: 3 points, spacing 1, fixed\nparameter r(r)\nfield u, v\nv = du/dr / r")
  expect text.contains("const double r[3],")
  expect text.contains("v[i_x][1] = 1.0 / r[1] * (-1.0/2.0 * u[i_x][0] + 1.0/2.0 * u[i_x][2]);")
}

test "sources, powers and sums that cancel" {
  text = code("{ring}parameter a, b, c\nfield u, v, w\nv = a^2 / b^4 * u - 3 * a + 1\nw = u - u")
  expect text.contains("v[i_x] = a * a / power(b, 4) * u[i_x]\n      - 3.0 * a\n      + 1.0;")
  expect text.contains("w[i_x] = 0;") and text.contains("(void)c;")
  expect text.contains("static double power(")
}

test "names that C or the statements use already are changed" {
  expect code(
    "{ring}parameter long, long_, i_x, du_dt\nfield u\ndu/dt = long * long_ * i_x * du_dt"
  ).contains("du_dt_[i_x_] = du_dt * i_x * long__ * long_;")
}

test "a weight that a double can't hold is refused" {
  expect code("{ring}field u, v\nv = {each("1e309", "1e-309")} * u") fails BeyondDouble {}
  expect code("{ring}field u, v\nv = 1e308 * u").contains("1{"0".repeat(308)}.0 * u")
}

test "a sum is worked out once, before it's used" {
  text = code("{ring}parameter a, b, R(x), s = R - a\nfield u, v\nv = s^2 / (1/2 + b^4) * u")
  expect text.contains("v[i_x] = power((R[i_x] - a), 2) / (1.0/2.0 + power(b, 4)) * u[i_x];")
  expect not text.contains("(void)")
}

test "a number inside a sum has to fit a double too" {
  declared = "{ring}parameter a\nfield u, v\n"
  sum = each("a + 1e309", "1 + 1e-309 * a", "1 + (a - 1e309)^2")
  expect code("{declared}v = u / ({sum})") fails BeyondDouble {}
  expect code("{declared}v = (a + 1e308)^2 * u").contains("(a + 1{"0".repeat(308)}.0)")
}

test "a parameter is declared and read with its axes in the order that they were listed" {
  text = code("{ring}axis y: 3 points, spacing 1, fixed\nparameter n(y, x)\nfield u, v\nv = n * u")
  expect text.contains("const double n[3][8],")
  expect text.contains("v[i_x][i_y] = n[i_y][i_x] * u[i_x][i_y];")
}

const plate = """
  parameter a, b
  axis x: 4 points, spacing 1, fixed
  axis y: 4 points, spacing 1, fixed
  field u, v
  d2u/dt2 = d2u/dx2 + b * d2u/dy2
  dv/dt = u
  edge y low: u = a
  edge y high: du/dy = 0
  edge x low: u = 1
  """

test "the edges are set in place, one axis after another" {
  expect code(plate).contains("""
    void set_edges(
        double a,
        double b,
        double u[4][4]) \{
      (void)b;
      // u at the low end of x
      for (long i_y = 1; i_y <= 2; i_y++)
        u[0][i_y] = 1.0;

      // u at the low end of y
      for (long i_x = 0; i_x <= 2; i_x++)
        u[i_x][0] = a;

      // u at the high end of y
      for (long i_x = 0; i_x <= 2; i_x++)
        u[i_x][3] = -1.0/3.0 * u[i_x][1] + 4.0/3.0 * u[i_x][2];
    }
    """)
}

test "a time step skips the points that a condition sets, and sets them last" {
  expect code(plate).contains("void advance(\n    double a,\n    double b,\n    double dt,\n")
  expect code(plate).ends_with("""
          if (i_x == 3)
            u_next[i_x][i_y] = u[i_x][i_y];
          else if (i_y != 0 && i_y != 3 && i_x != 0)
            u_next[i_x][i_y] = 2.0 * u[i_x][i_y] - u_previous[i_x][i_y] + dt * dt * d2u_dt2[i_x][i_y];
      for (long i_x = 0; i_x <= 3; i_x++)
        for (long i_y = 0; i_y <= 3; i_y++)
          if (i_x == 0 || i_x == 3 || i_y == 0 || i_y == 3)
            v_next[i_x][i_y] = v[i_x][i_y];
          else
            v_next[i_x][i_y] = v[i_x][i_y] + dt * dv_dt[i_x][i_y];
      set_edges(a, b, u_next);
    }

    """)
}

test "set_edges is only kept from the user's names if there's a condition" {
  rod = "axis x: 4 points, spacing 1, fixed\nparameter set_edges\nfield u\ndu/dt = set_edges\n"
  expect code(rod).contains("du_dt[i_x] = set_edges;")
  expect code("{rod}edge x low: u = 0").contains("set_edges(set_edges_, u_next);")
}

test "a power of a product or a ratio is never raised part by part" {
  (right, expected) = each(
    ("(b/a)^2 * c / d^2", "power(b / a, 2) * c / (d * d)"),
    ("c / (a*b)^16", "c / power(a * b, 16)"),
    ("a^16 / b^16", "power(a / b, 16)"),
    ("(2*a)^2 / b^2", "4.0 * a * a / (b * b)"),
    ("3 * (a^2/b)^8", "scaled_product(3, (double[])\{3.0, a, b}, (long[])\{1, 16, -8})"),
  )
  text = code("{ring}parameter a, b, c, d\nfield u, v\nv = {right} * u")
  expect text.contains("v[i_x] = {expected} * u[i_x];")
}

test "a weight beyond 2^100 or 2^-100 is multiplied in while its power is worked out" {
  (right, is_scaled) = each(
    ("(n/1e19)^16 * u", true),
    ("(n*1e19)^16 * u", true),
    ("(2*n)^101 * u", true),
    ("(n/2)^101 * u", true),
    ("(2*n)^100 * u", false),
    ("(n/2)^100 * u", false),
  )
  text = code("{ring}parameter n\nfield u, v\nv = {right}")
  expect text.contains("scaled_product(2, ") == is_scaled
}

test "how a power is worked out doesn't depend on another equation" {
  expect code("{ring}parameter a, b\nfield u, v, w\nw = (a/b)^2 * u\nv = a^2 / b^2 * u")
    .contains("v[i_x] = a * a / (b * b) * u[i_x];")
}

test "the helper for powers gives way to a name of the user's" {
  expect code("{ring}parameter a, scaled_product\nfield v\nv = (a^2/scaled_product)^2")
    .contains("v[i_x] = scaled_product_(2, (double[])\{a, scaled_product}, (long[])\{4, -2});")
}

test "a name of the user's gives way to power, but not to rescaled" {
  expect code("{ring}parameter power, rescaled\nfield v\nv = power^4 * rescaled")
    .contains("v[i_x] = power(power_, 4) * rescaled;")
}

test "a helper is only defined if it's called" {
  (right, has_power, has_scaled_product) = each(
    ("a^3", false, false),
    ("1 / (1 + a^4)", true, false),
    ("(a^2/b)^2", false, true),
    ("(a^2/(1 + b^4))^2", true, true),
  )
  statement = each("du/dt = ", "du/dt = 0\nedge x low: u = ")
  text = code("axis x: 4 points, spacing 1, fixed\nparameter a, b\nfield u\n{statement}{right}")
  expect text.contains("static double power(") == has_power
  expect text.contains("static double scaled_product(") == has_scaled_product
  expect text.contains("static double rescaled(") == has_scaled_product
}

test "a power whose weight a double can't hold is still refused" {
  expect code("{ring}parameter n, n_G = 2e19\nfield u, v\nv = (n/n_G)^16 * u") fails BeyondDouble {}
}
