import ./helpers { ratio }
import ./linear { Sum }
import ./spelling { Spelling }

test "names" {
  expect symbol("u") == "u" and symbol("kappa") == `\kappa` and symbol("flux") == `\mathit{flux}`
  expect symbol("T_e") == `T_{e}` and symbol("omega_pe") == `\omega_{\mathrm{pe}}`
  expect symbol("B_theta") == `B_{\theta}` and symbol("dtheta") == `d\theta`
}

test "an underscore that isn't a subscript is escaped" {
  expect symbol("a_") == `\mathit{a\_}` and symbol("a__") == `a_{\mathrm{\_}}`
  expect symbol("a_b_c") == `a_{\mathrm{b\_c}}`
}

test "products" {
  sum = Sum.base(:parameter("nu")).times(Sum.base(:parameter("h")).power(2).inverse())
  (factor, _) = sum.as_product() else panic("it's a product")
  expect product(WholeSums(Spelling {}), ratio(2, 3), factor, ["u"])
    == `\frac{2}{3}\,\frac{\nu}{h^{2}}\,u`
  expect product(WholeSums(Spelling {}), ratio(1, 1), Factor.one(), ["u"]) == "u"
  expect product(WholeSums(Spelling {}), ratio(1, 1), Factor.one(), []) == "1"
}

test "derivatives" {
  expect derivative("u", [("x", 0)]) == "u"
  expect derivative("phi", [("r", 2), ("z", 0), ("theta", 1)])
    == `\frac{\partial^{3} \phi}{\partial r^{2}\,\partial \theta}`
}
