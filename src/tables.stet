// Writes the coefficient tables, as CSV. No cell can hold a comma or a quote. A weight takes two
// columns, since a spreadsheet would read 1/12 as a date.
import ./expression { time }
import ./fraction { Fraction }
import ./layout { joined_terms }
import ./linear { Factor }
import ./scheme { Entry, Formula, Group, Scheme }
import ./stencil { Stencil }
import ./whole_sums { WholeSums }

fn add_stencil(edit csv: Text, axis: Str, points: Str, stencil: Stencil) {
  for (offset, weight) in stencil.by_offset() {
    csv += "{axis},{stencil.derivative},{points},{stencil.degree},"
    csv += "{offset},{weight.numerator},{weight.denominator}\n"
  }
}

// Has a row for each weight of each stencil, for a spacing of 1. A stencil in time has no zone.
pub fn stencil_table(scheme: Scheme) -> Text {
  var csv = "axis,derivative,from,to,exact_to_degree,offset,numerator,denominator\n"
  for derivative in scheme.derivatives {
    axis = scheme.problem.axes[derivative.axis]
    for placed in derivative.placements {
      add_stencil(edit csv, axis.name, "{placed.zone.from},{placed.zone.to}", placed.stencil)
    }
  }

  for stencil in scheme.time_stencils() { add_stencil(edit csv, time, ",", stencil) }
  csv
}

// A positive number times a factor, in the input's notation, as in `3/2*h^-2*(a + b)`.
pub fn product(sums: WholeSums, number: Fraction, factor: Factor) -> Text {
  var parts = List<Text>()
  if not number.is_one() or factor.powers.is_empty() { parts.push("{number}") }
  for power in factor.powers {
    base = match power.base {
      :parameter(name) => name
      :sum(position) =>
        "({joined_terms(sums.inside(position), (n, inner) => product(sums, n, inner))})"
    }

    parts.push(if power.exponent == 1 { base } else { "{base}^{power.exponent}" })
  }

  parts.join("*")
}

// A source has no field and no offsets.
fn add_formula(edit csv: Text, name: Str, formula: Formula) {
  block = formula.block.map(zone => "{zone.from},{zone.to}").join(",")
  for group in formula.groups {
    factor = product(formula.sums, Fraction.whole(1), group.factor)
    for entry in group.entries {
      sample = match entry.sample {
        some(it) => "{it.field},{it.offsets.map(offset => "{offset}").join(",")}"
        none => ",".repeat(formula.block.size)
      }

      csv += "{name},{block},{factor},{sample},"
      csv += "{entry.weight.numerator},{entry.weight.denominator}\n"
    }
  }
}

// An edge with no row is held, so one that's set to 0 is given a source of 0.
fn with_a_row(formula: Formula) -> Formula {
  if not formula.groups.is_empty() { return formula }
  zero = Entry { sample: none, weight: Fraction.whole(0) }
  Formula { ..formula, groups: [Group { factor: Factor.one(), entries: [zero] }] }
}

// Has a row for each weight of each combined formula, and then of each edge formula.
pub fn formula_table(scheme: Scheme) -> Text {
  axes = scheme.problem.axes
  zone_columns = axes.map(axis => "{axis.name}_from,{axis.name}_to").join(",")
  offset_columns = axes.map(axis => "{axis.name}_offset").join(",")
  var csv = "result,{zone_columns},factor,field,{offset_columns},numerator,denominator\n"
  for discrete in scheme.equations {
    for formula in discrete.formulas { add_formula(edit csv, discrete.equation.left(), formula) }
  }

  for solved in scheme.edge_formulas {
    add_formula(edit csv, solved.condition.field, with_a_row(solved.formula))
  }

  csv
}
