// Writes the coefficient tables, as CSV. No cell can hold a comma or a quote. A weight takes two
// columns, since a spreadsheet would read 1/12 as a date.
import ./scheme { Scheme }
import ./stencil { Stencil }

fn add_stencil(edit csv: Text, axis: Str, points: Str, stencil: Stencil) {
  for i, weight in stencil.weights() {
    csv += "{axis},{stencil.derivative},{points},{stencil.degree},"
    csv += "{stencil.first + i},{weight.numerator},{weight.denominator}\n"
  }
}

// Has a row for each weight of each stencil, for a spacing of 1.
pub fn stencil_table(scheme: Scheme) -> Text {
  var csv = "axis,derivative,from,to,exact_to_degree,offset,numerator,denominator\n"
  for derivative in scheme.derivatives {
    axis = scheme.problem.axes[derivative.axis]
    for placed in derivative.placements {
      add_stencil(edit csv, axis.name, "{placed.zone.from},{placed.zone.to}", placed.stencil)
    }
  }

  csv
}
