// How the writers all lay out a sum.
import ./fraction { Fraction }
import ./linear { Factor, Sum }
import ./scheme { Group, Sample }

pub fn sign(is_negative: Bool, is_first: Bool) -> Str {
  if is_negative {
    if is_first { "-" } else { "- " }
  } else {
    if is_first { "" } else { "+ " }
  }
}

// Writes a sum that has no field, on one line. `product` writes a positive number times a factor.
pub fn joined_terms<E>(sum: Sum, product: fn(Fraction, Factor) -> Text fails E) -> Text {
  var pieces = List<Text>()
  for term, number in sum.terms {
    pieces.push(
      "{sign(number.is_negative(), pieces.is_empty())}{product(number.abs(), term.factor)}"
    )
  }

  pieces.join(" ")
}

// Writes each group as pieces, between which a line may break. A factor with several entries goes
// in front of brackets. `product` writes a positive weight times a factor and a sample.
pub fn group_pieces<E>(
  groups: [Group],
  open: Str,
  close: Str,
  product: fn(Fraction, Factor, Sample?) -> Text fails E,
) -> List<List<Text>> {
  var written = List<List<Text>>()
  for group in groups {
    has_brackets = group.entries.size > 1 and group.factor != Factor.one()
    inner_factor = if has_brackets { Factor.one() } else { group.factor }
    var pieces = List<Text>()
    for i, entry in group.entries {
      weight_sign =
        sign(entry.weight.is_negative(), i == 0 and (has_brackets or written.is_empty()))
      pieces.push("{weight_sign}{product(entry.weight.abs(), inner_factor, entry.sample)}")
    }

    if has_brackets {
      factor = product(Fraction.whole(1), group.factor, none)
      pieces[0] = "{sign(false, written.is_empty())}{factor}{open}{pieces[0]}"
      pieces[pieces.size - 1] += close
    }

    written.push(pieces)
  }

  if written.is_empty() { [["0"]] } else { written }
}

const line_width = 100

// Fills lines with the pieces, after `first`. Each group but the first starts a line, and a group
// that goes on is indented further.
pub fn filled_lines(indent: Str, first: Str, groups: [List<Text>]) -> Text {
  var text = "", line = "{indent}{first}"
  for group_index, pieces in groups {
    for i, piece in pieces {
      starts_line = group_index > 0 and i == 0
      if not starts_line and line.size + 1 + piece.size < line_width {
        line += " {piece}"
      } else {
        text += "{line}\n"
        line = "{indent}{if i == 0 { "  " } else { "      " }}{piece}"
      }
    }
  }

  text + line
}
