// How the statements and the appendix both lay out a sum.
import ./fraction { Fraction }
import ./linear { Factor }
import ./scheme { Group, Sample }

pub fn sign(is_negative: Bool, is_first: Bool) -> Str {
  if is_negative {
    if is_first { "-" } else { "- " }
  } else {
    if is_first { "" } else { "+ " }
  }
}

// Writes a formula as pieces, between which a line may break. A factor with several entries goes
// in front of brackets. `product` writes a positive weight times a factor and a sample.
pub fn formula_pieces<E>(
  groups: [Group],
  open: Str,
  close: Str,
  product: fn(Fraction, Factor, Sample?) -> Text fails E,
) -> List<Text> {
  var pieces = List<Text>()
  for group in groups {
    has_brackets = group.entries.size > 1 and group.factor != Factor.one()
    inner_factor = if has_brackets { Factor.one() } else { group.factor }
    for i, entry in group.entries {
      var piece = ""
      opens = has_brackets and i == 0
      if opens {
        piece += "{sign(false, pieces.is_empty())}{product(Fraction.whole(1), group.factor, none)}{open}"
      }

      piece += sign(entry.weight.is_negative(), opens or pieces.is_empty())
      piece += product(entry.weight.abs(), inner_factor, entry.sample)
      if has_brackets and i == group.entries.size - 1 { piece += close }
      pieces.push(piece)
    }
  }

  if pieces.is_empty() { ["0"] } else { pieces }
}

const line_width = 100

// Fills lines with the pieces. Each line after the first is indented by four more spaces.
pub fn filled_lines(indent: Str, first: Str, pieces: [Text]) -> Text {
  var text = "", line = "{indent}{first}"
  for piece in pieces {
    if line.size + 1 + piece.size < line_width {
      line += " {piece}"
    } else {
      text += "{line}\n"
      line = "{indent}    {piece}"
    }
  }

  text + line
}
