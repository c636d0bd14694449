const axes: List<Axis> = [
  Axis { name: "x", points: 4, kind: :fixed, accuracy: 2 },
  Axis { name: "theta", points: 2, kind: :periodic, accuracy: 2 },
  Axis { name: "y", points: 5, kind: :fixed, accuracy: 2 },
]

const x_low = Edge { axis: 0, end: :low }
const x_high = Edge { axis: 0, end: :high }
const y_low = Edge { axis: 2, end: :low }
const y_high = Edge { axis: 2, end: :high }

fn block(set: [Edge], edge: Edge) -> Text {
  decided_block(axes, set, edge).map(zone => "{zone.from}..{zone.to}").join(" ")
}

test "the last declared axis decides a corner" {
  all = [y_low, y_high, x_low, x_high]
  expect block(all, x_high) == "3..3 0..1 1..3"
  expect block(all, y_low) == "0..3 0..1 0..0"
  expect held_edges(axes, all).is_empty()
}

test "a held edge keeps its corners" {
  expect block([x_low, y_high], x_low) == "0..0 0..1 1..3"
  expect block([x_low, y_high], y_high) == "0..2 0..1 4..4"
  expect block([x_high, y_high], y_high) == "1..3 0..1 4..4"
  expect held_edges(axes, [x_low, y_high]) == [x_high, y_low]
}
