fn layout(points: Count, kind: AxisKind, derivative: Count, accuracy: Count) -> List<Text> {
  Axis { name: "x", points, kind, accuracy }.placements(derivative).map(placed => {
    last = placed.stencil.first + placed.stencil.size() - 1
    "{placed.zone.from}..{placed.zone.to} reads {placed.stencil.first}..{last}"
  })
}

test "stencils shift inward near a fixed edge" {
  expect layout(10, :fixed, 2, 2) == ["0..0 reads 0..3", "1..8 reads -1..1", "9..9 reads -3..0"]
  expect layout(10, :fixed, 1, 4) == [
    "0..0 reads 0..4", "1..1 reads -1..3", "2..7 reads -2..2", "8..8 reads -3..1",
    "9..9 reads -4..0",
  ]
}

test "a periodic axis has one centered stencil" {
  expect layout(5, :periodic, 2, 4) == ["0..4 reads -2..2"]
}

test "an odd accuracy is rounded up where the stencil is centered" {
  expect layout(5, :fixed, 1, 1) == ["0..0 reads 0..1", "1..3 reads -1..1", "4..4 reads -1..0"]
}

test "the smallest grid may have no point where a centered stencil fits" {
  expect layout(2, :fixed, 1, 1) == ["0..0 reads 0..1", "1..1 reads -1..0"]
}

test "a long axis costs no more than a short one" {
  expect layout(1 << 48, :fixed, 1, 2)[1] == "1..{(1 << 48) - 2} reads -1..1"
}

test "an end has its usual stencil" {
  (derivative, accuracy) = (each(1..=4), each(1..=4))
  axis = Axis { name: "x", points: derivative + accuracy + each(1, 5), kind: :fixed, accuracy }
  usual = axis.placements(derivative)
  expect axis.placement_at(:low, derivative) == usual[0]
  expect axis.placement_at(:high, derivative) == usual[usual.size - 1]
}
