import ./grid { AxisKind }

fn in_c(kind: AxisKind, from: Size, to: Size, offset: Int) -> Text {
  axis = Axis { name: "x", points: 8, kind, accuracy: 2 }
  Index(axis, Zone { from, to }, offset).in_c("i")
}

test in_c {
  :fixed, 2, 5, -2    => "i - 2"
  :fixed, 2, 5, 0     => "i"
  :fixed, 2, 5, 2     => "i + 2"
  :fixed, 7, 7, -3    => "4"
  :periodic, 0, 7, -3 => "(i + 5) % 8"
  :periodic, 0, 7, 0  => "i"
  :periodic, 0, 7, 3  => "(i + 3) % 8"
  :periodic, 0, 0, -1 => "7"
}
