// The index with which a statement reads or writes an array, along one axis.
import ./grid { Axis, Zone }
import ./stencil { Count }

// All but a constant are worked out from the variable of a loop.
pub type Index = constant(Int) | shifted(offset: Int) | wrapped(forward: Int, points: Count)

// What C makes of the index when the loop is at this point. Its % keeps a negative number's sign,
// as Stet's does.
pub spec fn Index.at(self, point: Int) -> Int {
  match self {
    :constant(number) => number
    :shifted(offset) => point + offset
    :wrapped(forward, points) => (point + forward) % points
  }
}

pub fn Index.in_c(self, variable: Str) -> Text {
  match self {
    :constant(number) => "{number}"
    :shifted(0) => variable
    :shifted(offset) => "{variable} {if offset < 0 { "-" } else { "+" }} {offset.abs()}"
    :wrapped(forward, points) => "({variable} + {forward}) % {points}"
  }
}

// The index at this offset from each point of the zone.
pub fn Index.new(axis: Axis, zone: Zone, offset: Int) -> Index {
  require zone.to < axis.points, axis.can_read(zone, offset)

  // It's never outside the array.
  claim every point in zone.from..=zone.to { 0 <= result.at(point) < axis.points }

  // It's the point at that offset. Past one edge of a periodic axis, it comes back in at the other.
  claim every point in zone.from..=zone.to {
    result.at(point) == point + offset
      or axis.kind == :periodic
        and (result.at(point) == point + offset - axis.points
          or result.at(point) == point + offset + axis.points)
  }

  // A zone of one point has no loop, and so no variable.
  claim if zone.from == zone.to { result is :constant(_) }

  if zone.from == zone.to {
    return :constant((zone.from + offset).floor_mod(axis.points))
  }

  if offset == 0 or axis.kind == :fixed { return :shifted(offset) }

  // This goes forward around the axis, so that % never meets a negative number.
  :wrapped(offset.floor_mod(axis.points), axis.points)
}
