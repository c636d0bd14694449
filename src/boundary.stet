// Shares out the points on the fixed edges, for one field. An edge is *set* if it has a condition
// for the field, and is otherwise *held*.
import ./grid { Axis, End, Zone }

// The points at one end of a fixed axis. `axis` is its position among the declared ones.
pub data Edge { axis: Size, end: End }

pub fn held_edges(axes: [Axis], set: [Edge]) -> List<Edge> {
  var held = List<Edge>()
  for index, axis in axes {
    for end in End.all {
      edge = Edge { axis: index, end }
      if axis.edges == :fixed and not set.has(edge) { held.push(edge) }
    }
  }

  held
}

// How far the points that an edge decides go along one axis. Where two edges meet, the corner is
// left out if the other one is held, or if its axis comes later.
fn decided_zone(axis: Axis, index: Size, set: [Edge], edge: Edge) -> Zone {
  require axis.edges == :periodic or axis.points >= 3

  if index == edge.axis {
    return Zone { from: axis.point_at(edge.end), to: axis.point_at(edge.end) }
  }

  last = axis.points - 1
  if axis.edges == :periodic { return Zone { from: 0, to: last } }
  is_earlier = index < edge.axis
  Zone {
    from: if is_earlier and set.has(Edge { axis: index, end: :low }) { 0 } else { 1 },
    to: if is_earlier and set.has(Edge { axis: index, end: :high }) { last } else { last - 1 },
  }
}

// The points that one of the set edges decides.
pub fn decided_block(axes: [Axis], set: [Edge], edge: Edge) -> List<Zone> {
  List.filled_by(axes.size, index => decided_zone(axes[index], index, set, edge))
}
