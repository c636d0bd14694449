// Shares out the points on the fixed edges, for one field. An edge is *set* if it has a condition
// for the field, and is otherwise *held*.
import ./grid { Axis, End, Zone, covers, is_in_grid }

// The points at one end of a fixed axis. `axis` is its position among the declared ones.
pub data Edge { axis: Size, end: End }

spec fn exists(axes: [Axis], edge: Edge) -> Bool {
  edge.axis < axes.size and axes[edge.axis].kind == :fixed
}

spec fn is_on(axes: [Axis], edge: Edge, point: [Int]) -> Bool {
  exists(axes, edge)
    and edge.axis < point.size
    and point[edge.axis] == if edge.end == :low { 0 } else { axes[edge.axis].points - 1 }
}

// A point is held if any edge that it's on is held. Otherwise the last of those axes decides it.
pub spec fn decides(axes: [Axis], set: [Edge], edge: Edge, point: [Int]) -> Bool {
  is_on(axes, edge, point) and every other: Edge {
    if is_on(axes, other, point) { set.has(other) and other.axis <= edge.axis }
  }
}

// No point is set twice, so one condition never undoes another.
pub proof fn one_edge_decides(axes: [Axis], set: [Edge], a: Edge, b: Edge, point: [Int]) {
  require every axis in axes { axis.kind == :periodic or axis.points >= 3 }
  require decides(axes, set, a, point), decides(axes, set, b, point)
  claim a == b
}

// What a condition reads, between the two ends of its axis, is never held or set afterward. It's an
// inner point, or one on the set edges of earlier axes.
pub proof fn neighbors_are_ready(axes: [Axis], set: [Edge], edge: Edge, point: [Int], near: [Int]) {
  require is_in_grid(axes, point), decides(axes, set, edge, point)
  require near.size == point.size, 0 < near[edge.axis] < axes[edge.axis].points - 1
  require every i in 0..point.size { i == edge.axis or near[i] == point[i] }
  claim every other: Edge {
    if is_on(axes, other, near) { set.has(other) and other.axis < edge.axis }
  }
}

pub fn held_edges(axes: [Axis], set: [Edge]) -> List<Edge> {
  claim every edge: Edge {
    result.has(edge) == (exists(axes, edge) and not set.has(edge))
  }

  var held = List<Edge>()
  for index, axis in axes {
    for end in End.all {
      edge = Edge { axis: index, end }
      if axis.kind == :fixed and not set.has(edge) { held.push(edge) }
    }
  }

  held
}

// How far the points that an edge decides go along one axis. Where two edges meet, the corner is
// left out if the other one is held, or if its axis comes later.
fn decided_zone(axis: Axis, index: Size, set: [Edge], edge: Edge) -> Zone {
  require axis.kind == :periodic or axis.points >= 3

  if index == edge.axis {
    return Zone { from: axis.point_at(edge.end), to: axis.point_at(edge.end) }
  }

  last = axis.points - 1
  if axis.kind == :periodic { return Zone { from: 0, to: last } }
  is_earlier = index < edge.axis
  Zone {
    from: if is_earlier and set.has(Edge { axis: index, end: :low }) { 0 } else { 1 },
    to: if is_earlier and set.has(Edge { axis: index, end: :high }) { last } else { last - 1 },
  }
}

// The points that one of the set edges decides.
pub fn decided_block(axes: [Axis], set: [Edge], edge: Edge) -> List<Zone> {
  require edge.axis < axes.size, axes[edge.axis].kind == :fixed, set.has(edge)
  claim result.size == axes.size
  claim every point: List<Int> {
    if is_in_grid(axes, point) { covers(result, point) == decides(axes, set, edge, point) }
  }

  List.filled_by(axes.size, index => decided_zone(axes[index], index, set, edge))
}
