// Chooses which points each stencil reads, along one axis of the grid.
import ./stencil { Count, Stencil }

// `widest` is the most that a derivative's order and its accuracy may add up to. A fixed axis takes
// far longer, since each point near an edge has a stencil of its own.
pub table AxisKind | widest: Int {
  periodic         | 1024
  fixed            | 256
}

// Its points are numbered from 0. Every derivative along it has this accuracy.
pub data Axis { name: Text, points: Count, kind: AxisKind, accuracy: Count }

pub type End = low | high

// The points from `from` to `to`, both included, which share one formula.
pub data Zone { from: Size, to: Size } where from <= to

pub data Placement { zone: Zone, stencil: Stencil }

pub fn Zone.has(self, point: Int) -> Bool { @from <= point <= @to }

pub fn Axis.point_at(self, end: End) -> Size {
  match end {
    :low => 0
    :high => @points - 1
  }
}

pub spec fn is_in_grid(axes: [Axis], point: [Int]) -> Bool {
  point.size == axes.size and every i in 0..axes.size { 0 <= point[i] < axes[i].points }
}

// Whether the point is in the block, along each axis for which the block has a zone.
pub spec fn covers(block: [Zone], point: [Int]) -> Bool {
  block.size <= point.size and every i in 0..block.size { block[i].has(point[i]) }
}

// Whether every point of the zone finds a point of the grid at this offset. A periodic axis wraps
// around, but less than once.
pub fn Axis.can_read(self, zone: Zone, offset: Int) -> Bool {
  claim if result and @kind == :fixed {
    every point in zone.from..=zone.to { 0 <= point + offset < @points }
  }

  match @kind {
    :fixed => -zone.from <= offset < @points - zone.to
    :periodic => -@points < offset < @points
  }
}

// How far the narrowest centered stencil with this accuracy reads to each side.
pub fn reach(derivative: Count, accuracy: Count) -> Size {
  free_degrees = if derivative % 2 == 0 { 1 } else { 0 }
  (derivative + accuracy - free_degrees) / 2
}

pub fn points_needed(kind: AxisKind, derivative: Count, accuracy: Count) -> Size {
  claim result <= derivative + accuracy + 1

  match kind {
    :fixed => derivative + accuracy
    :periodic => 2 * reach(derivative, accuracy) + 1
  }
}

// Each point within `margin` of a fixed edge is a zone of its own, and the rest share one.
pub fn Axis.zones(self, margin: Size) -> List<Zone> {
  require 2 * margin <= @points
  claim every point in 0..@points { result.count(zone => zone.has(point)) == 1 }
  claim every zone in result { zone.to < @points }
  claim every zone in result {
    @kind == :periodic or zone.from == zone.to or margin <= zone.from and zone.to < @points - margin
  }

  var zones = List<Zone>(), from: Size = 0
  while from < @points {
    // The zones so far cover each point before `from` once, and no other.
    invariant every point in 0..@points {
      zones.count(zone => zone.has(point)) == if point < from { 1 } else { 0 }
    }

    to = match @kind {
      :periodic => @points - 1
      :fixed => if margin <= from < @points - margin { @points - margin - 1 } else { from }
    }

    zones.push(Zone { from, to })
    from = to + 1
  }

  zones
}

// The stencil is centered where it fits. Elsewhere it shifts inward, to begin at the nearer edge.
fn Axis.stencil_at(self, point: Size, derivative: Count) -> Stencil {
  require point < @points, points_needed(@kind, derivative, @accuracy) <= @points

  margin = reach(derivative, @accuracy)
  if @kind == :periodic or margin <= point < @points - margin {
    return Stencil(derivative, -margin, 2 * margin + 1)
  }

  size = derivative + @accuracy
  start = if point < margin { 0 } else { @points - size }
  Stencil(derivative, start - point, size)
}

// The stencils that give a derivative all along the axis.
pub fn Axis.placements(self, derivative: Count) -> List<Placement> {
  require points_needed(@kind, derivative, @accuracy) <= @points

  // Every point has one stencil.
  claim every point in 0..@points { result.count(placed => placed.zone.has(point)) == 1 }

  // No accuracy is lost near an edge.
  claim every placed in result {
    placed.stencil.derivative == derivative and placed.stencil.degree >= derivative + @accuracy - 1
  }

  // No stencil reads outside the grid, or reads a point twice by wrapping around.
  claim every placed in result {
    every i in 0..placed.stencil.size() { @can_read(placed.zone, placed.stencil.first + i) }
  }

  claim every placed in result { placed.stencil.size() <= @points }

  // None is more than a point wider than the axis's accuracy needs.
  claim every placed in result { placed.stencil.size() <= derivative + @accuracy + 1 }

  @zones(reach(derivative, @accuracy))
    .map(zone => Placement { zone, stencil: @stencil_at(zone.from, derivative) })
}

// The stencil that `placements` gives the point at one end of a fixed axis.
pub fn Axis.placement_at(self, end: End, derivative: Count) -> Placement {
  require @kind == :fixed, derivative + @accuracy < @points
  claim result.zone.from == result.zone.to == if end == :low { 0 } else { @points - 1 }
  claim result.stencil.derivative == derivative
    and result.stencil.degree >= derivative + @accuracy - 1
  claim result.stencil.size() <= derivative + @accuracy + 1

  // Besides its own point, it only reads points between the two edges.
  claim every i in 0..result.stencil.size() {
    offset = result.stencil.first + i
    offset == 0 or 0 < result.zone.from + offset < @points - 1
  }

  point = @point_at(end)
  Placement { zone: Zone { from: point, to: point }, stencil: @stencil_at(point, derivative) }
}
