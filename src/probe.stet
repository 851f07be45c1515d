// A probe is a straight line in space, which finds out where there's wood along it.
import vectors { vec2 }
import ./outline { Flat, Segment, negligible }
import ./slab { Slab, Spatial, touch }

pub data Probe { start: Spatial, direction: Spatial, length: F64 }

// A part of a probe or of an edge, as distances from its start.
pub data Stretch { from: F64, to: F64 }

pub fn Stretch.length(self) -> F64 { @to - @from }

pub fn Stretch.overlap(self, other: Stretch) -> Stretch? {
  common = Stretch { from: max(@from, other.from), to: min(@to, other.to) }
  if common.length() > 0.0 { common } else { none }
}

// The parts that are in both lists.
pub fn common(first: [Stretch], second: [Stretch]) -> List<Stretch> {
  first.flat_map(stretch => second.filter_map(other => stretch.overlap(other)))
}

// The parts that are in any of these, in order, and joined where they meet.
pub fn union(stretches: [Stretch]) -> List<Stretch> {
  var joined = List<Stretch>()
  for stretch in stretches.sorted_by(each => each.from) {
    if joined.last() is some(last) and stretch.from <= last.to {
      joined[joined.size - 1].to = max(last.to, stretch.to)
    } else {
      joined.push(stretch)
    }
  }

  joined
}

// The parts of these stretches that aren't in any of the holes.
pub fn without(stretches: [Stretch], holes: [Stretch]) -> List<Stretch> {
  var between = List<Stretch>(), from = -F64.infinity()
  for hole in union(holes) {
    between.push(Stretch { from, to: hole.from })
    from = hole.to
  }

  between.push(Stretch { from, to: F64.infinity() })
  common(stretches, between)
}

pub fn Stretch.is_mostly_in(self, others: [Stretch]) -> Bool {
  common([self], union(others)).sum(each => each.length()) > @length() / 2.0
}

// The part of this stretch where `value + rate * distance` isn't negative.
pub fn Stretch.where_positive(self, value: F64, rate: F64) -> Stretch? {
  if rate == 0.0 {
    return if value >= 0.0 { self } else { none }
  }

  zero = -value / rate
  @overlap(
    if rate > 0.0 { Stretch { from: zero, to: @to } } else { Stretch { from: @from, to: zero } }
  )
}

// The part of this stretch where `value + rate * distance` is from `low` to `high`.
pub fn Stretch.where_between(self, value: F64, rate: F64, low: F64, high: F64) -> Stretch? {
  (try @where_positive(value - low, rate)).where_positive(high - value, -rate)
}

// A probe that runs beside one of a slab's edges, `reach` beyond it and `depth` below the good
// face.
pub fn beside(slab: Slab, side: Segment, reach: F64, depth: F64) -> Probe {
  Probe {
    start: slab.point_in_space(side.start + side.outward() * reach, depth),
    direction: slab.direction_in_space(side.direction()),
    length: side.length(),
  }
}

pub fn Probe.whole(self) -> Stretch { Stretch { from: 0.0, to: @length } }

// The part of this probe that's as far along an axis as a stretch of the other one is.
pub fn Probe.level_with(self, other: Probe, stretch: Stretch, axis: Spatial) -> Stretch? {
  ends =
    [stretch.from, stretch.to].map(distance => (other.start + other.direction * distance).dot(axis))
  @whole().where_between(
    @start.dot(axis),
    @direction.dot(axis),
    min(ends[0], ends[1]),
    max(ends[0], ends[1]),
  )
}

// The part of a stretch where this probe is within `gap` of the origin.
pub fn Probe.near_origin(self, stretch: Stretch, gap: F64) -> Stretch? {
  speed = @direction.length()
  if speed < negligible * negligible {
    return if @start.length() <= gap { stretch } else { none }
  }

  nearest = -@start.dot(@direction) / (speed * speed)
  spare = gap * gap - (@start + @direction * nearest).length_squared()
  if spare < 0.0 { return none }
  half = spare.sqrt() / speed
  stretch.overlap(Stretch { from: nearest - half, to: nearest + half })
}

// Where this probe is between the planes of a slab's faces, or within `margin` of them.
pub fn Probe.between_faces(self, slab: Slab, margin: F64) -> Stretch? {
  (depth, rate) = (slab.local(@start - slab.origin).z, slab.local(@direction).z)
  @whole().where_between(depth, rate, -margin, slab.thickness() + margin)
}

// Where this probe is inside a slab, taking the slab's edges as square. `margin` is added to both
// of its faces.
pub fn Probe.inside(self, slab: Slab, margin: F64 = 0.0) -> List<Stretch> {
  @inside_of(slab.sides, slab, margin)
}

// The same for what just some of the slab's sides enclose, such as a cutout's.
pub fn Probe.inside_of(self, sides: [Segment], slab: Slab, margin: F64) -> List<Stretch> {
  between_faces = @between_faces(slab, margin) else return []
  start = slab.local(@start - slab.origin)
  direction = slab.local(@direction)
  speed = direction.xy().length()
  if speed < negligible * negligible {
    // The probe goes straight through, so seen from the face it stays at one point.
    return if encloses(sides, start.xy()) { [between_faces] } else { [] }
  }

  chords(sides, start.xy(), direction.xy() / speed).filter_map(chord => {
    between_faces.overlap(Stretch { from: chord.from / speed, to: chord.to / speed })
  })
}

// Looks square at a slab's face, at the strip between this probe and a parallel one. Returns how
// much of the way across it the middle of these sides is, counting only what's in the strip.
pub fn Probe.share_to_middle(self, far: Probe, slab: Slab, sides: [Segment]) -> F64? {
  start = slab.local(@start - slab.origin).xy()
  (along, across) = (slab.local(@direction * @length).xy(), slab.local(far.start - @start).xy())
  area = along.cross(across)
  if area.abs() < negligible { return none }

  var shares = List<F64>()
  for side in sides {
    // The strip runs from 0 to 1 in both of these coordinates.
    (offset, step) = (side.start - start, side.end - side.start)
    from = vec2(offset.cross(across), along.cross(offset)) / area
    run = vec2(step.cross(across), along.cross(step)) / area
    level = Stretch { from: 0.0, to: 1.0 }.where_between(from.x, run.x, 0.0, 1.0) else continue
    seen = level.where_between(from.y, run.y, 0.0, 1.0) else continue
    shares.extend([from.y + run.y * seen.from, from.y + run.y * seen.to])
  }

  ((try shares.min()) + (try shares.max())) / 2.0
}

pub fn encloses(sides: [Segment], point: Flat) -> Bool {
  chords(sides, point, vec2(1.0, 0.0)).any(chord => chord.from <= 0.0 <= chord.to)
}

// Where an endless line is inside an outline. A corner that's exactly on the line counts as being
// to its right, so the line always leaves as often as it enters.
pub fn chords(sides: [Segment], start: Flat, direction: Flat) -> List<Stretch> {
  var crossings = List<F64>()
  for side in sides {
    (a, b) = (direction.cross(side.start - start), direction.cross(side.end - start))
    if (a > 0.0) != (b > 0.0) {
      crossings.push((side.start.mix(side.end, a / (a - b)) - start).dot(direction))
    }
  }

  crossings.sort_by(distance => distance)
  List.filled_by(crossings.size / 2, i => Stretch {
    from: crossings[2 * i],
    to: crossings[2 * i + 1],
  })
}

// Whether the stretches leave no gap along the probe that's wide enough to see.
pub fn Probe.is_covered_by(self, stretches: [Stretch]) -> Bool {
  var reached = 0.0
  for stretch in stretches.sorted_by(each => each.from) {
    if stretch.from > reached + touch { return false }
    reached = max(reached, stretch.to)
  }

  not stretches.is_empty() and reached + touch >= @length
}
