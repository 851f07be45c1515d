// Works out the opening to saw square through for a cutout, before it's lipped or beveled.
import ./allowances { Allowances }
import ./edges { Treatment }
import ./moves { Move }
import ./outline { Bounds, Flat, Segment, nearly_parallel, negligible }
import ./probe { Stretch }
import ./slab { Ring, Slab }

// An opening that's narrower than this would be listed as 0 mm wide.
const least_opening = 0.05

// The box around the opening, or none if bevels leave nothing to saw.
pub fn box_for(slab: Slab, ring: Ring, treatments: [Treatment], allowed: Allowances) -> Bounds? {
  proved require slab.is_sound(), ring.from <= ring.to <= slab.sides.size == treatments.size

  sides = slab.sides_of(ring)
  offsets = treatments[ring.from..ring.to].map(treatment => allowed.offset(treatment))
  opening = widened(sides, offsets.map(offset => max(-offset, 0.0)))
  left = corners_left(opening, wedges_of(sides, offsets))
  longer = offsets.map(offset => if offset > 0.0 { offset + least_opening } else { offset })
  if left.is_empty() or corners_left(opening, wedges_of(sides, longer)).is_empty() { return none }
  outline.bounds(left)
}

// The opening with its trim taken out of the wood. In a mirror it runs counterclockwise, so there
// it grows as a part would.
fn widened(sides: [Segment], trims: [F64]) -> List<Segment> {
  proved require trims.size == sides.size, every side in sides { side.is_sound() }
  proved require every trim in trims { trim.abs() <= 2e4 }

  edges = List.filled_by(sides.size, at => Move { side: sides[at].reflected(), offset: trims[at] })
  outline.sides_through(moves.apply(edges).points).map(side => side.reflected())
}

// The side of a line that `outward` points away from.
data HalfPlane { point: Flat, outward: Flat }

// The wood that's left for a bevel, seen from the face. `front` is where it's sawn.
data Wedge { front: Segment, borders: [HalfPlane; 4] }

fn wedges_of(sides: [Segment], offsets: [F64]) -> List<Wedge> {
  var wedges = List<Wedge>()
  for at, side in sides {
    if offsets[at] <= 0.0 { continue }
    reach = side.outward() * offsets[at]
    wedges.push(Wedge {
      front: Segment { start: side.start + reach, end: side.end + reach },
      borders: [
        HalfPlane { point: side.start, outward: -side.outward() },
        HalfPlane { point: side.start + reach, outward: side.outward() },
        wedge_end(sides, offsets, at, is_at_end: false),
        wedge_end(sides, offsets, at, is_at_end: true),
      ],
    })
  }

  wedges
}

// Where a side's wedge stops, at its end or else at its start.
fn wedge_end(sides: [Segment], offsets: [F64], at: Size, is_at_end: Bool) -> HalfPlane {
  (side, step) = (sides[at], if is_at_end { 1 } else { -1 })
  (corner, onward) = (if is_at_end { side.end } else { side.start }, side.direction() * F64(step))
  next = (at + step).floor_mod(sides.size)
  away = -sides[next].outward()
  (sin, cos) = (-away.dot(onward), -away.dot(side.outward()))

  // It's cut off square, but two that part around a corner of the wood leave no crack between them.
  if sin > 0.0 or cos > nearly_parallel {
    share = (sin.atan2(cos) / 2.0).tan().clamp(0.0, 1.0)
    run_on = max(min(offsets[at], offsets[next]), 0.0) * share
    return HalfPlane { point: corner + onward * run_on, outward: onward }
  }

  // In a corner of the opening, it runs on to meet the next side. That may be drawn in pieces that
  // aren't quite in line, and the wedge has to reach them all, or it would leave a sliver to saw.
  var farthest = 0.0
  for count in 1..sides.size {
    index = (at + step * count).floor_mod(sides.size)
    piece = sides[index]
    ends = [piece.start - corner, piece.end - corner]
    is_beside = ends.any(end => end.dot(side.outward()) < offsets[at])
    if not is_beside or piece.outward().dot(-away) <= nearly_parallel { break }
    for end in ends {
      farthest = max(farthest, end.dot(away) + max(-offsets[index], 0.0))
    }
  }

  HalfPlane { point: corner + away * farthest, outward: away }
}

// The part of a stretch of a line that's in the wedge, or on its border.
fn Wedge.along(self, start: Flat, direction: Flat, stretch: Stretch) -> Stretch? {
  var inside = stretch
  for border in @borders {
    spare = negligible - (start - border.point).dot(border.outward)
    inside = try inside.where_positive(spare, -direction.dot(border.outward))
  }

  inside
}

// The corners of what the wedges leave of an opening. A wedge may swallow whole sides, so the
// corners can't be found by moving each one.
fn corners_left(opening: [Segment], wedges: [Wedge]) -> List<Flat> {
  var corners = opening.flat_map(side => {
    ends_clear_of(wedges, none, side.start, side.end - side.start, Stretch { from: 0.0, to: 1.0 })
  })

  for at, wedge in wedges {
    (start, direction) = (wedge.front.start, wedge.front.direction())
    for chord in probe.chords(opening, start, direction) {
      sawn = wedge.along(start, direction, chord) else continue
      corners.append(ends_clear_of(wedges, at, start, direction, sawn))
    }
  }

  corners
}

// The ends of each part of a stretch that's in no wedge, apart from the one that it's the front of.
fn ends_clear_of(
  wedges: [Wedge],
  own: Size?,
  start: Flat,
  direction: Flat,
  stretch: Stretch,
) -> List<Flat> {
  var covered = List<Stretch>()
  for at, wedge in wedges {
    if own != at and wedge.along(start, direction, stretch) is some(part) { covered.push(part) }
  }

  probe.without([stretch], covered).flat_map(clear => {
    [clear.from, clear.to].map(distance => start + direction * distance)
  })
}
