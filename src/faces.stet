// Finds the faces of a slab's edges, as they are once its bevels are cut. A bevel that runs out at
// a corner moves that corner, so the edge next to it is longer or shorter at each depth.
import ./bevels { Bevel }
import ./outline { Flat, Segment }
import ./probe { Probe, Stretch }
import ./slab { Ring, Slab, Spatial, touch }
import ./straights

// The plane that a side is cut in. It's `front` beyond the side at the good face, and `slope` more
// with each millimeter of depth.
data Plane { side: Segment, front: F64, slope: F64 }

fn Plane.reach(self, depth: F64) -> F64 { @front + @slope * depth }

fn Plane.is_square(self) -> Bool { @slope == 0.0 }

// The plane of another edge, where a face ends.
data Cutoff { plane: Plane, is_inside_corner: Bool }

// How far a point is from the cutoff. It's negative where a face is cut away.
fn Cutoff.clearance(self, point: Flat, depth: F64) -> F64 {
  beyond = (point - @plane.side.start).dot(@plane.side.outward()) - @plane.reach(depth)
  if @is_inside_corner { beyond } else { -beyond }
}

// `stretch` is along the plane's side, and holds all of the face. At any one depth, the cutoffs may
// cut some of it away.
pub type Face { plane: Plane, pub readonly stretch: Stretch, cutoffs: List<Cutoff> = [] }

// A side has a face for each of its bevels, and a square one for the rest.
pub data Faces { square: Face, beveled: List<Beveled> }
pub data Beveled { bevel: Bevel, face: Face }

// The lists have an entry for each slab, and then one for each of its sides.
pub fn of_all(slabs: [Slab], bevels: [List<List<Bevel>>]) -> List<List<Faces>> {
  proved require every slab in slabs { slab.is_sound() }

  found = List.filled_by(slabs.size, at => of(slabs[at], bevels[at]))
  List.filled_by(slabs.size, at => {
    slab = slabs[at]
    of(slab, List.filled_by(slab.sides.size, index => {
      bevels[at][index].map(bevel => {
        carried_on(bevel, slab, slab.sides[index], slabs[bevel.other], found[bevel.other])
      })
    }))
  })
}

// A butt is found along a wall as that's drawn. It carries on along any wood that the wall's own
// bevels add.
fn carried_on(bevel: Bevel, slab: Slab, side: Segment, wall: Slab, theirs: [Faces]) -> Bevel {
  if bevel.joint == :miter { return bevel }

  face = cut_for(Bevel { ..bevel, stretch: all_of(side) }, slab, side).face
  line = face.probe(slab, min(touch, wall.thickness() / 2.0), slab.thickness() / 2.0)
  var stretch = bevel.stretch
  for wedge in wedges_along(line, wall, theirs) {
    if wedge.from <= bevel.stretch.to + touch and bevel.stretch.from <= wedge.to + touch {
      stretch = Stretch { from: min(stretch.from, wedge.from), to: max(stretch.to, wedge.to) }
    }
  }

  Bevel { ..bevel, stretch }
}

// `bevels` and the result have an entry for each of the slab's sides.
pub fn of(slab: Slab, bevels: [List<Bevel>]) -> List<Faces> {
  proved require slab.is_sound()

  if bevels.all(each => each.is_empty()) { return slab.sides.map(side => as_drawn(slab, side, [])) }

  sides = steadied(slab, slab.outline) + slab.cutouts.flat_map(ring => steadied(slab, ring))
  var faces = List.filled_by(sides.size, at => as_drawn(slab, sides[at], bevels[at]))
  for ring in [slab.outline] + slab.cutouts {
    for index in ring.from..ring.to {
      before = Arm { slab, sides, ring, first: index, step: -1 }
      after = Arm { slab, sides, ring, first: ring.around(index, 1), step: 1 }
      if before.turn(0).abs() < least_turn { continue }

      (all_before, all_after) = (before.ends(faces), after.ends(faces))
      ending = before.ends_at_corner(all_before, all_after)
      starting = after.ends_at_corner(all_after, all_before)
      if (ending + starting).all(end => end.bevel is none) { continue }
      before.run_out(edit faces, ending, starting)
      after.run_out(edit faces, starting, ending)
    }
  }

  faces
}

// Rounding can turn a very short piece of a straight edge, and a bevel may make that piece much
// longer. So each side is given its whole edge's direction.
fn steadied(slab: Slab, ring: Ring) -> List<Segment> {
  proved require slab.is_sound(), ring.from <= ring.to <= slab.sides.size

  sides = slab.sides_of(ring)
  var directions = sides.map(side => side.direction())
  for straight in straights.find(sides) {
    for at in straight.pieces { directions[at] = straight.side.direction() }
  }

  List.filled_by(sides.size, at => {
    Segment { ..sides[at], end: sides[at].start + directions[at] * sides[at].length() }
  })
}

fn as_drawn(slab: Slab, side: Segment, bevels: [Bevel]) -> Faces {
  Faces {
    square: Face { plane: Plane { side, front: 0.0, slope: 0.0 }, stretch: all_of(side) },
    beveled: bevels.map(bevel => cut_for(bevel, slab, side)),
  }
}

fn all_of(side: Segment) -> Stretch { Stretch { from: 0.0, to: side.length() } }

fn cut_for(bevel: Bevel, slab: Slab, side: Segment) -> Beveled {
  plane = Plane { side, front: bevel.front, slope: (bevel.back - bevel.front) / slab.thickness() }
  Beveled { bevel, face: Face { plane, stretch: bevel.stretch } }
}

// The sine of 5 degrees. Where the outline turns by less, a bevel stops square, as it does partway
// along an edge.
const least_turn = 0.0872

// A bevel may stop this far short of a corner and still run out there. Its wall needs only to touch
// the corner, and the last piece of its edge may be too short to get a bevel of its own.
const most_shortfall = 2.0 * touch

// The sides that lead away from a corner, one way around a ring.
data Arm { slab: read Slab, sides: [Segment], ring: Ring, first: Size, step: Int }

fn Arm.index(self, count: Int) -> Size { @ring.around(@first, @step * count) }

fn Arm.side(self, count: Int) -> Segment { @sides[@index(count)] }

// The sine of the angle that the outline turns through, between one of these sides and the one
// across the corner. It's negative around an inside corner.
fn Arm.turn(self, count: Int) -> F64 {
  @side(-1).direction().cross(@side(count).direction()) * F64(@step)
}

// A face of the side that's `count` along an arm: the one at `bevel`, or else the square one.
// `corner` is how far along that side the corner is, and `gap` is how far short the face stops.
data End { count: Int, bevel: Size?, plane: Plane, corner: F64, gap: F64 }

// The square face at the corner, and then the faces of the nearest side in line that has bevels.
fn Arm.ends(self, faces: [Faces]) -> List<End> {
  var ends = List<End>(), passed = 0.0
  for count in 0..@ring.to - @ring.from {
    (side, own) = (@side(count), faces[@index(count)])
    is_in_line = side.direction().cross(@side(0).direction()).abs() < least_turn
    if ends.size > 1 or not is_in_line { break }

    corner = if @step > 0 { -passed } else { side.length() + passed }
    if count == 0 {
      ends.push(End { count, bevel: none, plane: own.square.plane, corner, gap: 0.0 })
    }

    for at, Beveled { face, .. } in own.beveled {
      gap = if @step > 0 { face.stretch.from - corner } else { corner - face.stretch.to }
      ends.push(End { count, bevel: at, plane: face.plane, corner, gap })
    }

    passed += side.length()
  }

  ends
}

// Which of this arm's ends make the corner: its bevels that run out there, or else its square face.
// A wall may be cut to fit the finished corner, so it's enough to reach that at one face.
fn Arm.ends_at_corner(self, own: [End], others: [End]) -> List<End> {
  bevels = own[1..].filter(end => others.any(other => {
    end.gap <= most_shortfall - @run_on(end.plane, other.plane).from
      and other.gap <= most_shortfall - @run_on(other.plane, end.plane).from
  }))

  if bevels.is_empty() { [own[0]] } else { bevels }
}

// The least and the most that one plane runs past the drawn corner, before it meets the other. The
// range includes 0.
fn Arm.run_on(self, own: Plane, other: Plane) -> Stretch {
  (sin, cos) = (@turn(0), @side(0).direction().dot(@side(-1).direction()))
  front = (other.front - own.front * cos) / sin
  back = front + (other.slope - own.slope * cos) / sin * @slab.thickness()
  Stretch { from: min(min(front, back), 0.0), to: max(max(front, back), 0.0) }
}

// Makes this arm's faces end where they meet the other arm's.
fn Arm.run_out(self, edit faces: List<Faces>, own: [End], others: [End]) {
  var reach = 0.0
  for end in own {
    var run_on = 0.0
    for other in others { run_on = max(run_on, @run_on(end.plane, other.plane).to) }
    @lengthen(edit faces, end, run_on)
    reach = max(reach, max(end.plane.front.abs(), end.plane.reach(@slab.thickness()).abs()))
  }

  for other in others { @cut_off(edit faces, other.plane, reach) }
}

// Carries a face to the corner, over any short sides on the way, and this far past it.
fn Arm.lengthen(self, edit faces: List<Faces>, end: End, run_on: F64) {
  index = @index(end.count)
  if end.bevel is some(at) {
    for count in 0..end.count {
      bevel = Bevel { ..faces[index].beveled[at].bevel, stretch: all_of(@side(count)) }
      faces[@index(count)].beveled.push(cut_for(bevel, @slab, @side(count)))
    }
  }

  edit face = if end.bevel is some(at) {
    faces[index].beveled[at].face
  } else {
    faces[index].square
  }

  if @step > 0 {
    face.stretch.from = end.corner - run_on
  } else {
    face.stretch.to = end.corner + run_on
  }
}

// Cuts off this arm's faces at a plane, through as many of its sides as that passes. No face is
// more than `reach` from its side.
fn Arm.cut_off(self, edit faces: List<Faces>, plane: Plane, reach: F64) {
  cutoff = Cutoff { plane, is_inside_corner: @turn(0) < 0.0 }
  for count in 0..@ring.to - @ring.from {
    is_leading_away = @turn(count) * @turn(0) > 0.0 and @turn(count).abs() >= least_turn
    if not is_leading_away { break }

    edit own = faces[@index(count)]
    own.square.cutoffs.push(cutoff)
    for edit each in own.beveled { each.face.cutoffs.push(cutoff) }

    far_end = if @step > 0 { @side(count).end } else { @side(count).start }
    if [0.0, @slab.thickness()].all(
      depth => cutoff.clearance(far_end, depth) > reach + most_shortfall
    ) {
      break
    }
  }
}

pub fn Face.is_square(self) -> Bool { @plane.is_square() }

// Whether another edge's bevel runs out into this face.
pub fn Face.is_next_to_bevel(self) -> Bool { @cutoffs.any(cutoff => not cutoff.plane.is_square()) }

// A probe that runs `distance` clear of all of this face's stretch, opposite the given depth.
pub fn Face.probe(self, slab: Slab, distance: F64, depth: F64) -> Probe {
  out = distance / (1.0 + @plane.slope * @plane.slope).sqrt()
  line = probe.beside(slab, @plane.side, @plane.reach(depth) + out, depth - @plane.slope * out)
  Probe { ..line, start: line.start + line.direction * @stretch.from, length: @stretch.length() }
}

// Where a stretch of the side is along this face's probes.
pub fn Face.along_probe(self, stretch: Stretch) -> Stretch {
  Stretch { from: stretch.from - @stretch.from, to: stretch.to - @stretch.from }
}

// The parts of this face's probes that have no face opposite them, at a depth.
pub fn Face.cut_away(self, depth: F64) -> List<Stretch> {
  @cutoffs.filter_map(cutoff => {
    start = @plane.side.start + @plane.side.outward() * @plane.reach(depth)
    clearance = cutoff.clearance(start, depth)
    rate = cutoff.clearance(start + @plane.side.direction(), depth) - clearance
    @along_probe(try @stretch.where_positive(-clearance, -rate))
  })
}

// Where a probe passes through the wedges of wood that a slab's bevels add.
pub fn wedges_along(line: Probe, slab: Slab, sides: [Faces]) -> List<Stretch> {
  level = line.between_faces(slab, 0.0) else return []
  (start, rate) = (slab.local(line.start - slab.origin), slab.local(line.direction))
  var wedges = List<Stretch>()
  for side in sides {
    for each in side.beveled {
      if each.face.wedge_along(start, rate, level) is some(wedge) { wedges.push(wedge) }
    }
  }

  wedges
}

// The part of a stretch that's between this face and its side. The line is in the slab's own axes.
fn Face.wedge_along(self, start: Spatial, rate: Spatial, stretch: Stretch) -> Stretch? {
  (offset, direction) = (start.xy() - @plane.side.start, @plane.side.direction())
  (along, along_rate) = (offset.dot(direction), rate.xy().dot(direction))
  (out, out_rate) = (offset.cross(direction), rate.xy().cross(direction))

  var inside = try stretch.where_between(along, along_rate, @stretch.from, @stretch.to)
  inside = try inside.where_positive(out, out_rate)
  inside = try inside.where_positive(@plane.reach(start.z) - out, @plane.slope * rate.z - out_rate)

  // Past an inside corner, the wedge is in the slab's own wood.
  for cutoff in @cutoffs {
    if cutoff.is_inside_corner { continue }
    clearance = cutoff.clearance(start.xy(), start.z)
    ahead = cutoff.clearance(start.xy() + rate.xy(), start.z + rate.z)
    inside = try inside.where_positive(clearance, ahead - clearance)
  }

  inside
}
