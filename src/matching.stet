// Decides whether two parts are identical, or mirror images.
part proofs/matching

import ./edges { Finish }
import ./part { Edge, Part, Point, Slope, tolerance }

// The ways to lay a part down that keep its grain along x.
table Pose        | reverses_x: Bool | reverses_y: Bool {
  as_it_lies      | false            | false
  half_turn       | true             | true
  mirrored_along  | true             | false
  mirrored_across | false            | true
}

// The outline or a cutout of a part that's been laid down, with its length or its width reversed.
data Laid { part: read Part, edges: [Edge], reverses_x: Bool, reverses_y: Bool }

// A straight line as it's laid, in tenths of a millimeter. It's tried in equal steps.
data Stroke { x: Extent, y: Extent, run: Extent, rise: Extent }
type Extent = Int where -400_000_000 <= it <= 400_000_000

// Where a point is laid.
data Spot { x: Int, y: Int }

// Whether one can be cut and finished, and then fitted in the other's place.
pub fn is_identical(a: Part, b: Part) -> Bool {
  claim result == (can_replace(a, b) and not is_handed_pair(a, b))

  if not is_same_size_and_stock(a, b) { return false }
  if fits(a, b, :as_it_lies) { return true }

  // A half turn makes some mirror images fit, but then their figure would run opposite ways.
  if a.stock.good_faces == 1 { return fits(a, b, :half_turn) and not is_mirror_image(a, b) }

  // Turning a part over would make its bevels slope the wrong way.
  fits(a, b, :half_turn) or (not has_bevels(a) and is_mirror_image(a, b))
}

fn has_bevels(a: Part) -> Bool {
  a.edges.any(edge => not edge.bevels.is_empty())
    or a.cutouts.any(edges => edges.any(edge => not edge.bevels.is_empty()))
}

pub fn is_mirror_image(a: Part, b: Part) -> Bool {
  claim result == mirrors(a, b)

  is_same_size_and_stock(a, b) and (fits(a, b, :mirrored_along) or fits(a, b, :mirrored_across))
}

// Whether they're a left and a right that each have only one good face.
pub fn are_opposite_hands(a: Part, b: Part) -> Bool {
  claim result == is_handed_pair(a, b)

  a.stock.good_faces == 1
    and is_same_size_and_stock(a, b)
    and not fits(a, b, :as_it_lies)
    and is_mirror_image(a, b)
}

fn is_near(a: Int, b: Int) -> Bool { b - tolerance <= a <= b + tolerance }

fn is_same_size_and_stock(a: Part, b: Part) -> Bool {
  is_near(a.length, b.length) and is_near(a.width, b.width) and a.stock == b.stock
}

// Whether b, in this pose, has a's shape and edges. Their corners needn't pair off, since a model
// may put one partway along an edge.
fn fits(a: Part, b: Part, pose: Pose) -> Bool {
  claim result == lies_on(a, b, pose.reverses_x, pose.reverses_y)

  first = Laid { part: a, edges: a.edges, reverses_x: false, reverses_y: false }
  second = Laid {
    part: b,
    edges: b.edges,
    reverses_x: pose.reverses_x,
    reverses_y: pose.reverses_y,
  }

  a.cutouts.size == b.cutouts.size
    and first.matches(second)
    and first.has_cutouts_on(second)
    and second.has_cutouts_on(first)
}

// Each cutout has to match a single one.
fn Laid.has_cutouts_on(self, other: Laid) -> Bool {
  claim result == cutouts_lie_on(self, other)

  placed = other.part.cutouts.map(edges => {
    theirs = Laid { ..other, edges }
    (theirs.lowest_corner(), theirs)
  })

  @part.cutouts.all(edges => {
    own = Laid { ..self, edges }

    // Trying those in the same place first keeps a grille of many holes quick.
    here = own.lowest_corner()
    placed.any(((place, theirs)) => place.is_within(2 * tolerance, here) and own.matches(theirs))
      or placed.any(((_, theirs)) => own.matches(theirs))
  })
}

fn Spot.is_within(self, slack: Int, other: Spot) -> Bool {
  other.x - slack <= @x <= other.x + slack and other.y - slack <= @y <= other.y + slack
}

fn Laid.lowest_corner(self) -> Spot {
  var lowest = Spot { x: @part.length, y: @part.width }
  for edge in @edges {
    corner = @spot(edge.start)
    lowest = Spot { x: min(lowest.x, corner.x), y: min(lowest.y, corner.y) }
  }

  lowest
}

fn Laid.matches(self, other: Laid) -> Bool {
  claim result == coincide(self, other)

  @follows(other) and other.follows(self)
}

fn Laid.follows(self, other: Laid) -> Bool {
  claim result == is_traced_by(self, other)

  var near: Size = 0
  for edge in @edges {
    near = other.trace_edges(@stroke(edge.start, edge.end), edge.finish, near) else return false
    if not edge.bevels.all(slope => other.slopes_along(@stroke(slope.start, slope.end), slope)) {
      return false
    }
  }

  true
}

// Follows a stroke along edges with this finish, and returns the last of them.
fn Laid.trace_edges(self, stroke: Stroke, finish: Finish, near: Size) -> Size? {
  claim (result is not none) == lies_along(stroke, self, finish)

  trace_along(EdgeTrail { laid: self, finish }, stroke, near)
}

// Whether all of a stroke is beveled as this slope is, in however many stretches.
fn Laid.slopes_along(self, stroke: Stroke, slope: Slope) -> Bool {
  claim result == is_beveled_along(stroke, self, slope)

  stretches = @edges
    .flat_map(edge => edge.bevels)
    .filter(own => is_near(own.front, slope.front) and is_near(own.back, slope.back))
    .map(own => @stroke(own.start, own.end))
  trail = SlopeTrail { stretches }
  prove every step in 0..=steps_in(stroke) {
    has_piece_by_step(trail, stroke, step) == has_slope_by_step(self, stroke, step, slope)
  }

  trace_along(trail, stroke, 0) is not none
}

// The pieces that a stroke may be traced along. There's none at a position that's off either end.
trait Trail {
  size(self) -> Size
  piece(self, at: Int) -> Stroke?
}

// The edges that have one finish. The others leave gaps among the positions.
data EdgeTrail { laid: Laid, finish: Finish }

EdgeTrail is Trail {
  fn size(self) -> Size { @laid.edges.size }

  fn piece(self, at: Int) -> Stroke? {
    edge = try @laid.edges.get(at)
    if edge.finish == @finish { @laid.stroke(edge.start, edge.end) } else { none }
  }
}

// The stretches that have one bevel.
data SlopeTrail { stretches: List<Stroke> }

SlopeTrail is Trail {
  fn size(self) -> Size { @stretches.size }

  fn piece(self, at: Int) -> Stroke? { @stretches.get(at) }
}

// Follows a stroke from end to end, and returns the position of the last piece that it's on.
fn trace_along<T: Trail>(trail: T, stroke: Stroke, near: Size) -> Size? {
  claim (result is not none)
    == every step in 0..=steps_in(stroke) { has_piece_by_step(trail, stroke, step) }

  // One piece usually has all of it, and it's the one at its middle.
  steps = stroke.steps()
  var (at, piece) = try find_piece(trail, stroke, steps / 2, near)
  if piece == stroke {
    proof passes_along_itself(stroke)
    return at
  }

  var step = 0
  while step <= steps {
    // No step is skipped unless one piece passes those to either side of it.
    invariant 0 <= step and every done in 0..step { has_piece_by_step(trail, stroke, done) }
    decreases steps + 1 - step

    (at, piece) = try find_piece(trail, stroke, step, at)
    var last = steps
    while not piece.passes(stroke, last) {
      decreases last

      last = (step + last) / 2
    }

    proof is_by_steps_between(piece, stroke, step, last)
    step = last + 1
  }

  at
}

// A piece that passes a step along the stroke, and its position. It's quickest if that's by `near`.
fn find_piece<T: Trail>(trail: T, stroke: Stroke, step: Int, near: Size) -> (Size, Stroke)? {
  proved require 0 <= step <= steps_in(stroke)
  claim (result is not none) == has_piece_by_step(trail, stroke, step)
  claim if result is some((at, piece)) {
    at < trail.size() and trail.piece(at) == piece and is_by_step(piece, stroke, step)
  }

  for at in [near, near + 1, near - 1] {
    if trail.piece(at) is some(piece) and piece.passes(stroke, step) { return (at, piece) }
  }

  for at in 0..trail.size() {
    if trail.piece(at) is some(piece) and piece.passes(stroke, step) { return (at, piece) }
  }

  none
}

fn Stroke.steps(self) -> Int { 2 * max(max(@run.abs(), @rise.abs()), 1) }

// Whether this comes within the tolerance of a step along the other stroke.
fn Stroke.passes(self, other: Stroke, step: Int) -> Bool {
  proved require 0 <= step <= steps_in(other)
  claim result == is_by_step(self, other, step)

  steps = other.steps()
  x = (other.x - @x) * steps + other.run * step
  y = (other.y - @y) * steps + other.rise * step
  (min(@run, 0) - tolerance) * steps <= x <= (max(@run, 0) + tolerance) * steps
    and (min(@rise, 0) - tolerance) * steps <= y <= (max(@rise, 0) + tolerance) * steps
    and (i128(@run) * i128(y) - i128(@rise) * i128(x)).abs()
      <= i128(tolerance * steps * (@run.abs() + @rise.abs()))
}

fn Laid.stroke(self, start: Point, end: Point) -> Stroke {
  claim result == stroke_of(self, start, end)

  (from, to) = (@spot(start), @spot(end))
  Stroke { x: from.x, y: from.y, run: to.x - from.x, rise: to.y - from.y }
}

fn Laid.spot(self, point: Point) -> Spot {
  Spot {
    x: if @reverses_x { @part.length - point.x } else { point.x },
    y: if @reverses_y { @part.width - point.y } else { point.y },
  }
}

// The rest of this file says what "identical" and "mirror image" have to mean. It shares no code
// with the above.

// b is the same stock and size, with its grain the same way, and can be laid exactly on a. It's
// turned over to do that only if it has two good faces and square edges.
pub spec fn can_replace(a: Part, b: Part) -> Bool {
  opaque

  claim if result { a.stock == b.stock }

  fits_face_up = lies_on(a, b, false, false) or lies_on(a, b, true, true)
  can_turn_over = a.stock.good_faces == 2
    and are_square(a.edges)
    and every edges in a.cutouts { are_square(edges) }
  (is_cut_alike(a, b) and fits_face_up) or (can_turn_over and mirrors(a, b))
}

spec fn are_square(edges: [Edge]) -> Bool {
  every edge in edges { edge.bevels.size == 0 }
}

// b is the same stock and size, and lies on a once it's reflected along or across the grain.
pub spec fn mirrors(a: Part, b: Part) -> Bool {
  opaque

  is_cut_alike(a, b) and (lies_on(a, b, true, false) or lies_on(a, b, false, true))
}

// Mirror images with one good face, unless they have no hand at all.
pub spec fn is_handed_pair(a: Part, b: Part) -> Bool {
  opaque

  claim if result { a.stock == b.stock and a.stock.good_faces == 1 }

  a.stock.good_faces == 1 and mirrors(a, b) and not lies_on(a, b, false, false)
}

spec fn is_cut_alike(a: Part, b: Part) -> Bool {
  a.stock == b.stock and (a.length - b.length).abs() <= 2 and (a.width - b.width).abs() <= 2
}

// With b's length or width reversed as given, the outlines coincide, and so do the cutouts.
spec fn lies_on(a: Part, b: Part, reverses_x: Bool, reverses_y: Bool) -> Bool {
  first = Laid { part: a, edges: a.edges, reverses_x: false, reverses_y: false }
  second = Laid { part: b, edges: b.edges, reverses_x, reverses_y }
  coincide(first, second)
    and a.cutouts.size == b.cutouts.size
    and cutouts_lie_on(first, second)
    and cutouts_lie_on(second, first)
}

spec fn cutouts_lie_on(laid: Laid, other: Laid) -> Bool {
  every own in laid.part.cutouts {
    any theirs in other.part.cutouts {
      coincide(Laid { ..laid, edges: own }, Laid { ..other, edges: theirs })
    }
  }
}

// Each runs along the other all the way around.
spec fn coincide(first: Laid, second: Laid) -> Bool {
  is_traced_by(first, second) and is_traced_by(second, first)
}

spec fn is_traced_by(laid: Laid, other: Laid) -> Bool {
  every edge in laid.edges { edge_lies_on(laid, edge, other) }
}

// All of it is on the other's edges of the same finish, and the other has its bevels.
spec fn edge_lies_on(laid: Laid, edge: Edge, other: Laid) -> Bool {
  lies_along(stroke_of(laid, edge.start, edge.end), other, edge.finish)
    and every slope in edge.bevels {
      is_beveled_along(stroke_of(laid, slope.start, slope.end), other, slope)
    }
}

// From one end to the other, the stroke is on edges that have this finish.
spec fn lies_along(stroke: Stroke, laid: Laid, finish: Finish) -> Bool {
  opaque

  every step in 0..=steps_in(stroke) { has_edge_by_step(laid, stroke, step, finish) }
}

// No step is longer than 0.05 mm either way.
spec fn steps_in(stroke: Stroke) -> Int { 2 * max(max(stroke.run.abs(), stroke.rise.abs()), 1) }

spec fn has_edge_by_step(laid: Laid, stroke: Stroke, step: Int, finish: Finish) -> Bool {
  any edge in laid.edges {
    edge.finish == finish and is_by_step(stroke_of(laid, edge.start, edge.end), stroke, step)
  }
}

// The edge meets the square that reaches 0.2 mm each way from this step along the stroke. It would
// miss only if it were wholly beyond one of the square's sides, or had all four of its corners to
// one side. Lengths are multiplied by the number of steps, so that nothing is rounded.
spec fn is_by_step(edge: Stroke, stroke: Stroke, step: Int) -> Bool {
  opaque

  (steps, half) = (steps_in(stroke), 2 * steps_in(stroke))
  start_x = (edge.x - stroke.x) * steps - stroke.run * step
  start_y = (edge.y - stroke.y) * steps - stroke.rise * step
  (end_x, end_y) = (start_x + edge.run * steps, start_y + edge.rise * steps)
  is_beyond = min(start_x, end_x) > half
    or max(start_x, end_x) < -half
    or min(start_y, end_y) > half
    or max(start_y, end_y) < -half

  center = edge.rise * start_x - edge.run * start_y
  (a, b) = (half * (edge.run + edge.rise), half * (edge.run - edge.rise))
  not is_beyond
    and center + min(min(a, b), min(-a, -b)) <= 0 <= center + max(max(a, b), max(-a, -b))
}

spec fn stroke_of(laid: Laid, start: Point, end: Point) -> Stroke {
  (x, y) = (x_of(laid, start), y_of(laid, start))
  Stroke { x, y, run: x_of(laid, end) - x, rise: y_of(laid, end) - y }
}

// From one end to the other, the stroke is on stretches that have this slope to within 0.2 mm.
spec fn is_beveled_along(stroke: Stroke, laid: Laid, slope: Slope) -> Bool {
  opaque

  every step in 0..=steps_in(stroke) { has_slope_by_step(laid, stroke, step, slope) }
}

spec fn has_slope_by_step(laid: Laid, stroke: Stroke, step: Int, slope: Slope) -> Bool {
  any edge in laid.edges {
    any own in edge.bevels {
      (own.front - slope.front).abs() <= 2
        and (own.back - slope.back).abs() <= 2
        and is_by_step(stroke_of(laid, own.start, own.end), stroke, step)
    }
  }
}

spec fn x_of(laid: Laid, point: Point) -> Int {
  if laid.reverses_x { laid.part.length - point.x } else { point.x }
}

spec fn y_of(laid: Laid, point: Point) -> Int {
  if laid.reverses_y { laid.part.width - point.y } else { point.y }
}
