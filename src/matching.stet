// Decides whether two parts are identical, or mirror images.
import ./part { Edge, Part, Point, Slope, tolerance }

// The ways to lay a part down that keep its grain along x.
table Pose        | reverses_x: Bool | reverses_y: Bool {
  as_it_lies      | false            | false
  half_turn       | true             | true
  mirrored_along  | true             | false
  mirrored_across | false            | true
}

// Whether one can be cut and finished, and then fitted in the other's place.
pub fn is_identical(a: Part, b: Part) -> Bool {
  claim result == (can_replace(a, b) and not is_handed_pair(a, b))

  if not is_same_size_and_stock(a, b) { return false }
  if fits(a, b, :as_it_lies) { return true }

  // A half turn makes some mirror images fit, but then their figure would run opposite ways.
  if a.stock.good_faces == 1 { return fits(a, b, :half_turn) and not is_mirror_image(a, b) }

  // Turning a part over would make its bevels slope the wrong way.
  fits(a, b, :half_turn) or (a.edges.all(edge => edge.bevels.is_empty()) and is_mirror_image(a, b))
}

pub fn is_mirror_image(a: Part, b: Part) -> Bool {
  claim result == mirrors(a, b)

  is_same_size_and_stock(a, b) and (fits(a, b, :mirrored_along) or fits(a, b, :mirrored_across))
}

// Whether they're a left and a right that each have only one good face.
pub fn are_opposite_hands(a: Part, b: Part) -> Bool {
  claim result == is_handed_pair(a, b)

  a.stock.good_faces == 1
    and is_same_size_and_stock(a, b)
    and not fits(a, b, :as_it_lies)
    and is_mirror_image(a, b)
}

fn is_near(a: Int, b: Int) -> Bool { b - tolerance <= a <= b + tolerance }

fn is_same_size_and_stock(a: Part, b: Part) -> Bool {
  is_near(a.length, b.length)
    and is_near(a.width, b.width)
    and a.edges.size == b.edges.size
    and a.stock == b.stock
}

// Whether b, in this pose, has a's edges. Its outline may start at any corner.
fn fits(a: Part, b: Part, pose: Pose) -> Bool {
  require a.edges.size == b.edges.size
  claim result == lies_on(a, b, pose.reverses_x, pose.reverses_y)

  for first in 0..b.edges.size {
    if fits_from(a, b, pose, first) { return true }
  }

  false
}

fn fits_from(a: Part, b: Part, pose: Pose, first: Size) -> Bool {
  require a.edges.size == b.edges.size, first < b.edges.size
  claim result == lies_on_from(a, b, pose.reverses_x, pose.reverses_y, first)

  count = b.edges.size
  for at, edge in a.edges {
    partner = if pose.is_mirrored() { (first + count - at) % count } else { (first + at) % count }
    if not edge_fits(edge, b.edges[partner], b, pose) { return false }
  }

  true
}

fn Pose.is_mirrored(self) -> Bool { @reverses_x != @reverses_y }

// `other` is one of b's edges. In a mirror, it runs the other way around the outline.
fn edge_fits(edge: Edge, other: Edge, b: Part, pose: Pose) -> Bool {
  claim result == edge_lies_on(edge, other, b, pose.reverses_x, pose.reverses_y)

  edge.finish == other.finish
    and ends_fit((edge.start, edge.end), (other.start, other.end), b, pose)
    and edge.bevels.size == other.bevels.size
    and edge.bevels.all(slope => other.bevels.any(partner => slope_fits(slope, partner, b, pose)))
    and other.bevels.all(partner => edge.bevels.any(slope => slope_fits(slope, partner, b, pose)))
}

fn slope_fits(slope: Slope, other: Slope, b: Part, pose: Pose) -> Bool {
  is_near(slope.front, other.front)
    and is_near(slope.back, other.back)
    and ends_fit((slope.start, slope.end), (other.start, other.end), b, pose)
}

fn ends_fit(ends: (Point, Point), other: (Point, Point), b: Part, pose: Pose) -> Bool {
  (start, end) = if pose.is_mirrored() { (other.1, other.0) } else { other }
  point_fits(ends.0, start, b, pose) and point_fits(ends.1, end, b, pose)
}

fn point_fits(point: Point, other: Point, b: Part, pose: Pose) -> Bool {
  is_near(point.x, if pose.reverses_x { b.length - other.x } else { other.x })
    and is_near(point.y, if pose.reverses_y { b.width - other.y } else { other.y })
}

// The rest of this file says what "identical" and "mirror image" have to mean. It shares no code
// with the above.

// b is the same stock and size, with its grain the same way, and can be laid exactly on a. It's
// turned over to do that only if it has two good faces and square edges.
pub spec fn can_replace(a: Part, b: Part) -> Bool {
  opaque

  claim if result { a.stock == b.stock }

  fits_face_up = lies_on(a, b, false, false) or lies_on(a, b, true, true)
  can_turn_over = a.stock.good_faces == 2 and every edge in a.edges { edge.bevels.size == 0 }
  (is_cut_alike(a, b) and fits_face_up) or (can_turn_over and mirrors(a, b))
}

// b is the same stock and size, and lies on a once it's reflected along or across the grain.
pub spec fn mirrors(a: Part, b: Part) -> Bool {
  opaque

  is_cut_alike(a, b) and (lies_on(a, b, true, false) or lies_on(a, b, false, true))
}

// Mirror images with one good face, unless they have no hand at all.
pub spec fn is_handed_pair(a: Part, b: Part) -> Bool {
  opaque

  claim if result { a.stock == b.stock and a.stock.good_faces == 1 }

  a.stock.good_faces == 1 and mirrors(a, b) and not lies_on(a, b, false, false)
}

spec fn is_cut_alike(a: Part, b: Part) -> Bool {
  a.stock == b.stock and (a.length - b.length).abs() <= 2 and (a.width - b.width).abs() <= 2
}

// With b's length or width reversed as given, their edges pair off all the way around.
spec fn lies_on(a: Part, b: Part, reverse_x: Bool, reverse_y: Bool) -> Bool {
  any first in 0..b.edges.size { lies_on_from(a, b, reverse_x, reverse_y, first) }
}

// `first` is the edge of b that lies on a's first. In a mirror, the rest follow in reverse.
spec fn lies_on_from(a: Part, b: Part, reverse_x: Bool, reverse_y: Bool, first: Int) -> Bool {
  count = b.edges.size
  a.edges.size == count and 0 <= first < count and every at in 0..count {
    partner = wrapped(if reverse_x == reverse_y { first + at } else { first - at }, count)
    edge_lies_on(a.edges[at], b.edges[partner], b, reverse_x, reverse_y)
  }
}

spec fn wrapped(position: Int, count: Int) -> Int {
  if position < 0 {
    position + count
  } else if position >= count {
    position - count
  } else {
    position
  }
}

spec fn edge_lies_on(edge: Edge, other: Edge, b: Part, reverse_x: Bool, reverse_y: Bool) -> Bool {
  has_no_extra_bevel = every own in edge.bevels {
    any partner in other.bevels { slope_lies_on(own, partner, b, reverse_x, reverse_y) }
  }

  lacks_no_bevel = every partner in other.bevels {
    any own in edge.bevels { slope_lies_on(own, partner, b, reverse_x, reverse_y) }
  }

  edge.finish == other.finish
    and edge.bevels.size == other.bevels.size
    and has_no_extra_bevel
    and lacks_no_bevel
    and runs_along((edge.start, edge.end), (other.start, other.end), b, reverse_x, reverse_y)
}

spec fn slope_lies_on(own: Slope, other: Slope, b: Part, reverse_x: Bool, reverse_y: Bool) -> Bool {
  (own.front - other.front).abs() <= 2
    and (own.back - other.back).abs() <= 2
    and runs_along((own.start, own.end), (other.start, other.end), b, reverse_x, reverse_y)
}

spec fn runs_along(
  own: (Point, Point),
  other: (Point, Point),
  b: Part,
  reverse_x: Bool,
  reverse_y: Bool,
) -> Bool {
  if reverse_x == reverse_y {
    lands_on(own.0, other.0, b, reverse_x, reverse_y)
      and lands_on(own.1, other.1, b, reverse_x, reverse_y)
  } else {
    lands_on(own.0, other.1, b, reverse_x, reverse_y)
      and lands_on(own.1, other.0, b, reverse_x, reverse_y)
  }
}

spec fn lands_on(point: Point, other: Point, b: Part, reverse_x: Bool, reverse_y: Bool) -> Bool {
  off_x = if reverse_x { point.x + other.x - b.length } else { point.x - other.x }
  off_y = if reverse_y { point.y + other.y - b.width } else { point.y - other.y }
  off_x.abs() <= 2 and off_y.abs() <= 2
}

pub proof fn is_not_its_own_opposite(a: Part) { claim not is_handed_pair(a, a) }

// However a part is reflected, and at whichever corner the image's outline starts, the image is
// recognized. With one good face, it then passes for the part only if the part has no hand.
pub proof fn every_mirror_image_is_recognized(a: Part, b: Part, is_end_for_end: Bool, start: Size) {
  require a.stock == b.stock, a.length == b.length, a.width == b.width
  require start < a.edges.size, b.edges.size == a.edges.size
  require every at, edge in (b.edges[start..] + b.edges[..start]).reversed() {
    is_image_of(edge, a.edges[at], a, is_end_for_end)
  }

  claim is_mirror_image(a, b)
  claim if a.stock.good_faces == 1 and is_identical(a, b) { lies_on(a, b, false, false) }

  spec first = if start == 0 { b.edges.size - 1 } else { start - 1 }
  prove lies_on_from(a, b, is_end_for_end, not is_end_for_end, first)
}

// An outline runs counterclockwise, so a reflection swaps each edge's ends and its bevels' order.
spec fn is_image_of(image: Edge, edge: Edge, whole: Part, is_end_for_end: Bool) -> Bool {
  image.finish == edge.finish
    and is_opposite(image.start, edge.end, whole, is_end_for_end)
    and is_opposite(image.end, edge.start, whole, is_end_for_end)
    and image.bevels.size == edge.bevels.size
    and every at, slope in image.bevels {
      own = edge.bevels[edge.bevels.size - 1 - at]
      (slope.front, slope.back) == (own.front, own.back)
        and is_opposite(slope.start, own.end, whole, is_end_for_end)
        and is_opposite(slope.end, own.start, whole, is_end_for_end)
    }
}

spec fn is_opposite(image: Point, point: Point, whole: Part, is_end_for_end: Bool) -> Bool {
  if is_end_for_end {
    image.x == whole.length - point.x and image.y == point.y
  } else {
    image.x == point.x and image.y == whole.width - point.y
  }
}
