// Lemmas about tracing a stroke, and the proof that every mirror image is recognized.
part of matching

pub proof fn is_not_its_own_opposite(a: Part) {
  claim not is_handed_pair(a, a)

  spec laid = Laid { part: a, edges: a.edges, reverses_x: false, reverses_y: false }
  coincides_with_itself(laid)
}

proof fn coincides_with_itself(laid: Laid) { claim coincide(laid, laid) }

// However a part is reflected, at whichever corners the image's outline and cutouts start, and in
// whatever order its cutouts are, the image is recognized. With one good face, it then passes for
// the part only if the part has no hand.
pub proof fn every_mirror_image_is_recognized(a: Part, b: Part, is_end_for_end: Bool) {
  require a.stock == b.stock, a.length == b.length, a.width == b.width
  require is_reflection(b.edges, a.edges, a, is_end_for_end), a.cutouts.size == b.cutouts.size
  require every own in a.cutouts {
    any image in b.cutouts { is_reflection(image, own, a, is_end_for_end) }
  }

  require every image in b.cutouts {
    any own in a.cutouts { is_reflection(image, own, a, is_end_for_end) }
  }

  claim is_mirror_image(a, b)
  claim if a.stock.good_faces == 1 and is_identical(a, b) { lies_on(a, b, false, false) }

  spec first = Laid { part: a, edges: a.edges, reverses_x: false, reverses_y: false }
  spec second = Laid {
    part: b,
    edges: b.edges,
    reverses_x: is_end_for_end,
    reverses_y: not is_end_for_end,
  }

  reflection_coincides(first, second)
  prove every own in a.cutouts {
    every image in b.cutouts {
      if is_reflection(image, own, a, is_end_for_end) {
        coincide(Laid { ..first, edges: own }, Laid { ..second, edges: image })
      }
    }
  }

  prove cutouts_lie_on(second, first)
}

proof fn reflection_coincides(first: Laid, second: Laid) {
  require first.part.length == second.part.length, first.part.width == second.part.width
  require not first.reverses_x, not first.reverses_y, second.reverses_x != second.reverses_y
  require is_reflection(second.edges, first.edges, first.part, second.reverses_x)

  claim coincide(first, second)

  spec count = first.edges.size
  prove every start in 0..count {
    if is_reflection_from(start, second.edges, first.edges, first.part, second.reverses_x) {
      coincide(first, second)
    }
  } by {
    prove every at in 0..count {
      edge_lies_on(first, first.edges[at], second) and edge_lies_on(second, second.edges[at], first)
    } by {
      spec across = if at < start { start - 1 - at } else { start + count - 1 - at }
      image_lies_on(first, at, second, across)
      image_lies_on(first, across, second, at)
    }
  }
}

proof fn image_lies_on(first: Laid, at: Size, second: Laid, across: Size) {
  require at < first.edges.size, across < second.edges.size
  require first.part.length == second.part.length, first.part.width == second.part.width
  require not first.reverses_x, not first.reverses_y, second.reverses_x != second.reverses_y

  spec (edge, image) = (first.edges[at], second.edges[across])

  require is_image_of(image, edge, first.part, second.reverses_x)

  claim edge_lies_on(first, edge, second) and edge_lies_on(second, image, first)

  spec (own, theirs) =
    (stroke_of(first, edge.start, edge.end), stroke_of(second, image.start, image.end))
  passes_along_reverse(own, theirs)
  passes_along_reverse(theirs, own)

  spec count = edge.bevels.size
  prove every index in 0..count {
    (slope, mirrored) = (edge.bevels[index], image.bevels[count - 1 - index])
    is_beveled_along(stroke_of(first, slope.start, slope.end), second, slope)
      and is_beveled_along(stroke_of(second, mirrored.start, mirrored.end), first, mirrored)
  } by {
    spec (slope, mirrored) = (edge.bevels[index], image.bevels[count - 1 - index])
    spec (a, b) =
      (stroke_of(first, slope.start, slope.end), stroke_of(second, mirrored.start, mirrored.end))
    passes_along_reverse(a, b)
    passes_along_reverse(b, a)
  }
}

spec fn has_piece_by_step<T: Trail>(trail: T, stroke: Stroke, step: Int) -> Bool {
  any at in 0..trail.size() {
    trail.piece(at) is some(piece) and is_by_step(piece, stroke, step)
  }
}

proof fn passes_along_itself(stroke: Stroke) {
  claim every step in 0..=steps_in(stroke) { is_by_step(stroke, stroke, step) }
}

proof fn passes_along_reverse(stroke: Stroke, back: Stroke) {
  require is_reverse_of(back, stroke)
  claim every step in 0..=steps_in(stroke) { is_by_step(back, stroke, step) }
}

spec fn is_reverse_of(back: Stroke, stroke: Stroke) -> Bool {
  (back.x, back.y, back.run, back.rise)
    == (stroke.x + stroke.run, stroke.y + stroke.rise, -stroke.run, -stroke.rise)
}

// An edge is straight, so it can't leave a stroke and come back.
proof fn is_by_steps_between(edge: Stroke, stroke: Stroke, first: Int, last: Int) {
  require is_by_step(edge, stroke, first), is_by_step(edge, stroke, last)
  claim every step in first..=last { is_by_step(edge, stroke, step) } by {
    is_by_step_between(edge, stroke, first, step, last)
  }
}

proof fn is_by_step_between(edge: Stroke, stroke: Stroke, first: Int, step: Int, last: Int) {
  require is_by_step(edge, stroke, first), is_by_step(edge, stroke, last), first <= step <= last
  claim is_by_step(edge, stroke, step)

  spec rate = edge.run * stroke.rise - edge.rise * stroke.run
  prove min(rate * first, rate * last) <= rate * step <= max(rate * first, rate * last)
  prove min(stroke.run * first, stroke.run * last)
    <= stroke.run * step
    <= max(stroke.run * first, stroke.run * last)
  prove min(stroke.rise * first, stroke.rise * last)
    <= stroke.rise * step
    <= max(stroke.rise * first, stroke.rise * last)
}

spec fn is_reflection(image: [Edge], edges: [Edge], whole: Part, is_end_for_end: Bool) -> Bool {
  opaque

  any start in 0..edges.size {
    is_reflection_from(start, image, edges, whole, is_end_for_end)
  }
}

spec fn is_reflection_from(
  start: Int,
  image: [Edge],
  edges: [Edge],
  whole: Part,
  is_end_for_end: Bool,
) -> Bool {
  0 <= start < edges.size == image.size
    and every at, edge in (image[start..] + image[..start]).reversed() {
      is_image_of(edge, edges[at], whole, is_end_for_end)
    }
}

// An edge has the wood on its left, so a reflection swaps each edge's ends and its bevels' order.
spec fn is_image_of(image: Edge, edge: Edge, whole: Part, is_end_for_end: Bool) -> Bool {
  image.finish == edge.finish
    and is_opposite(image.start, edge.end, whole, is_end_for_end)
    and is_opposite(image.end, edge.start, whole, is_end_for_end)
    and image.bevels.size == edge.bevels.size
    and every at, slope in image.bevels {
      own = edge.bevels[edge.bevels.size - 1 - at]
      (slope.front, slope.back) == (own.front, own.back)
        and is_opposite(slope.start, own.end, whole, is_end_for_end)
        and is_opposite(slope.end, own.start, whole, is_end_for_end)
    }
}

spec fn is_opposite(image: Point, point: Point, whole: Part, is_end_for_end: Bool) -> Bool {
  if is_end_for_end {
    image.x == whole.length - point.x and image.y == point.y
  } else {
    image.x == point.x and image.y == whole.width - point.y
  }
}
