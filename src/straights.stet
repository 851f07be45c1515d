// Finds the straight edges that an outline draws in several pieces.
import ./outline { Segment, nearly_parallel, negligible }

// `pieces` are the positions of the outline's sides that make it up.
pub data Straight { side: Segment, pieces: List<Size> }

// Rounding a model to 0.01 mm can put a corner this far off the straight edge that it's on.
const most_stray = 0.02

// If a side is in two of these, the later one has it. `breaks` has the sides that can't be joined
// to the one before.
pub fn find(sides: [Segment], breaks: Set<Size> = Set()) -> List<Straight> {
  proved require every side in sides { side.is_sound() }
  claim every straight in result { straight.is_along(sides) }

  // Exact splits go first, since they're joined even in a run that's a curve as a whole.
  [negligible, most_stray]
    .flat_map(
      stray => runs(sides.size, at => is_straight_into(sides, at, stray) and not breaks.has(at))
    )
    .flat_map(run => between_kinks(sides, run))
    .filter_map(run => whole_of(sides, run))
}

fn is_straight_into(sides: [Segment], at: Size, stray: F64) -> Bool {
  (before, after) = (sides[(at + sides.size - 1) % sides.size], sides[at])
  before.direction().dot(after.direction()) > nearly_parallel
    and Segment { start: before.start, end: after.end }.distance_outside(after.start).abs() <= stray
}

// The runs of positions around a ring, in which each carries on from the one before.
fn runs(count: Size, carries_on: fn(Size) -> Bool) -> List<List<Size>> {
  var found = List<List<Size>>()
  for first in 0..count {
    if carries_on(first) { continue }
    var run: List<Size> = [first]
    while carries_on((first + run.size) % count) { run.push((first + run.size) % count) }
    found.push(run)
  }

  found
}

// A run that's under this many millimeters long may be a bit of a fine curve. If that were parted
// until each bit passed for straight, the curve's ends would point the wrong way. So such a run has
// a kink only at a corner that's much farther off its line than rounding could put it.
const curve_bit = 200.0
const least_kink_in_curve = 10.0 * most_stray

// A kink looks straight beside a very short piece, so a run is parted at the corner that's farthest
// off its line.
fn between_kinks(sides: [Segment], run: [Size]) -> List<List<Size>> {
  if run.size < 2 { return [] }

  chord = Segment { start: sides[run[0]].start, end: sides[run[run.size - 1]].end }
  strays = run.map(at => chord.distance_outside(sides[at].start).abs())
  least_kink = if chord.length() < curve_bit { least_kink_in_curve } else { most_stray }
  if strays.find_max_by(stray => stray) is some(at) and strays[at] > least_kink {
    between_kinks(sides, run[..at]) + between_kinks(sides, run[at..])
  } else {
    [copy run]
  }
}

// Returns none unless the run is straight.
fn whole_of(sides: [Segment], run: [Size]) -> Straight? {
  proved require every side in sides { side.is_sound() }
  claim if result is some(straight) { straight.is_along(sides) }

  own = run.map(at => sides[at])
  side = Segment { start: (try own.first()).start, end: (try own.last()).end }
  is_straight = side.length() >= 0.001 and own.all(piece => {
    side.distance_outside(piece.start).abs() <= most_stray
      and side.distance_outside(piece.end).abs() <= most_stray
  })

  if is_straight { Straight { side, pieces: copy run } } else { none }
}

// The rest of this file says what a straight edge has to be.

pub spec fn Straight.is_along(self, sides: [Segment]) -> Bool {
  @side.is_sound() and every at in @pieces { at < sides.size and is_in_line(sides[at], @side) }
}

pub spec fn is_in_line(piece: Segment, whole: Segment) -> Bool {
  opaque

  (piece.start - whole.start).dot(whole.outward()).abs() <= 0.02
    and (piece.end - whole.start).dot(whole.outward()).abs() <= 0.02
}
