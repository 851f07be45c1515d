// Polygons in a plane, in millimeters.
import vectors { Vec2, vec2 }

pub type Flat = Vec2<F64>

pub data Segment { start: Flat, end: Flat }
pub data Bounds { low: Flat, high: Flat }

// Points that are closer than this are the same point.
pub const negligible = 1e-4

// The cosine of 30 degrees. Edges that are closer than that to parallel would meet far away once
// they were moved.
pub const nearly_parallel = 0.866

// The model's own limits keep every corner well within this.
pub spec fn is_in_range(point: Flat) -> Bool { point.x.abs() <= 2e7 and point.y.abs() <= 2e7 }

// It's in range, and long enough to have a direction.
pub spec fn Segment.is_sound(self) -> Bool {
  is_in_range(@start) and is_in_range(@end) and @length() >= 0.001
}

pub fn Segment.length(self) -> F64 { (@end - @start).length() }

// Its mirror image, with x and y swapped.
pub fn Segment.reflected(self) -> Segment {
  claim if @is_sound() { result.is_sound() }

  Segment { start: vec2(@start.y, @start.x), end: vec2(@end.y, @end.x) }
}

pub spec fn is_direction(direction: Flat) -> Bool {
  direction.x.abs() <= 1.001
    and direction.y.abs() <= 1.001
    and (direction.dot(direction) - 1.0).abs() <= 1e-12
}

pub fn Segment.direction(self) -> Flat {
  claim if @is_sound() { is_direction(result) }
  claim if @is_sound() { (result.x * @length() - (@end.x - @start.x)).abs() <= 1e-6 }
  claim if @is_sound() { (result.y * @length() - (@end.y - @start.y)).abs() <= 1e-6 }

  (@end - @start) / @length()
}

// The point that's this far along it.
pub fn Segment.at(self, distance: F64) -> Flat { @start + @direction() * distance }

// Points away from the wood, which is on the left.
pub fn Segment.outward(self) -> Flat {
  direction = @direction()
  vec2(direction.y, -direction.x)
}

// The sides of the polygon that has these corners.
pub fn sides_through(corners: [Flat]) -> List<Segment> {
  List.filled_by(corners.size, i => Segment {
    start: corners[i],
    end: corners[(i + 1) % corners.size],
  })
}

pub fn Bounds.size(self) -> Flat { @high - @low }

// Whether the gap between two boxes is no more than this, along each axis.
pub fn Bounds.is_within(self, gap: F64, other: Bounds) -> Bool {
  apart = @low.max(other.low) - @high.min(other.high)
  apart.x <= gap and apart.y <= gap
}

pub fn Segment.bounds(self) -> Bounds { Bounds { low: @start.min(@end), high: @start.max(@end) } }

pub fn bounds(points: [Flat]) -> Bounds {
  require not points.is_empty()
  claim if every point in points { is_in_range(point) } { result.is_around(points) }

  var low = points[0], high = points[0]
  for at, point in points {
    invariant if every each in points { is_in_range(each) } {
      Bounds { low, high }.is_around(points[..max(at, 1)])
    }

    low = low.min(point)
    high = high.max(point)
  }

  Bounds { low, high }
}

pub fn bounds_of(sides: [Segment]) -> Bounds { bounds(sides.map(side => side.start)) }

// Every point is inside, and each of the four sides has one on it.
pub spec fn Bounds.is_around(self, points: [Flat]) -> Bool {
  (every point in points {
    @low.x <= point.x <= @high.x and @low.y <= point.y <= @high.y
  })
    and (any point in points { point.x == @low.x })
    and (any point in points { point.y == @low.y })
    and (any point in points { point.x == @high.x })
    and (any point in points { point.y == @high.y })
}

fn Segment.touches(self, point: Flat) -> Bool {
  along = (point - @start).dot(@direction())
  -negligible <= along <= @length() + negligible and @distance_outside(point).abs() <= negligible
}

// How far a point is outside the line through this segment. It's negative on the inside.
pub fn Segment.distance_outside(self, point: Flat) -> F64 { (point - @start).dot(@outward()) }

fn Segment.separates_ends_of(self, other: Segment) -> Bool {
  (a, b) = (@distance_outside(other.start), @distance_outside(other.end))
  min(a, b) < -negligible and max(a, b) > negligible
}

fn Segment.distance_from(self, point: Flat) -> F64 {
  along = (point - @start).dot(@direction()).clamp(0.0, @length())
  (point - @start - @direction() * along).length()
}

pub fn Segment.distance_to(self, other: Segment) -> F64 {
  if @separates_ends_of(other) and other.separates_ends_of(self) { return 0.0 }
  min(
    min(@distance_from(other.start), @distance_from(other.end)),
    min(other.distance_from(@start), other.distance_from(@end)),
  )
}

// Whether a closed outline crosses or touches itself.
pub fn meets_itself(sides: [Segment]) -> Bool {
  for i, side in sides {
    for j, other in sides {
      if i == j { continue }
      if side.separates_ends_of(other) and other.separates_ends_of(side) { return true }
      if j != (i + 1) % sides.size and side.touches(other.start) { return true }
    }
  }

  false
}

// The result is negative if the corners run clockwise.
pub fn area(corners: [Flat]) -> F64 {
  var twice_area = 0.0
  for at, corner in corners { twice_area += corner.cross(corners[(at + 1) % corners.size]) }
  twice_area / 2.0
}
