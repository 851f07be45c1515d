// Measures where some part of an edge's thickness is inside another slab, or close to it.
import vectors { vec3 }
import ./outline { Segment, negligible }
import ./probe { Probe, Stretch }
import ./slab { Slab, Spatial }

// The stretches of a side that come within `gap` of the other slab, in any direction. Both are
// taken as they're drawn, with square edges.
pub fn within(gap: F64, slab: Slab, side: Segment, other: Slab) -> List<Stretch> {
  drawn = Band {
    arris: probe.beside(slab, side, 0.0, 0.0),
    through: -slab.facing * slab.thickness(),
  }

  seen = drawn.seen_from(other.origin, direction => other.local(direction))
  if seen.between(2, -gap, other.thickness() + gap) is none { return [] }

  // What isn't near one of the other's sides can only be over a face, or between the two.
  from_middle = seen.seen_from(vec3(0.0, 0.0, other.thickness() / 2.0), v => vec3(0.0, 0.0, v.z))
  var found = from_middle.nearest_tracks().flat_map(track => {
    probe.common(drawn.along(track).inside(other, margin: gap), [track.stretch])
  })

  for theirs in other.sides {
    (direction, outward) = (theirs.direction(), theirs.outward())
    from_side = seen.seen_from(vec3(theirs.start.x, theirs.start.y, 0.0), v => {
      vec3(v.xy().dot(direction), v.xy().dot(outward), v.z)
    })

    found.append(from_side.near_rectangle(theirs.length(), other.thickness(), gap))
  }

  probe.union(found)
}

// The face of an edge. `through` leads from its arris on the good face to the one on the back.
data Band { arris: Probe, through: Spatial }

// A straight line on a band. At a distance along `stretch`, it's `depth + slope * distance` of the
// way through.
data Track { depth: F64, slope: F64, stretch: Stretch }

fn Band.along(self, track: Track) -> Probe {
  Probe {
    start: @arris.start + @through * track.depth,
    direction: @arris.direction + @through * track.slope,
    length: @arris.length,
  }
}

// The band from another origin. `axes` gives a direction's coordinates, and may drop some.
fn Band.seen_from(self, origin: Spatial, axes: fn(Spatial) -> Spatial) -> Band {
  Band {
    arris: Probe {
      start: axes(@arris.start - origin),
      direction: axes(@arris.direction),
      length: @arris.length,
    },
    through: axes(@through),
  }
}

// Where some of the band's thickness has this coordinate in a range.
fn Band.between(self, axis: vectors.Axis, low: F64, high: F64) -> Stretch? {
  rise = @through.component(axis)
  @arris.whole().where_between(
    @arris.start.component(axis),
    @arris.direction.component(axis),
    low - max(rise, 0.0),
    high - min(rise, 0.0),
  )
}

// At each distance along the band, its nearest point to the origin is on one of these.
fn Band.nearest_tracks(self) -> List<Track> {
  whole = @arris.whole()
  var tracks = [0.0, 1.0].map(depth => Track { depth, slope: 0.0, stretch: whole })
  if @through.length() < negligible * negligible { return tracks }

  toward = -@through / @through.length_squared()
  (depth, slope) = (@arris.start.dot(toward), @arris.direction.dot(toward))
  if whole.where_between(depth, slope, 0.0, 1.0) is some(stretch) {
    tracks.push(Track { depth, slope, stretch })
  }

  tracks
}

// Where the band is within `gap` of a rectangle that runs from the origin along x and z.
fn Band.near_rectangle(self, width: F64, height: F64, gap: F64) -> List<Stretch> {
  // Most sides are far away, so this saves measuring each of a curve's pieces.
  if @between(0, -gap, width + gap) is none or @between(1, -gap, gap) is none { return [] }

  // The rectangle's nearest point is at a corner, on a border or inside. So in each of x and z,
  // it's either at an end, or level with the band's point, which is written as none.
  var found = List<Stretch>()
  for x in [none, some(0.0), some(width)] {
    for z in [none, some(0.0), some(height)] {
      offset = @seen_from(vec3(x else 0.0, 0.0, z else 0.0), v => {
        vec3(if x is none { 0.0 } else { v.x }, v.y, if z is none { 0.0 } else { v.z })
      })

      for track in offset.nearest_tracks() {
        line = @along(track)
        var near = offset.along(track).near_origin(track.stretch, gap) else continue
        if x is none {
          near = near.where_between(line.start.x, line.direction.x, 0.0, width) else continue
        }

        if z is none {
          near = near.where_between(line.start.z, line.direction.z, 0.0, height) else continue
        }

        found.push(near)
      }
    }
  }

  found
}
