import random
import vectors { vec3 }
import ./fixtures { shelf }
import ./probe

// The wedge is on the shelf's edge 2, so the model can test a point in the model's own axes.
test "a probe is in a bevel's wedge just where its points are" (seed: u32) {
  var rng = random.new(seed)
  flat = slab.lay_flat(shelf)
  (front, back) = (40.0 * rng.float() - 10.0, 40.0 * rng.float() - 10.0)
  bevel = Bevel { other: 1, joint: :butt, stretch: Stretch { from: 10.0, to: 30.0 }, front, back }
  cut = of(flat, [[], [bevel], [], []])
  for _ in 0..20 {
    ends = List.filled_by(2, _ => {
      vec3(590.0 + 40.0 * rng.float(), 40.0 * rng.float(), 10.0 - 38.0 * rng.float())
    })

    length = (ends[1] - ends[0]).length()
    line = probe.Probe { start: ends[0], direction: (ends[1] - ends[0]) / length, length }
    found = wedges_along(line, flat, cut).first()
    for step in 1..20 {
      distance = length * F64(step) / 20.0
      point = line.start + line.direction * distance
      face = 600.0 + front + (back - front) * -point.z / 18.0
      is_in_wedge = 600.0 <= point.x <= face and 10.0 <= point.y <= 30.0 and -18.0 <= point.z <= 0.0
      expect (found is some(inside) and inside.from <= distance <= inside.to) == is_in_wedge
    }
  }
}
