// The rectangle that a part is cut from.
import ./model { Sheet }
import ./part { Point, Tenths }

// In whole millimeters. The length runs along the grain, even where it's less than the width.
pub data Blank { length: Int, width: Int }

// Every two points fit within the blank, without turning it, and leave a margin on each side.
pub spec fn Blank.holds(self, wood: [Point], margin: Int) -> Bool {
  every a in wood {
    every b in wood {
      a.x - b.x + 2 * margin <= 10 * @length and a.y - b.y + 2 * margin <= 10 * @width
    }
  }
}

pub fn around(wood: [Point], margin: Tenths) -> Blank {
  require not wood.is_empty()
  claim result.holds(wood, margin)

  // It's no larger than it has to be.
  claim not Blank { ..result, length: result.length - 1 }.holds(wood, margin)
  claim not Blank { ..result, width: result.width - 1 }.holds(wood, margin)

  Blank {
    length: (spread(wood.map(point => point.x)) + 2 * margin).ceil_div(10),
    width: (spread(wood.map(point => point.y)) + 2 * margin).ceil_div(10),
  }
}

// Gives up margin to stay within a sheet. `bare` is the same blank with no margin.
pub fn Blank.kept_within(self, sheet: Sheet, bare: Blank) -> Blank {
  Blank {
    length: if bare.length <= sheet[0] { min(@length, sheet[0]) } else { @length },
    width: if bare.width <= sheet[1] { min(@width, sheet[1]) } else { @width },
  }
}

fn spread(values: [Tenths]) -> Int {
  (some(lowest), some(highest)) = (values.min(), values.max()) else panic("a part has corners")
  highest - lowest
}

expect around([Point { x: -30, y: 0 }, Point { x: 971, y: 6000 }], 0)
  == Blank { length: 101, width: 600 }

expect around([Point { x: 0, y: 0 }, Point { x: 1000, y: 500 }], 25)
  == Blank { length: 105, width: 55 }
