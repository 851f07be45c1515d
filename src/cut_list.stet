// Groups panels into the lines of a cut list.
import ./blank { Blank }
import ./matching { can_replace, is_handed_pair, is_identical, is_mirror_image }
import ./part { Part, Point, Tenths }

// One of the model's panels, with the corners of the wood that it needs.
pub data Item { id: Text, part: Part, wood: Wood }
pub type Wood = List<Point> where it.size > 0

// Positions in the list of items.
pub type Members = List<Size> where it.size > 0

pub data Line {
  members: Members,
  blank: Blank,
  mirror: Size?,  // The line that has this one's mirror image.
}

pub fn Line.quantity(self) -> Size { @members.size }

pub fn make(items: [Item], margin: Tenths) -> List<Line> {
  // Every panel is counted exactly once, and nothing else is counted.
  claim every at in 0..items.size { result.sum(line => line.members.count_of(at)) == 1 }
  claim result.sum(line => line.quantity()) == items.size

  // Every panel on a line fits in its blank, and is interchangeable with its first panel.
  claim every line in result {
    every at in line.members { at < items.size and line.blank.holds(items[at].wood, margin) }
  }

  claim every line in result { is_uniform(items, line.members) }

  groups = group(items)
  groups.map(members => Line {
    members,
    blank: blank_for(items, members, margin),
    mirror: groups.find_where(others => {
      others[0] != members[0] and is_mirror_image(items[members[0]].part, items[others[0]].part)
    }),
  })
}

spec fn is_uniform(items: [Item], members: [Size]) -> Bool {
  members.size > 0 and (every at in members { at < items.size }) and every i in 1..members.size {
    (first, other) = (items[members[0]].part, items[members[i]].part)
    can_replace(first, other) and not is_handed_pair(first, other)
  }
}

// Each panel is compared with a group's first, so small differences can't add up along a chain.
fn group(items: [Item]) -> List<Members> {
  claim every at in 0..items.size { result.sum(members => members.count_of(at)) == 1 }
  claim result.sum(members => members.size) == items.size
  claim every members in result { is_uniform(items, members) }

  var groups = List<Members>()
  for at, item in items {
    match groups.find_where(members => is_identical(items[members[0]].part, item.part)) {
      some(found) => groups[found].push(at)
      none => groups.push([at])
    }
  }

  groups
}

// Identical parts may differ by a hair, so the blank is sized for the largest.
fn blank_for(items: [Item], members: Members, margin: Tenths) -> Blank {
  claim every at in members { result.holds(items[at].wood, margin) }

  var largest = blank.around(items[members[0]].wood, margin)
  for at in members[1..] {
    own = blank.around(items[at].wood, margin)
    largest = Blank {
      length: max(largest.length, own.length),
      width: max(largest.width, own.width),
    }
  }

  largest
}
