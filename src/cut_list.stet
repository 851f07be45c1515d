// Groups panels into the lines of a cut list.
import ./blank { Blank }
import ./matching {
  are_opposite_hands, can_replace, is_handed_pair, is_identical, is_mirror_image, mirrors,
}
import ./part { Part, Point, Tenths }

// One of the model's panels, with the corners of the wood that it needs.
pub data Item { id: Text, part: Part, wood: Wood }
pub type Wood = List<Point> where it.size > 0

// Positions in the list of items.
pub type Members = List<Size> where it.size > 0

pub data Line {
  members: Members,
  blank: Blank,
  mirror: Size?,  // The line that has this one's mirror image.
}

pub fn Line.quantity(self) -> Size { @members.size }

pub fn make(items: [Item], margin: Tenths) -> List<Line> {
  // Every panel is counted exactly once, and nothing else is counted.
  claim every at in 0..items.size { result.sum(line => line.members.count_of(at)) == 1 }
  claim result.sum(line => line.quantity()) == items.size

  // Every panel on a line fits in its blank, and is interchangeable with its first panel.
  claim every line in result {
    every at in line.members { at < items.size and line.blank.holds(items[at].wood, margin) }
  }

  claim every line in result { is_uniform(items, line.members) }

  // No two panels on a line are a mirrored pair with one good face.
  claim every line in result { has_one_hand(items, line.members) }

  // Lines aren't split without a reason, or one for each panel would meet the claims above.
  claim every later in 0..result.size {
    every earlier in 0..later {
      is_kept_off(items, result[earlier].members, result[later].members[0])
    }
  }

  // A line names another that has its mirror image, if there is one.
  claim every at, line in result {
    match line.mirror {
      some(other) =>
        other < result.size and other != at and are_mirrored(items, line, result[other])
      none => every other in 0..result.size {
        other == at or not are_mirrored(items, line, result[other])
      }
    }
  }

  groups = group(items)
  groups.map(members => Line {
    members,
    blank: blank_for(items, members, margin),
    mirror: groups.find_where(others => {
      others[0] != members[0] and is_mirror_image(items[members[0]].part, items[others[0]].part)
    }),
  })
}

spec fn is_uniform(items: [Item], members: [Size]) -> Bool {
  members.size > 0 and (every at in members { at < items.size }) and every i in 1..members.size {
    (first, other) = (items[members[0]].part, items[members[i]].part)
    can_replace(first, other) and not is_handed_pair(first, other)
  }
}

spec fn has_one_hand(items: [Item], members: [Size]) -> Bool {
  (every at in members { at < items.size }) and every one in members {
    every other in members { not is_handed_pair(items[one].part, items[other].part) }
  }
}

// Whether there's a reason for the panel at `outsider` not to be among these.
spec fn is_kept_off(items: [Item], members: [Size], outsider: Int) -> Bool {
  members.size > 0
    and 0 <= outsider < items.size
    and (every at in members { at < items.size })
    and (not can_replace(items[members[0]].part, items[outsider].part) or any at in members {
      is_handed_pair(items[at].part, items[outsider].part)
        or is_handed_pair(items[outsider].part, items[at].part)
    })
}

spec fn are_mirrored(items: [Item], line: Line, other: Line) -> Bool {
  (a, b) = (line.members[0], other.members[0])
  a < items.size and b < items.size and mirrors(items[a].part, items[b].part)
}

fn group(items: [Item]) -> List<Members> {
  claim every at in 0..items.size { result.sum(members => members.count_of(at)) == 1 }
  claim result.sum(members => members.size) == items.size
  claim every members in result { is_uniform(items, members) }
  claim every members in result { has_one_hand(items, members) }
  claim every later in 0..result.size {
    every earlier in 0..later {
      result[earlier][0] < result[later][0]
        and is_kept_off(items, result[earlier], result[later][0])
    }
  }

  var groups = List<Members>()
  for at, item in items {
    invariant every other in 0..items.size {
      groups.sum(members => members.count_of(other)) == if other < at { 1 } else { 0 }
    }

    invariant every members in groups {
      is_uniform(items, members) and has_one_hand(items, members)
    }

    invariant every members in groups { members[0] < at }

    proof matching.is_not_its_own_opposite(item.part)
    match groups.find_where(members => can_join(items, members, item.part)) {
      some(found) => groups[found].push(at)
      none => groups.push([at])
    }
  }

  groups
}

// A part is compared with a group's first, so small differences can't add up along a chain. But a
// left and a right can both be that close to the first, so its hand is compared with every
// member's.
fn can_join(items: [Item], members: Members, joining: Part) -> Bool {
  proved require is_uniform(items, members), has_one_hand(items, members)
  claim result
    == (can_replace(items[members[0]].part, joining) and every at in members {
      not is_handed_pair(items[at].part, joining) and not is_handed_pair(joining, items[at].part)
    })

  if not is_identical(items[members[0]].part, joining) { return false }
  if joining.stock.good_faces == 2 { return true }

  // An exact copy has been through those comparisons already, which keeps a long line quick.
  if members.find_last_where(at => items[at].part == joining) is not none { return true }

  members.all(at => {
    not are_opposite_hands(items[at].part, joining)
      and not are_opposite_hands(joining, items[at].part)
  })
}

// Identical parts may differ by a hair, so the blank is sized for the largest.
fn blank_for(items: [Item], members: Members, margin: Tenths) -> Blank {
  claim every at in members { result.holds(items[at].wood, margin) }

  var largest = blank.around(items[members[0]].wood, margin)
  for at in members[1..] {
    own = blank.around(items[at].wood, margin)
    largest = Blank {
      length: max(largest.length, own.length),
      width: max(largest.width, own.width),
    }
  }

  largest
}
