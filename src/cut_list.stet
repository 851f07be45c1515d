// Groups panels into the lines of a cut list.
import ./blank { Blank }
import ./matching {
  are_opposite_hands, can_replace, is_handed_pair, is_identical, is_mirror_image, mirrors,
}
import ./part { Part, Point, Tenths }

// One of the model's panels, with the corners of the wood that it needs.
pub data Item { id: Text, part: Part, wood: Wood }
pub type Wood = List<Point> where it.size > 0

// Positions in the list of items.
pub type Members = List<Size> where it.size > 0

pub data Line {
  members: Members,
  blank: Blank,
  mirror: Size?,  // The line that has this one's mirror image.
}

pub fn Line.quantity(self) -> Size { @members.size }

pub fn make(items: [Item], margin: Tenths) -> List<Line> {
  require margin >= 0

  // Every panel is counted exactly once, and nothing else is counted.
  claim every at in 0..items.size { result.sum(line => line.members.count_of(at)) == 1 }
  claim result.sum(line => line.quantity()) == items.size

  // Every panel on a line fits in its blank, and is interchangeable with its first panel.
  claim every line in result {
    every at in line.members { at < items.size and line.blank.holds(items[at].wood, 0) }
  }

  claim every line in result { is_uniform(items, line.members) }

  // A blank has the whole margin too, unless it's only the margin that the sheet has no room for.
  claim every line in result { is_sized_for(items, line.members, margin, line.blank) }

  // No two panels on a line are a mirrored pair with one good face.
  claim every line in result { has_one_hand(items, line.members) }

  // Lines aren't split without a reason, or one for each panel would meet the claims above.
  claim every later in 0..result.size {
    every earlier in 0..later {
      is_kept_off(items, result[earlier].members, result[later].members[0])
    }
  }

  // A line names another that has its mirror image, if there is one.
  claim every at, line in result {
    match line.mirror {
      some(other) =>
        other < result.size and other != at and are_mirrored(items, line, result[other])
      none => every other in 0..result.size {
        other == at or not are_mirrored(items, line, result[other])
      }
    }
  }

  groups = group(items)
  groups.map(members => Line {
    members,
    blank: blank_for(items, members, margin),
    mirror: groups.find_where(others => {
      others[0] != members[0] and is_mirror_image(items[members[0]].part, items[others[0]].part)
    }),
  })
}

spec fn is_sized_for(items: [Item], members: [Size], margin: Int, listed: Blank) -> Bool {
  members.size > 0
    and members[0] < items.size
    and is_right_size(items, members, margin, :along, listed.length)
    and is_right_size(items, members, margin, :across, listed.width)
}

// With respect to the grain.
type Way = along | across

// It's the sheet's size where that has room for the wood but not for the margin. Otherwise it's the
// least that has room for both, as if there were no sheet.
spec fn is_right_size(items: [Item], members: [Size], margin: Int, way: Way, size: Int) -> Bool {
  if items[members[0]].part.stock.sheet is some(sheet) {
    limit = if way == :along { sheet[0] } else { sheet[1] }
    if has_room(items, members, 0, way, limit)
        and not has_room(items, members, margin, way, limit) {
      return size == limit
    }
  }

  is_least(items, members, margin, way, size)
}

spec fn is_least(items: [Item], members: [Size], margin: Int, way: Way, size: Int) -> Bool {
  has_room(items, members, margin, way, size)
    and not has_room(items, members, margin, way, size - 1)
}

// Whether this many millimeters, one way, hold each member's wood with a margin on both sides.
spec fn has_room(items: [Item], members: [Size], margin: Int, way: Way, size: Int) -> Bool {
  every at in members {
    at < items.size and every a in items[at].wood {
      every b in items[at].wood {
        (if way == :along { a.x - b.x } else { a.y - b.y }) + 2 * margin <= 10 * size
      }
    }
  }
}

spec fn is_uniform(items: [Item], members: [Size]) -> Bool {
  members.size > 0 and (every at in members { at < items.size }) and every i in 1..members.size {
    (first, other) = (items[members[0]].part, items[members[i]].part)
    can_replace(first, other) and not is_handed_pair(first, other)
  }
}

spec fn has_one_hand(items: [Item], members: [Size]) -> Bool {
  (every at in members { at < items.size }) and every one in members {
    every other in members { not is_handed_pair(items[one].part, items[other].part) }
  }
}

// Whether there's a reason for the panel at `outsider` not to be among these.
spec fn is_kept_off(items: [Item], members: [Size], outsider: Int) -> Bool {
  members.size > 0
    and 0 <= outsider < items.size
    and (every at in members { at < items.size })
    and (not can_replace(items[members[0]].part, items[outsider].part) or any at in members {
      is_handed_pair(items[at].part, items[outsider].part)
        or is_handed_pair(items[outsider].part, items[at].part)
    })
}

spec fn are_mirrored(items: [Item], line: Line, other: Line) -> Bool {
  (a, b) = (line.members[0], other.members[0])
  a < items.size and b < items.size and mirrors(items[a].part, items[b].part)
}

fn group(items: [Item]) -> List<Members> {
  claim every at in 0..items.size { result.sum(members => members.count_of(at)) == 1 }
  claim result.sum(members => members.size) == items.size
  claim every members in result { is_uniform(items, members) }
  claim every members in result { has_one_hand(items, members) }
  claim every later in 0..result.size {
    every earlier in 0..later {
      result[earlier][0] < result[later][0]
        and is_kept_off(items, result[earlier], result[later][0])
    }
  }

  var groups = List<Members>()
  for at, item in items {
    invariant every other in 0..items.size {
      groups.sum(members => members.count_of(other)) == if other < at { 1 } else { 0 }
    }

    invariant every members in groups {
      is_uniform(items, members) and has_one_hand(items, members)
    }

    invariant every members in groups { members[0] < at }

    proof matching.is_not_its_own_opposite(item.part)
    match groups.find_where(members => can_join(items, members, item.part)) {
      some(found) => groups[found].push(at)
      none => groups.push([at])
    }
  }

  groups
}

// A part is compared with a group's first, so small differences can't add up along a chain. But a
// left and a right can both be that close to the first, so its hand is compared with every
// member's.
fn can_join(items: [Item], members: Members, joining: Part) -> Bool {
  proved require is_uniform(items, members), has_one_hand(items, members)
  claim result
    == (can_replace(items[members[0]].part, joining) and every at in members {
      not is_handed_pair(items[at].part, joining) and not is_handed_pair(joining, items[at].part)
    })

  if not is_identical(items[members[0]].part, joining) { return false }
  if joining.stock.good_faces == 2 { return true }

  // An exact copy has been through those comparisons already, which keeps a long line quick.
  if members.find_last_where(at => items[at].part == joining) is not none { return true }

  members.all(at => {
    not are_opposite_hands(items[at].part, joining)
      and not are_opposite_hands(joining, items[at].part)
  })
}

// A sheet's own edges are true, so the margin can go. A hull allowance or a bevel's wood can't.
fn blank_for(items: [Item], members: Members, margin: Tenths) -> Blank {
  proved require margin >= 0
  claim every at in members { result.holds(items[at].wood, 0) }
  claim is_sized_for(items, members, margin, result)

  wanted = largest_blank(items, members, margin)
  sheet = items[members[0]].part.stock.sheet else return wanted
  wanted.kept_within(sheet, bare: largest_blank(items, members, 0))
}

// Identical parts may differ by a hair, so the blank is sized for the largest.
fn largest_blank(items: [Item], members: Members, margin: Tenths) -> Blank {
  claim is_least(items, members, margin, :along, result.length)
  claim is_least(items, members, margin, :across, result.width)

  var largest = blank.around(items[members[0]].wood, margin)
  for at in members[1..] {
    own = blank.around(items[at].wood, margin)
    largest = Blank {
      length: max(largest.length, own.length),
      width: max(largest.width, own.width),
    }
  }

  largest
}
