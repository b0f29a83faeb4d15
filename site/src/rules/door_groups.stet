// Settles which group each door is in.
import ./address { Address }
import ./groups { Group, GroupNumber }
import ./households { Household }
import ./walk { coarsened }

// A row with a clear address that gives a group.
data Given { door: Address, line: Int, number: GroupNumber }

// Whether a row at this door gives the group, on this line or an earlier one.
spec fn is_given_by(line: Int, door: Address, group: Group, all: [Household]) -> Bool {
  group is :numbered(number) and any household in all {
    household.place == :clear(door)
      and any entry in household.entries { entry.line <= line and entry.group == number }
  }
}

// Whether each door whose rows give a group has that of the first such line.
pub spec fn follows_first_lines(group_at: Map<Address, Group>, all: [Household]) -> Bool {
  every household in all {
    every entry in household.entries {
      if household.place is :clear(door) and entry.group is not none {
        group_at.get(door) is some(group) and is_given_by(entry.line, door, group, all)
      }
    }
  }
}

spec fn is_given_in_block(door: Address, number: GroupNumber, all: [Household]) -> Bool {
  any household in all {
    household.place is :clear(other)
      and walk.are_alike(door, other, :block)
      and any entry in household.entries { entry.group == number }
  }
}

pub spec fn are_any_given(all: [Household]) -> Bool {
  any household in all {
    household.place is :clear(_) and any entry in household.entries { entry.group is not none }
  }
}

// It has every clear address, unless none of their rows gives a group. Then it's empty.
pub fn of(all: [Household]) -> Map<Address, Group> {
  claim result.is_empty() == not are_any_given(all)
  claim every household in all {
    if household.place is :clear(door) and are_any_given(all) { result.has(door) }
  }

  claim follows_first_lines(result, all)

  // No door is put in a group that nobody in its block is in.
  claim every door, group in result {
    if group is :numbered(number) { is_given_in_block(door, number, all) }
  }

  own = first_given(all)
  if own.is_empty() { return own }

  doors = all.filter_map(household => household.place.address()).sorted_by(walk.position)
  blocks = doors.chunks_by(door => coarsened(door, :block))
  var settled = Map<Address, Group>()
  for at, block in blocks {
    invariant every done in blocks[..at] {
      every door in done { settled.has(door) }
    }

    settle(edit settled, block, own)
  }

  prove any door in own.keys() { own.has(door) }
  prove every door in doors { settled.has(door) }
  settled
}

// Whether each door has its own group if there is one, and otherwise none from another block.
spec fn keeps_to_blocks(settled: Map<Address, Group>, own: Map<Address, Group>) -> Bool {
  every door, group in settled {
    (if own.get(door) is some(given) { group == given }) and is_from_block(door, group, own)
  }
}

spec fn is_from_block(door: Address, group: Group, own: Map<Address, Group>) -> Bool {
  group is :no_group
    or any other, given in own { given == group and walk.are_alike(door, other, :block) }
}

fn settle(edit settled: Map<Address, Group>, block: [Address], own: Map<Address, Group>) {
  proved require every door in block { walk.are_alike(block[0], door, :block) }
  proved require keeps_to_blocks(settled, own)
  claim keeps_to_blocks(settled, own)
  claim every door: Address {
    settled.has(door) == ((old settled).has(door) or block.has(door))
  }

  // The doors before the first that gives a group take that one, as the nearest after them.
  var nearest = block.filter_map(door => own.get(door)).first() else Group.no_group
  for door in block {
    invariant keeps_to_blocks(settled, own)
      and (block.is_empty() or is_from_block(block[0], nearest, own))

    nearest = own.get(door) else nearest
    settled[door] = nearest
  }
}

// How many groups have a door, whether or not the rounds follow them.
pub fn count(all: [Household]) -> Int { Set.of(of(all).values()).size }

// For each door whose own rows give a group, that of the first such line.
fn first_given(all: [Household]) -> Map<Address, Group> {
  claim follows_first_lines(result, all)
  claim every door, group in result { is_given_by(Int.max_value(), door, group, all) }

  var first = Map<Address, Group>()
  rows = rows_giving(all).sorted_by(given => given.line)
  for at, given in rows {
    invariant every door, group in first {
      any done in rows[..at] { done.door == door and group == :numbered(done.number) }
    }

    invariant every done in rows[..at] {
      first.get(done.door) is some(group) and is_given_by(done.line, done.door, group, all)
    }

    _ = first.get_or_insert(given.door, :numbered(given.number))
  }

  first
}

fn rows_giving(all: [Household]) -> List<Given> {
  claim every given in result {
    is_given_by(given.line, given.door, :numbered(given.number), all)
  }

  claim every household in all {
    every entry in household.entries {
      if household.place is :clear(door) and entry.group is some(number) {
        result.has(Given { door, line: entry.line, number })
      }
    }
  }

  var rows = List<Given>()
  for household in all {
    :clear(door) = household.place else continue
    for entry in household.entries {
      if entry.group is some(number) { rows.push(Given { door, line: entry.line, number }) }
    }
  }

  rows
}
