// Settles which group each door is in.
import ./address { Address }
import ./groups { Group, GroupNumber }
import ./households { Household }
import ./walk { coarsened }

// A row with a clear address that gives a group.
data Given { door: Address, line: Int, number: GroupNumber }

// It has every clear address, unless none of their rows gives a group. Then it's empty.
pub fn of(all: [Household]) -> Map<Address, Group> {
  own = first_given(all)
  var settled = Map<Address, Group>()
  if own.is_empty() { return settled }

  doors = all.filter_map(household => household.place.address()).sorted_by(walk.position)
  for block in doors.chunks_by(door => coarsened(door, :block)) {
    // The doors before the first that gives a group take that one, as the nearest after them.
    var nearest = block.filter_map(door => own.get(door)).first() else Group.no_group
    for door in block {
      nearest = own.get(door) else nearest
      settled[door] = nearest
    }
  }

  settled
}

// How many groups have a door, whether or not the rounds follow them.
pub fn count(all: [Household]) -> Int { Set.of(of(all).values()).size }

// For each door whose own rows give a group, that of the first such line.
fn first_given(all: [Household]) -> Map<Address, Group> {
  var first = Map<Address, Group>()
  for given in rows_giving(all).sorted_by(given => given.line) {
    _ = first.get_or_insert(given.door, :numbered(given.number))
  }

  first
}

fn rows_giving(all: [Household]) -> List<Given> {
  var rows = List<Given>()
  for household in all {
    :clear(door) = household.place else continue
    for entry in household.entries {
      if entry.group is some(number) { rows.push(Given { door, line: entry.line, number }) }
    }
  }

  rows
}
