// Combines the rows that are about the same household.
import ./address { Address, Place }
import ./groups { GroupNumber }
import ./objectors { are_objectors }
import ./roster { Entry }
import ./spelling { name_key }
import ./unify { Placed }

pub type Entries = List<Entry> where not it.is_empty()

// `objectors` are the rows that object to anything and may be about the same people, whether or not
// they were combined into this household. They can only hold details back. A common name can have
// many, so they're frozen, and not copied along with the household at each stage.
pub type Household {
  pub readonly place: Place,
  pub readonly entries: Entries,
  pub readonly objectors: Frozen<List<Entry>>,
}
  // Rows whose addresses are unclear may be different families, however alike they are.
  claim @place is :clear(_) or @entries.size == 1

// Knocking twice costs a minute, and a wrong merge can leave someone under the rubble. So rows are
// only combined if they have the same name at the same door. An unclear address has no door, and
// two families in one building may write it alike.
type Identity = resident(Address, Text) | alone(Int)

fn identity_of(placed: Placed, at: Int) -> Identity {
  name = name_key(placed.entry.name)
  if name.is_empty() { return :alone(at) }
  match placed.place {
    :clear(found) => :resident(found, name)
    :unclear(_) => :alone(at)
  }
}

pub spec fn times_listed(entry: Entry, households: [Household]) -> Int {
  households.sum(household => household.entries.count(listed => listed == entry))
}

// Whether a row has this household's name and door.
spec fn is_repeat(row: Placed, household: Household) -> Bool {
  not name_key(row.entry.name).is_empty()
    and name_key(row.entry.name) == name_key(household.entries[0].name)
    and row.place is :clear(_)
    and row.place == household.place
}

// Whether a household has the place of its first row, and all its other rows are repeats.
pub spec fn is_made_from(household: Household, rows: [Placed]) -> Bool {
  (any row in rows {
    row.entry == household.entries[0] and row.place == household.place
  })
    and every at in 1..household.entries.size {
      any row in rows {
        row.entry == household.entries[at] and is_repeat(row, household)
      }
    }
}

// Households are in the order of their first rows.
pub fn combine(rows: [Placed]) -> List<Household> {
  // No row is lost, and none is counted in two households.
  claim every entry: Entry {
    times_listed(entry, result) == rows.count(row => row.entry == entry)
  }

  // Nobody is hidden behind another's name, or sought at another's door.
  claim every household in result { is_made_from(household, rows) }

  // No two households have the same name at the same door.
  claim every later, household in result {
    every earlier in 0..later {
      if household.place is :clear(_) and household.place == result[earlier].place {
        name_key(household.name()).is_empty()
          or name_key(household.name()) != name_key(result[earlier].name())
      }
    }
  }

  // Each household has every objection that counts for it, and no other.
  claim every household in result {
    are_objectors(household.objectors, household.name(), household.place, rows)
  }

  index = objectors.index_of(rows)
  var households = List<Household>(), positions = Map<Identity, Size>()
  for at, row in rows {
    invariant every entry: Entry {
      times_listed(entry, households) == rows[..at].count(done => done.entry == entry)
    }

    invariant every household in households {
      are_objectors(household.objectors, household.name(), household.place, rows)
    }

    invariant every household in households { is_made_from(household, rows) }
    invariant every known, position in positions {
      position < households.size and is_identity_of(known, households[position], at)
    }

    invariant every position, household in households {
      if household.place is :clear(door) and not name_key(household.name()).is_empty() {
        positions.get(:resident(door, name_key(household.name()))) == position
      }
    }

    identity = identity_of(row, at)
    if positions.get(identity) is some(position) {
      households[position].entries.push(row.entry)
    } else {
      positions[identity] = households.size
      proof objectors.index_finds_objectors(row, rows)
      households.push(Household {
        place: row.place,
        entries: [row.entry],
        objectors: Frozen.of(index.objectors_to(row)),
      })
    }
  }

  households
}

// Whether `identity` is that of the household's first row, which is among the first `done` rows.
spec fn is_identity_of(identity: Identity, household: Household, done: Int) -> Bool {
  first = household.entries[0]
  match identity {
    :resident(door, name) => household.place == :clear(door) and name == name_key(first.name)
    :alone(at) => at < done
  }
}

// The one row of a household whose address is unclear.
pub fn Household.only_row(self) -> read Entry {
  proved require @place is :unclear(_)
  claim @entries == [result]

  @entries[0]
}

// The line of its first row, which no other household has.
pub fn Household.line(self) -> Int { @entries[0].line }

// This ignores consent, so it's only for the secretary's screen.
pub fn Household.name(self) -> Str { @entries[0].name }

pub fn Household.lines(self) -> List<Int> { @entries.map(entry => entry.line) }

// This goes by every row, whatever its consent, and so is only for the secretary and for timing.
pub fn Household.needs_help(self) -> Bool { @entries.any(entry => entry.help is not none) }

// The group of its first row that gives one. Its door may be in another.
pub fn Household.group(self) -> GroupNumber? { @entries.filter_map(entry => entry.group).first() }

// The household as it would be if no other row had a say.
pub fn Household.without_objectors(self) -> Household {
  Household { place: @place, entries: @entries, objectors: Frozen.of(List<Entry>()) }
}
