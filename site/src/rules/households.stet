// Combines the rows that are about the same household, and says what a household has agreed to
// share.
import ./address { Address, Place }
import ./consent { Detail }
import ./groups { GroupNumber }
import ./roster { Entry }
import ./spelling { name_key }
import ./unify { Placed }

pub type Entries = List<Entry> where not it.is_empty()

// `objectors` are the rows that object to anything and may be about the same people, whether or not
// they were combined into this household. They can only hold details back. A common name can have
// many, so they're frozen, and not copied along with the household at each stage.
pub data Household { place: Place, entries: Entries, objectors: Frozen<List<Entry>> }

// Knocking twice costs a minute, and a wrong merge can leave someone under the rubble. So rows are
// only combined if they have the same name at the same door. An unclear address has no door, and
// two families in one building may write it alike.
type Identity = resident(Address, Text) | alone(Int)

fn identity_of(placed: Placed, at: Int) -> Identity {
  name = name_key(placed.entry.name)
  if name.is_empty() { return :alone(at) }
  match placed.place {
    :clear(found) => :resident(found, name)
    :unclear(_) => :alone(at)
  }
}

pub spec fn times_listed(entry: Entry, households: [Household]) -> Int {
  households.sum(household => household.entries.count(listed => listed == entry))
}

// Whether a row has this household's name and door.
spec fn is_repeat(row: Placed, household: Household) -> Bool {
  not name_key(row.entry.name).is_empty()
    and name_key(row.entry.name) == name_key(household.entries[0].name)
    and row.place is :clear(_)
    and row.place == household.place
}

// Whether a household has the place of its first row, and all its other rows are repeats.
pub spec fn is_made_from(household: Household, rows: [Placed]) -> Bool {
  (any row in rows {
    row.entry == household.entries[0] and row.place == household.place
  })
    and every at in 1..household.entries.size {
      any row in rows {
        row.entry == household.entries[at] and is_repeat(row, household)
      }
    }
}

// Whether a row has a say over whoever has this name and place.
pub spec fn has_say(row: Placed, name: Str, place: Place) -> Bool {
  has_say_by_name(row, name, place) or has_say_by_door(row, name, place)
}

// With the same name, only two clear addresses that lead to different buildings show that a row is
// about someone else.
spec fn has_say_by_name(row: Placed, name: Str, place: Place) -> Bool {
  not name_key(name).is_empty()
    and name_key(row.entry.name) == name_key(name)
    and match (row.place, place) {
      (:clear(one), :clear(other)) => one.town == other.town and one.lot == other.lot
      else => true
    }
}

// At the same door, it's enough that either has no name, or that one name begins with the other.
spec fn has_say_by_door(row: Placed, name: Str, place: Place) -> Bool {
  (one, other) = (name_key(row.entry.name), name_key(name))
  place is :clear(_)
    and row.place == place
    and (one.is_empty() or other.is_empty() or one.starts_with(other) or other.starts_with(one))
}

// Whether `objectors` has every row with a say that withholds anything, and no other.
pub spec fn are_objectors(objectors: [Entry], name: Str, place: Place, rows: [Placed]) -> Bool {
  (every row in rows {
    if has_say(row, name, place) and row.entry.consent is not :unrecorded | :everything {
      objectors.has(row.entry)
    }
  })
    and every objector in objectors {
      objector.consent is not :unrecorded | :everything
        and any row in rows { row.entry == objector and has_say(row, name, place) }
    }
}

// Households are in the order of their first rows.
pub fn combine(rows: [Placed]) -> List<Household> {
  // No row is lost, and none is counted in two households.
  claim every entry: Entry {
    times_listed(entry, result) == rows.count(row => row.entry == entry)
  }

  // Nobody is hidden behind another's name, or sought at another's door.
  claim every household in result { is_made_from(household, rows) }
  claim every household in result { household.place is :clear(_) or household.entries.size == 1 }

  // No two households have the same name at the same door.
  claim every later, household in result {
    every earlier in 0..later {
      if household.place is :clear(_) and household.place == result[earlier].place {
        name_key(household.name()).is_empty()
          or name_key(household.name()) != name_key(result[earlier].name())
      }
    }
  }

  // What someone refused isn't shared, whichever household their refusal ended up in.
  claim every household in result {
    every row in rows {
      every detail: Detail {
        if has_say(row, household.name(), household.place)
            and not household.shared(detail).is_empty() {
          row.entry.consent is :unrecorded or row.entry.consent.allows(detail)
        }
      }
    }
  }

  // Nor is an address quoted against the wish of anyone who may live there.
  claim every household in result {
    every row in rows {
      if has_say(row, household.name(), household.place) and household.may_be_quoted() {
        row.entry.consent is :unrecorded | :everything
      }
    }
  }

  // Nothing is held back for a row that has no say.
  claim every household in result {
    are_objectors(household.objectors, household.name(), household.place, rows)
  }

  (by_name, by_door) = (objecting_by_name(rows), objecting_by_door(rows))
  var households = List<Household>(), positions = Map<Identity, Size>()
  for at, row in rows {
    invariant every entry: Entry {
      times_listed(entry, households) == rows[..at].count(done => done.entry == entry)
    }

    invariant every household in households {
      are_objectors(household.objectors, household.name(), household.place, rows)
    }

    invariant every household in households { is_made_from(household, rows) }
    invariant every household in households {
      household.place is :clear(_) or household.entries.size == 1
    }

    invariant every known, position in positions {
      position < households.size and is_identity_of(known, households[position], at)
    }

    invariant every position, household in households {
      if household.place is :clear(door) and not name_key(household.name()).is_empty() {
        positions.get(:resident(door, name_key(household.name()))) == position
      }
    }

    identity = identity_of(row, at)
    if positions.get(identity) is some(position) {
      households[position].entries.push(row.entry)
    } else {
      positions[identity] = households.size
      objectors = objecting_namesakes(row, by_name) + objecting_housemates(row, by_door)
      proof finds_objectors(row, rows)
      households.push(Household {
        place: row.place,
        entries: [row.entry],
        objectors: Frozen.of(objectors),
      })
    }
  }

  households
}

// Whether `identity` is that of the household's first row, which is among the first `done` rows.
spec fn is_identity_of(identity: Identity, household: Household, done: Int) -> Bool {
  first = household.entries[0]
  match identity {
    :resident(door, name) => household.place == :clear(door) and name == name_key(first.name)
    :alone(at) => at < done
  }
}

fn objecting_by_name(rows: [Placed]) -> Map<Text, List<Placed>> {
  claim every row in rows {
    if row.entry.consent is not :unrecorded | :everything {
      result.get(name_key(row.entry.name)) is some(group) and group.has(row)
    }
  }

  claim every name, group in result {
    every row in group {
      rows.has(row)
        and name_key(row.entry.name) == name
        and row.entry.consent is not :unrecorded | :everything
    }
  }

  rows
    .filter(row => row.entry.consent is not :unrecorded | :everything)
    .group_by(row => name_key(row.entry.name))
}

// Each row has its name's key beside it, since it's compared with every household at its door.
fn objecting_by_door(rows: [Placed]) -> Map<Place, List<(Text, Placed)>> {
  claim every row in rows {
    if row.entry.consent is not :unrecorded | :everything {
      result.get(row.place) is some(group) and group.has((name_key(row.entry.name), row))
    }
  }

  claim every place, group in result {
    every (key, row) in group {
      rows.has(row)
        and row.place == place
        and key == name_key(row.entry.name)
        and row.entry.consent is not :unrecorded | :everything
    }
  }

  rows
    .filter(row => row.entry.consent is not :unrecorded | :everything)
    .map(row => (name_key(row.entry.name), row))
    .group_by(((_, row)) => row.place)
}

proof fn finds_objectors(row: Placed, rows: [Placed]) {
  spec namesakes = objecting_namesakes(row, objecting_by_name(rows))
  spec housemates = objecting_housemates(row, objecting_by_door(rows))
  claim are_objectors(namesakes + housemates, row.entry.name, row.place, rows)

  prove every other in rows {
    if other.entry.consent is not :unrecorded | :everything
        and has_say_by_name(other, row.entry.name, row.place) {
      namesakes.has(other.entry)
    }
  }

  prove every other in rows {
    if other.entry.consent is not :unrecorded | :everything
        and has_say_by_door(other, row.entry.name, row.place) {
      housemates.has(other.entry)
    }
  }

  prove every objector in namesakes {
    objector.consent is not :unrecorded | :everything and any other in rows {
      other.entry == objector and has_say_by_name(other, row.entry.name, row.place)
    }
  }

  prove every objector in housemates {
    if name_key(objector.name) returns _ and name_key(row.entry.name) returns _ {
      objector.consent is not :unrecorded | :everything and any other in rows {
        other.entry == objector and has_say_by_door(other, row.entry.name, row.place)
      }
    }
  }
}

// Combining rows takes certainty, but holding a detail back only takes a doubt.
fn objecting_namesakes(row: Placed, objecting: Map<Text, List<Placed>>) -> List<Entry> {
  name = name_key(row.entry.name)
  if name.is_empty() { return [] }
  namesakes = objecting.get(name) else return []
  namesakes.filter_map(other => if are_apart(row.place, other.place) { none } else { other.entry })
}

// A missing name has an empty key, which every other begins with.
fn objecting_housemates(row: Placed, objecting: Map<Place, List<(Text, Placed)>>) -> List<Entry> {
  if row.place is :unclear(_) { return [] }
  name = name_key(row.entry.name)
  at_door = objecting.get(row.place) else return []
  at_door.filter_map(((key, other)) => {
    if key.starts_with(name) or name.starts_with(key) { other.entry } else { none }
  })
}

fn are_apart(a: Place, b: Place) -> Bool {
  a is :clear(one) and b is :clear(other) and (one.town != other.town or one.lot != other.lot)
}

// The line of its first row, which no other household has.
pub fn Household.line(self) -> Int { @entries[0].line }

// This ignores consent, so it's only for the secretary's screen.
pub fn Household.name(self) -> Str { @entries[0].name }

pub fn Household.lines(self) -> List<Int> { @entries.map(entry => entry.line) }

// This goes by every row, whatever its consent, and so is only for the secretary and for timing.
pub fn Household.needs_help(self) -> Bool { @entries.any(entry => entry.help is not none) }

// The group of its first row that gives one. Its door may be in another.
pub fn Household.group(self) -> GroupNumber? { @entries.filter_map(entry => entry.group).first() }

// Whether one of its own rows objects.
pub fn Household.objects_to(self, detail: Detail) -> Bool {
  @entries.any(entry => entry.consent.objects_to(detail))
}

// What may be printed for one detail. Rows carry no dates, so where they disagree, no wins.
pub fn Household.shared(self, detail: Detail) -> List<Text> {
  // Each value comes from a row that itself records consent to it.
  claim every value in result {
    any entry in @entries {
      entry.consent.allows(detail) and entry.detail(detail) == value
    }
  }

  // Someone who has said no is never exposed by another row that says yes.
  claim if @entries.any(entry => entry.consent is :refused | :unreadable) { result.is_empty() }
  claim every entry in @entries {
    if entry.consent is :only(details) and not details.has(detail) { result.is_empty() }
  }

  claim every objector in @objectors {
    if objector.consent.objects_to(detail) { result.is_empty() }
  }

  // What was agreed to isn't held back.
  claim every entry in @entries {
    if entry.consent.allows(detail)
        and entry.detail(detail) is some(value)
        and not @objects_to(detail)
        and not @objectors.any(objector => objector.consent.objects_to(detail)) {
      result.has(value)
    }
  }

  if @objects_to(detail) or @objectors.any(objector => objector.consent.objects_to(detail)) {
    return []
  }

  @entries.filter(entry => entry.consent.allows(detail)).filter_map(entry => entry.detail(detail))
}

// What made an address unclear may be private, so quoting it takes full consent and no objection.
// Nobody can give that for the words that a ditto took from another row.
pub fn Household.may_be_quoted(self) -> Bool {
  @entries.all(entry => entry.consent is :everything)
    and @objectors.is_empty()
    and not @entries[0].has_ditto
}

// Whether one row allows something that another objects to.
pub fn Household.has_mixed_consent(self) -> Bool {
  Detail.all.any(
    detail => @objects_to(detail) and @entries.any(entry => entry.consent.allows(detail))
  )
}
