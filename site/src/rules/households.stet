// Combines the rows that are about the same household, and says what a household has agreed to
// share.
import ./address { Address, Place }
import ./consent { Detail }
import ./groups { GroupNumber }
import ./objectors { are_objectors, has_say }
import ./roster { Entry }
import ./spelling { name_key }
import ./unify { Placed }

pub type Entries = List<Entry> where not it.is_empty()

// `objectors` are the rows that object to anything and may be about the same people, whether or not
// they were combined into this household. They can only hold details back. A common name can have
// many, so they're frozen, and not copied along with the household at each stage.
pub data Household { place: Place, entries: Entries, objectors: Frozen<List<Entry>> }

// Knocking twice costs a minute, and a wrong merge can leave someone under the rubble. So rows are
// only combined if they have the same name at the same door. An unclear address has no door, and
// two families in one building may write it alike.
type Identity = resident(Address, Text) | alone(Int)

fn identity_of(placed: Placed, at: Int) -> Identity {
  name = name_key(placed.entry.name)
  if name.is_empty() { return :alone(at) }
  match placed.place {
    :clear(found) => :resident(found, name)
    :unclear(_) => :alone(at)
  }
}

pub spec fn times_listed(entry: Entry, households: [Household]) -> Int {
  households.sum(household => household.entries.count(listed => listed == entry))
}

// Whether a row has this household's name and door.
spec fn is_repeat(row: Placed, household: Household) -> Bool {
  not name_key(row.entry.name).is_empty()
    and name_key(row.entry.name) == name_key(household.entries[0].name)
    and row.place is :clear(_)
    and row.place == household.place
}

// Whether a household has the place of its first row, and all its other rows are repeats.
pub spec fn is_made_from(household: Household, rows: [Placed]) -> Bool {
  (any row in rows {
    row.entry == household.entries[0] and row.place == household.place
  })
    and every at in 1..household.entries.size {
      any row in rows {
        row.entry == household.entries[at] and is_repeat(row, household)
      }
    }
}

// Households are in the order of their first rows.
pub fn combine(rows: [Placed]) -> List<Household> {
  // No row is lost, and none is counted in two households.
  claim every entry: Entry {
    times_listed(entry, result) == rows.count(row => row.entry == entry)
  }

  // Nobody is hidden behind another's name, or sought at another's door.
  claim every household in result { is_made_from(household, rows) }
  claim every household in result { household.place is :clear(_) or household.entries.size == 1 }

  // No two households have the same name at the same door.
  claim every later, household in result {
    every earlier in 0..later {
      if household.place is :clear(_) and household.place == result[earlier].place {
        name_key(household.name()).is_empty()
          or name_key(household.name()) != name_key(result[earlier].name())
      }
    }
  }

  // What someone refused isn't shared, whichever household their refusal ended up in.
  claim every household in result {
    every row in rows {
      every detail: Detail {
        if has_say(row, household.name(), household.place)
            and not household.shared(detail).is_empty() {
          row.entry.consent is :unrecorded or row.entry.consent.allows(detail)
        }
      }
    }
  }

  // Nor is an address quoted against the wish of anyone who may live there.
  claim every household in result {
    every row in rows {
      if has_say(row, household.name(), household.place) and household.may_be_quoted() {
        row.entry.consent is :unrecorded | :everything
      }
    }
  }

  // Nothing is held back for a row that has no say.
  claim every household in result {
    are_objectors(household.objectors, household.name(), household.place, rows)
  }

  index = objectors.index_of(rows)
  var households = List<Household>(), positions = Map<Identity, Size>()
  for at, row in rows {
    invariant every entry: Entry {
      times_listed(entry, households) == rows[..at].count(done => done.entry == entry)
    }

    invariant every household in households {
      are_objectors(household.objectors, household.name(), household.place, rows)
    }

    invariant every household in households { is_made_from(household, rows) }
    invariant every household in households {
      household.place is :clear(_) or household.entries.size == 1
    }

    invariant every known, position in positions {
      position < households.size and is_identity_of(known, households[position], at)
    }

    invariant every position, household in households {
      if household.place is :clear(door) and not name_key(household.name()).is_empty() {
        positions.get(:resident(door, name_key(household.name()))) == position
      }
    }

    identity = identity_of(row, at)
    if positions.get(identity) is some(position) {
      households[position].entries.push(row.entry)
    } else {
      positions[identity] = households.size
      proof objectors.index_finds_objectors(row, rows)
      households.push(Household {
        place: row.place,
        entries: [row.entry],
        objectors: Frozen.of(index.objectors_to(row)),
      })
    }
  }

  households
}

// Whether `identity` is that of the household's first row, which is among the first `done` rows.
spec fn is_identity_of(identity: Identity, household: Household, done: Int) -> Bool {
  first = household.entries[0]
  match identity {
    :resident(door, name) => household.place == :clear(door) and name == name_key(first.name)
    :alone(at) => at < done
  }
}

// The line of its first row, which no other household has.
pub fn Household.line(self) -> Int { @entries[0].line }

// This ignores consent, so it's only for the secretary's screen.
pub fn Household.name(self) -> Str { @entries[0].name }

pub fn Household.lines(self) -> List<Int> { @entries.map(entry => entry.line) }

// This goes by every row, whatever its consent, and so is only for the secretary and for timing.
pub fn Household.needs_help(self) -> Bool { @entries.any(entry => entry.help is not none) }

// The group of its first row that gives one. Its door may be in another.
pub fn Household.group(self) -> GroupNumber? { @entries.filter_map(entry => entry.group).first() }

// Whether one of its own rows objects.
pub fn Household.objects_to(self, detail: Detail) -> Bool {
  @entries.any(entry => entry.consent.objects_to(detail))
}

// What may be printed for one detail. Rows carry no dates, so where they disagree, no wins.
pub fn Household.shared(self, detail: Detail) -> List<Text> {
  // Each value comes from a row that itself records consent to it.
  claim every value in result {
    any entry in @entries {
      entry.consent.allows(detail) and entry.detail(detail) == value
    }
  }

  // Someone who has said no is never exposed by another row that says yes.
  claim if @entries.any(entry => entry.consent is :refused | :unreadable) { result.is_empty() }
  claim every entry in @entries {
    if entry.consent is :only(details) and not details.has(detail) { result.is_empty() }
  }

  claim every objector in @objectors {
    if objector.consent.objects_to(detail) { result.is_empty() }
  }

  // What was agreed to isn't held back.
  claim every entry in @entries {
    if entry.consent.allows(detail)
        and entry.detail(detail) is some(value)
        and not @objects_to(detail)
        and not @objectors.any(objector => objector.consent.objects_to(detail)) {
      result.has(value)
    }
  }

  if @objects_to(detail) or @objectors.any(objector => objector.consent.objects_to(detail)) {
    return []
  }

  @entries.filter(entry => entry.consent.allows(detail)).filter_map(entry => entry.detail(detail))
}

// What made an address unclear may be private, so quoting it takes full consent and no objection.
// Nobody can give that for the words that a ditto took from another row.
pub fn Household.may_be_quoted(self) -> Bool {
  @entries.all(entry => entry.consent is :everything)
    and @objectors.is_empty()
    and not @entries[0].has_ditto
}

// Whether one row allows something that another objects to.
pub fn Household.has_mixed_consent(self) -> Bool {
  Detail.all.any(
    detail => @objects_to(detail) and @entries.any(entry => entry.consent.allows(detail))
  )
}
