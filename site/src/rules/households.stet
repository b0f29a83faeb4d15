// Combines the rows that are about the same household, and says what a household has agreed to
// share.
import ./address { Address, Place }
import ./consent { Detail }
import ./roster { Entry }
import ./spelling
import ./unify { Placed }

pub type Entries = List<Entry> where not it.is_empty()

pub data Household { place: Place, entries: Entries }

// Knocking twice costs a minute, and a wrong merge can leave someone under the rubble. So rows are
// only combined if they have the same name at the same address.
type Identity = resident(Address, Text) | as_written(Text, Text) | alone(Int)

fn identity_of(placed: Placed) -> Identity {
  name = name_key(placed.entry.name)
  written = spelling.tidy(placed.entry.address)
  if name.is_empty() or written.is_empty() { return :alone(placed.entry.line) }
  match placed.place {
    :clear(found) => :resident(found, name)
    :unclear(_) => :as_written(written, name)
  }
}

pub fn name_key(name: Str) -> Text {
  spelling.key_of(spelling.without_suffix(name, ["様", "さん", "殿"]) else name)
}

pub spec fn times_listed(entry: Entry, households: [Household]) -> Int {
  households.sum(household => household.entries.count(listed => listed == entry))
}

// Whether a row has a say over a household. It needs the same name, and then only two clear
// addresses that lead to different buildings show that it's about someone else.
spec fn has_say(row: Placed, household: Household) -> Bool {
  name = name_key(row.entry.name)
  not name.is_empty()
    and name == name_key(household.name())
    and match (row.place, household.place) {
      (:clear(one), :clear(other)) => one.town == other.town and one.lot == other.lot
      else => true
    }
}

// Households are in the order of their first rows.
pub fn combine(rows: [Placed]) -> List<Household> {
  // No row is lost, and none is counted in two households.
  claim every entry: Entry {
    times_listed(entry, result) == rows.count(row => row.entry == entry)
  }

  // What someone refused isn't shared, whichever household their refusal ended up in.
  claim every household in result {
    every row in rows {
      every detail: Detail {
        if has_say(row, household) and not household.shared(detail).is_empty() {
          row.entry.consent is :unrecorded or row.entry.consent.allows(detail)
        }
      }
    }
  }

  var households = List<Household>(), positions = Map<Identity, Size>()
  for at, row in rows {
    invariant every entry: Entry {
      times_listed(entry, households) == rows[..at].count(done => done.entry == entry)
    }

    identity = identity_of(row)
    if positions.get(identity) is some(position) {
      households[position].entries.push(row.entry)
    } else {
      positions[identity] = households.size
      households.push(Household { place: row.place, entries: [row.entry] })
    }
  }

  households
}

// The line of its first row, which no other household has.
pub fn Household.line(self) -> Int { @entries[0].line }

// This ignores consent, so it's only for the secretary's screen.
pub fn Household.name(self) -> Str { @entries[0].name }

pub fn Household.lines(self) -> List<Int> { @entries.map(entry => entry.line) }

// This goes by every row, whatever its consent, and so is only for the secretary and for timing.
pub fn Household.needs_help(self) -> Bool { @entries.any(entry => not entry.help.is_empty()) }

// A blank cell says nothing either way. Any other answer that doesn't allow a detail objects to it.
pub fn Household.objects_to(self, detail: Detail) -> Bool {
  @entries.any(entry => entry.consent is not :unrecorded and not entry.consent.allows(detail))
}

// What may be printed for one detail. Rows carry no dates, so where they disagree, no wins.
pub fn Household.shared(self, detail: Detail) -> List<Text> {
  // Each value comes from a row that itself records consent to it.
  claim every value in result {
    any entry in @entries {
      entry.consent.allows(detail) and entry.detail(detail) == value
    }
  }

  // Someone who has said no is never exposed by another row that says yes.
  claim if @entries.any(entry => entry.consent is :refused | :unreadable) { result.is_empty() }
  claim every entry in @entries {
    if entry.consent is :only(details) and not details.has(detail) { result.is_empty() }
  }

  // What was agreed to isn't held back.
  claim every entry in @entries {
    if entry.consent.allows(detail)
        and not entry.detail(detail).is_empty()
        and not @objects_to(detail) {
      result.has(entry.detail(detail))
    }
  }

  if @objects_to(detail) { return [] }
  @entries
    .filter(entry => entry.consent.allows(detail) and not entry.detail(detail).is_empty())
    .map(entry => Text(entry.detail(detail)))
}

// Whether one row allows something that another objects to.
pub fn Household.has_mixed_consent(self) -> Bool {
  Detail.all.any(
    detail => @objects_to(detail) and @entries.any(entry => entry.consent.allows(detail))
  )
}
