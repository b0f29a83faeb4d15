// Finds the rows whose objections count for a household, whether or not they were combined into it.
// Combining rows takes certainty, but holding a detail back only takes a doubt.
import ./address { Place }
import ./roster { Entry }
import ./spelling { name_key }
import ./unify { Placed }

part proofs/objectors

// Whether a row has a say over whoever has this name and place.
pub spec fn has_say(row: Placed, name: Str, place: Place) -> Bool {
  has_say_by_name(row, name, place) or has_say_by_door(row, name, place)
}

// With the same name, only two clear addresses that lead to different buildings show that a row is
// about someone else.
spec fn has_say_by_name(row: Placed, name: Str, place: Place) -> Bool {
  not name_key(name).is_empty()
    and name_key(row.entry.name) == name_key(name)
    and match (row.place, place) {
      (:clear(one), :clear(other)) => one.town == other.town and one.lot == other.lot
      else => true
    }
}

// At the same door, it's enough that either has no name, or that one name begins with the other.
spec fn has_say_by_door(row: Placed, name: Str, place: Place) -> Bool {
  (one, other) = (name_key(row.entry.name), name_key(name))
  place is :clear(_)
    and row.place == place
    and (one.is_empty() or other.is_empty() or one.starts_with(other) or other.starts_with(one))
}

spec fn withholds(entry: Entry) -> Bool { entry.consent is :only(_) | :refused | :unreadable }

// Whether `objectors` has every row with a say that withholds anything, and no other.
pub spec fn are_objectors(objectors: [Entry], name: Str, place: Place, rows: [Placed]) -> Bool {
  (every row in rows {
    if has_say(row, name, place) and withholds(row.entry) { objectors.has(row.entry) }
  })
    and every objector in objectors {
      withholds(objector)
        and any row in rows { row.entry == objector and has_say(row, name, place) }
    }
}

// The rows that withhold anything, by their names' keys and by their places. At a place, each has
// its name's key beside it, since it's compared with every household there.
pub type Index { by_name: Map<Text, List<Placed>>, by_place: Map<Place, List<(Text, Placed)>> }

pub fn index_of(rows: [Placed]) -> Index {
  withholding = rows.filter(row => row.entry.consent.withholds_anything())
  Index { by_name: by_name(withholding), by_place: by_place(withholding) }
}

fn by_name(rows: [Placed]) -> Map<Text, List<Placed>> {
  claim every row in rows {
    result.get(name_key(row.entry.name)) is some(namesakes) and namesakes.has(row)
  }

  claim every name, namesakes in result {
    every row in namesakes { rows.has(row) and name_key(row.entry.name) == name }
  }

  rows.group_by(row => name_key(row.entry.name))
}

fn by_place(rows: [Placed]) -> Map<Place, List<(Text, Placed)>> {
  claim every row in rows {
    result.get(row.place) is some(there) and there.has((name_key(row.entry.name), row))
  }

  claim every place, there in result {
    every (key, row) in there {
      rows.has(row) and row.place == place and key == name_key(row.entry.name)
    }
  }

  rows.map(row => (name_key(row.entry.name), row)).group_by(((_, row)) => row.place)
}

// The objectors of the household that this row begins.
pub fn Index.objectors_to(self, row: Placed) -> List<Entry> {
  @namesakes_of(row) + @housemates_of(row)
}

fn Index.namesakes_of(self, row: Placed) -> List<Entry> {
  name = name_key(row.entry.name)
  if name.is_empty() { return [] }
  namesakes = @by_name.get(name) else return []
  namesakes.filter_map(other => if are_apart(row.place, other.place) { none } else { other.entry })
}

// A missing name has an empty key, which every other begins with.
fn Index.housemates_of(self, row: Placed) -> List<Entry> {
  if row.place is :unclear(_) { return [] }
  name = name_key(row.entry.name)
  at_door = @by_place.get(row.place) else return []
  at_door.filter_map(((key, other)) => {
    if key.starts_with(name) or name.starts_with(key) { other.entry } else { none }
  })
}

fn are_apart(a: Place, b: Place) -> Bool {
  a is :clear(one) and b is :clear(other) and (one.town != other.town or one.lot != other.lot)
}
