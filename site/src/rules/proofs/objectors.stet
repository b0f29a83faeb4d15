// Shows that looking in the index finds just the rows that have a say and withhold something.
part of objectors

pub proof fn index_finds_objectors(row: Placed, rows: [Placed]) {
  claim are_objectors(index_of(rows).objectors_to(row), row.entry.name, row.place, rows)

  namesakes = index_of(rows).namesakes_of(row)
  housemates = index_of(rows).housemates_of(row)
  prove every other in rows {
    if withholds(other.entry) and has_say_by_name(other, row.entry.name, row.place) {
      namesakes.has(other.entry)
    }
  }

  prove every other in rows {
    if withholds(other.entry) and has_say_by_door(other, row.entry.name, row.place) {
      housemates.has(other.entry)
    }
  }

  prove every objector in namesakes {
    withholds(objector) and any other in rows {
      other.entry == objector and has_say_by_name(other, row.entry.name, row.place)
    }
  }

  prove every objector in housemates {
    if name_key(objector.name) returns _ and name_key(row.entry.name) returns _ {
      withholds(objector) and any other in rows {
        other.entry == objector and has_say_by_door(other, row.entry.name, row.place)
      }
    }
  }
}
