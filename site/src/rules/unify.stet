// Gives every entry one agreed address, using the rest of the roster to fill in what a row left
// out.
import ./address { Address, Doubt, Lot, Place, Problem }
import ./roster { Entry }
import ./spelling
import ./towns { Towns }

pub data Placed { entry: Entry, place: Place }

spec fn keeps_numbers(settled: Place, written: Place) -> Bool {
  if settled is :clear(door) {
    written is :clear(own)
      and door.lot == own.lot
      and door.floor == own.floor
      and door.room == own.room
  }
}

pub fn place_all(entries: [Entry]) -> List<Placed> {
  claim result.map(placed => placed.entry) == entries

  // Other rows can supply a town or a building's name, but never a number, a floor or a room.
  claim every placed in result {
    keeps_numbers(placed.place, address.parse(placed.entry.address))
  }

  // An unclear address's numbers are printed for everyone, so they too are only its own row's.
  claim every placed in result {
    if placed.place is :unclear(doubt) {
      doubt.numbers.is_empty() or doubt.numbers == address.parse(placed.entry.address).numbers()
    }
  }

  // An address that can be read is only kept off the rounds for its name, town or building.
  claim every placed in result {
    if placed.place is :unclear(doubt) and address.parse(placed.entry.address) is :clear(_) {
      doubt.problem is :name_in_address | :unknown_town | :untrusted_town | :which_town
        | :which_building
    }
  }

  as_read = entries.map(entry => read_place(entry))
  towns = Towns(clear_among(as_read))
  in_towns =
    as_read.map(place => settle(place, found => Address { ..found, town: towns.name_for(found) }))
  names = building_names(clear_among(in_towns))
  places = in_towns.map(place => settle(place, found => Address {
    ..found,
    building: building_for(found, names),
  }))

  List.filled_by(entries.size, at => Placed { entry: entries[at], place: places[at] })
}

fn clear_among(places: [Place]) -> List<Address> { places.filter_map(place => place.address()) }

// Applies a step to a clear address. If the step fails, the address becomes unclear.
fn settle(place: Place, step: fn(Address) -> Address fails Problem) -> Place {
  :clear(found) = place else return place
  :clear(step(found)) catch problem { :unclear(Doubt { problem, numbers: found.lot.numbers() }) }
}

// An address is printed without consent, so it mustn't carry the household's name.
fn read_place(entry: Entry) -> Place {
  settle(parse_own(entry), found => {
    if found.gives_away(entry.name) { fail Problem.name_in_address }
    found
  })
}

// An unclear address's numbers are printed without consent too. If the cells have slipped, a bare 2
// may be the number of people, so it only counts as a district if it says so.
fn parse_own(entry: Entry) -> Place {
  place = address.parse(entry.address)
  is_partial = place is :unclear(doubt) and doubt.problem is :missing_number
  if is_partial and entry.may_have_slipped and not entry.address.contains("丁目") {
    return :unclear(Doubt { problem: :missing_number })
  }

  place
}

// For each lot, the name to print for each of its buildings, by key.
type BuildingNames = Map<(Text, Lot), Map<Text, Text>>

// A棟101 and A-101 are in the same wing.
pub fn building_key(name: Str) -> Text {
  spelling.key_of(spelling.without_suffix(name, address.after_wing) else name)
}

fn building_names(addresses: [Address]) -> BuildingNames {
  var names = BuildingNames()
  named = addresses.filter(found => not found.building.is_empty())
  for (town, lot, key), in_building in named.group_by(
    found => (found.town, found.lot, building_key(found.building))
  ) {
    edit on_lot = names.get_or_insert((town, lot), Map())
    on_lot[key] = best_spelling(in_building.map(found => found.building))
  }

  names
}

// Without its 号棟, a wing's name is just another number in the address.
fn best_spelling(spellings: [Text]) -> Text {
  in_full = spellings.filter(name => spelling.without_suffix(name, address.after_wing) is not none)
  spelling.commonest(if in_full.is_empty() { spellings } else { in_full })
}

// A room with no building's name is in the lot's only building. An address with no room may be the
// landlord's house beside it, so that's left alone.
fn building_for(found: Address, names: BuildingNames) -> Text {
  on_lot = names.get((found.town, found.lot)) else return ""
  if not found.building.is_empty() { return on_lot[building_key(found.building)] }
  if found.door_label().is_empty() { return "" }
  if on_lot.size > 1 { fail Problem.which_building }
  on_lot.values()[0]
}
