// Finds the towns and buildings that the papers name. They're printed without consent, and only the
// secretary can tell a name from a private word in its place.
import ./address { Place }
import ./households { Household }
import ./roster { Entry }
import ./spelling
import ./towns { town_key }
import ./unify { building_key }

// `line` is the first whose address has the name in any spelling, even if that address is unclear.
pub data PlaceName { name: Text, line: Int }

// Each name is there once, in the order of those lines.
pub fn on_papers(all: [Household]) -> List<PlaceName> {
  written = all
    .flat_map(household => household.entries.flat_map(entry => names_in(entry, household.place)))
    .sorted_by(word => word.line)
  as_towns = first_positions(written, town_key).map((key, at) => (Text(key), at))
  as_buildings = first_positions(written, building_key)

  // Each printed name goes with the position in `written` of its first spelling.
  doors = all.filter_map(household => household.place.address())
  town_names = spelling.distinct(doors.map(door => door.town)).map(name => {
    key = town_key(name)
    (_, at) = as_towns.first_where(((other, _)) => towns.may_be_same(key, other))
      else panic("a town's name comes from a row")
    (name, at)
  })

  building_names = spelling.distinct(doors.map(door => door.building))
    .map(name => (name, as_buildings[building_key(name)]))

  (town_names + building_names)
    .sorted_by(((_, at)) => at)
    .map(((name, at)) => PlaceName { name, line: written[at].line })
    .group_by(found => building_key(found.name))
    .values()
    .map(spellings => spellings[0])
}

// The names that a row writes itself, and not those that other rows filled in for it.
fn names_in(entry: Entry, place: Place) -> List<PlaceName> {
  var names = List<Text>()
  if place is :clear(door) and address.parse(entry.address) is :clear(own) {
    if not town_key(own.town).is_empty() { names.push(door.town) }
    if not own.building.is_empty() { names.push(door.building) }
  } else {
    names = address.possible_names(entry.address)
  }

  names.map(name => PlaceName { name, line: entry.line })
}

fn first_positions(written: [PlaceName], key_of: fn(Str) -> Text) -> Map<Text, Int> {
  var positions = Map<Text, Int>()
  for at, word in written { _ = positions.get_or_insert(key_of(word.name), at) }
  positions
}
