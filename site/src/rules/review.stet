// Finds what the secretary may want to check. None of it stops the sheets from being printed.
import ./households { Household }
import ./roster { Entry }
import ./sharing
import ./spelling { name_key }

pub type Concern =
  | mixed_consent
  | held_back
  | objected
  | withdrawn
  | unreadable_consent
  | silent_help
  | same_door
  | same_name
  | mixed_groups
  | without_group

// `names` has one for each household that the note is about.
pub data Note { concern: Concern, names: List<Text>, lines: List<Int> }

data Finding { names: List<Text>, lines: List<Int> }

pub fn notes_on(all: [Household]) -> List<Note> {
  Concern.all.flat_map(concern => {
    findings_of(concern, all).map(found => Note { concern, names: found.names, lines: found.lines })
  })
}

fn findings_of(concern: Concern, all: [Household]) -> List<Finding> {
  match concern {
    :mixed_consent => each_household(all, household => sharing.has_mixed_consent(household))
    :held_back => holdbacks(all)
    :objected =>
      each_household(all, household => household.entries.any(entry => entry.vetoes.has(:objection)))
    :withdrawn => just_the_rows(all, entry => entry.vetoes.has(:withdrawal))
    :unreadable_consent =>
      each_household(all, household => household.entries.any(entry => entry.consent is :unreadable))
    :silent_help => each_household(
      all,
      household => household.needs_help() and sharing.values_of(household, :help).is_empty(),
    )
    :same_door => alike_in(all, household => door_of(household))
    :same_name => alike_in(all, household => name_key(household.name()))
    :mixed_groups => doors_giving_groups(all, count => count > 1)
    :without_group => doors_giving_groups(all, count => count == 0)
  }
}

// A finding with all the rows of these households.
fn about(concerned: [Household]) -> Finding {
  Finding {
    names: concerned.map(household => Text(household.name())),
    lines: concerned.flat_map(household => household.lines()).sorted(),
  }
}

fn each_household(all: [Household], passes: fn(Household) -> Bool) -> List<Finding> {
  all.filter(passes).map(household => about([household]))
}

// A finding for each household with a row that passes, which leaves out its other rows.
fn just_the_rows(all: [Household], passes: fn(Entry) -> Bool) -> List<Finding> {
  all.filter_map(household => {
    lines = household.entries.filter(passes).map(entry => entry.line)
    if lines.is_empty() { none } else { Finding { names: [household.name()], lines } }
  })
}

// A finding for each text that several households have, unless it's empty.
fn alike_in(all: [Household], text_of: fn(Household) -> Text) -> List<Finding> {
  var by_text = all.group_by(text_of)
  by_text.retain((text, alike) => not text.is_empty() and alike.size > 1)
  by_text.map((_, alike) => about(alike))
}

fn door_of(household: Household) -> Text { household.place.address()?.label() else "" }

// The households at each door, if the number of different groups that its rows give passes. There's
// nothing to say unless some door's rows give one.
fn doors_giving_groups(all: [Household], passes: fn(Int) -> Bool) -> List<Finding> {
  if not all.any(household => household.place is :clear(_) and household.group() is not none) {
    return []
  }

  doors =
    all.filter(household => household.place is :clear(_)).group_by(household => household.place)
  doors.values()
    .filter(door => {
      rows = door.flat_map(household => household.entries)
      passes(Set.of(rows.filter_map(entry => entry.group)).size)
    })
    .map(door => about(door))
}

// For each name, and then for each door where the names differ, the households that lose something
// to another's row, and the ones with those rows.
fn holdbacks(all: [Household]) -> List<Finding> {
  var by_name = Set<Int>(), by_door = Set<Int>()
  for household in all {
    name = name_key(household.name())
    for objector in sharing.rows_holding_back(household) {
      is_namesake = not name.is_empty() and name_key(objector.name) == name
      edit lines = if is_namesake { by_name } else { by_door }
      lines.extend([household.line(), objector.line])
    }
  }

  alike_in(having_any(all, by_name), household => name_key(household.name()))
    + alike_in(having_any(all, by_door), household => door_of(household))
}

fn having_any(all: [Household], lines: Set<Int>) -> List<Household> {
  all.filter(household => household.entries.any(entry => lines.has(entry.line)))
}
