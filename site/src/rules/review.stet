// Finds what the secretary may want to check. None of it stops the sheets from being printed.
import ./consent { Detail }
import ./households { Household }
import ./roster { Entry }
import ./spelling { name_key }

pub type Concern =
  | mixed_consent
  | held_back
  | stopped
  | withdrawn
  | unreadable_consent
  | silent_help
  | same_door
  | same_name
  | mixed_groups
  | without_group

// `names` has one for each household that the note is about, and `lines` has all their rows, or
// for a withdrawal just those that it stops.
pub data Note { concern: Concern, names: List<Text>, lines: List<Int> }

pub fn notes_on(all: [Household]) -> List<Note> {
  Concern.all.flat_map(concern => groups_with(concern, all).map(group => note_on(concern, group)))
}

fn groups_with(concern: Concern, all: [Household]) -> List<List<Household>> {
  match concern {
    :mixed_consent => each_alone(all, household => household.has_mixed_consent())
    :held_back => held_back_groups(all)
    :stopped =>
      each_alone(all, household => household.entries.any(entry => entry.vetoes.has(:objection)))
    :withdrawn =>
      each_alone(all, household => household.entries.any(entry => entry.vetoes.has(:withdrawal)))
    :unreadable_consent =>
      each_alone(all, household => household.entries.any(entry => entry.consent is :unreadable))
    :silent_help =>
      each_alone(all, household => household.needs_help() and household.shared(:help).is_empty())
    :same_door => sharing(all, household => door_of(household))
    :same_name => sharing(all, household => name_key(household.name()))
    :mixed_groups => doors_giving(all, count => count > 1)
    :without_group => doors_giving(all, count => count == 0)
  }
}

// The households at each door, if the number of different groups that its rows give passes. There's
// nothing to say unless some door's rows give one.
fn doors_giving(all: [Household], passes: fn(Int) -> Bool) -> List<List<Household>> {
  if not all.any(household => household.place is :clear(_) and household.group() is not none) {
    return []
  }

  doors =
    all.filter(household => household.place is :clear(_)).group_by(household => household.place)
  doors.values().filter(door => {
    rows = door.flat_map(household => household.entries)
    passes(Set.of(rows.filter_map(entry => entry.group)).size)
  })
}

// For each name, and then for each door where the names differ, the households that lose something
// to another's row, and the ones with those rows.
fn held_back_groups(all: [Household]) -> List<List<Household>> {
  var by_name = Set<Int>(), by_door = Set<Int>()
  for household in all {
    name = name_key(household.name())
    for objector in rows_holding_back(household) {
      is_namesake = not name.is_empty() and name_key(objector.name) == name
      edit lines = if is_namesake { by_name } else { by_door }
      lines.extend([household.line(), objector.line])
    }
  }

  sharing(having_any(all, by_name), household => name_key(household.name()))
    + sharing(having_any(all, by_door), household => door_of(household))
}

fn having_any(all: [Household], lines: Set<Int>) -> List<Household> {
  all.filter(household => household.entries.any(entry => lines.has(entry.line)))
}

fn door_of(household: Household) -> Text { household.place.address()?.label() else "" }

// The rows that object to something which the household's own rows would have had printed.
pub fn rows_holding_back(household: Household) -> List<Entry> {
  if household.objectors.is_empty() { return [] }
  alone = Household {
    place: household.place,
    entries: household.entries,
    objectors: Frozen.of(List<Entry>()),
  }

  details = printed_details(alone)
  loses_quote =
    alone.place is :unclear(_) and alone.may_be_quoted() and not alone.entries[0].address.is_empty()
  household.objectors.filter(
    objector => loses_quote or details.any(detail => objector.consent.objects_to(detail))
  )
}

fn each_alone(all: [Household], has_concern: fn(Household) -> Bool) -> List<List<Household>> {
  all.filter(has_concern).map(household => [household].list())
}

// The groups of households that have the same text, unless it's empty.
fn sharing(all: [Household], text_of: fn(Household) -> Text) -> List<List<Household>> {
  var groups = all.group_by(text_of)
  groups.retain((text, group) => not text.is_empty() and group.size > 1)
  groups.values()
}

fn note_on(concern: Concern, group: [Household]) -> Note {
  rows = group
    .flat_map(household => household.entries)
    .filter(entry => concern is not :withdrawn or entry.vetoes.has(:withdrawal))
  Note {
    concern,
    names: group.map(household => Text(household.name())),
    lines: rows.map(entry => entry.line).sorted(),
  }
}

// The details that will be printed for a household.
pub fn printed_details(household: Household) -> List<Detail> {
  Detail.all.filter(detail => not household.shared(detail).is_empty())
}
