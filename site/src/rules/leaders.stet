// Settles which household leads each group.
import ./groups { GroupNumber }
import ./households { Household }

// It goes by rows, since a household's rows may give different groups, and its door another.
pub fn of(all: [Household]) -> Map<GroupNumber, Household> {
  var leaders = Map<GroupNumber, Household>()
  for marked in marked_rows(all).sorted_by(row => row.line) {
    if not leaders.has(marked.number) { leaders[marked.number] = all[marked.household] }
  }

  leaders
}

// A marked row that gives a group. `household` is a position in the list of them all.
data Marked { line: Int, number: GroupNumber, household: Size }

fn marked_rows(all: [Household]) -> List<Marked> {
  var rows = List<Marked>()
  for at, household in all {
    for entry in household.entries {
      if entry.is_marked and entry.group is some(number) {
        rows.push(Marked { line: entry.line, number, household: at })
      }
    }
  }

  rows
}
