// Settles which household leads each group.
import ./groups { GroupNumber }
import ./households { Household }

// Whether one of the household's own rows is marked and gives the group, on this line or before.
spec fn is_marked_by(line: Int, household: Household, number: GroupNumber) -> Bool {
  any entry in household.entries {
    entry.is_marked and entry.group == number and entry.line <= line
  }
}

// Whether each group with a marked row has the household of the first, and no other has a leader.
pub spec fn are_first_marked(leaders: Map<GroupNumber, Household>, all: [Household]) -> Bool {
  (every number, leader in leaders {
    all.has(leader) and is_marked_by(Int.max_value(), leader, number)
  })
    and every household in all {
      every entry in household.entries {
        if entry.is_marked and entry.group is some(number) {
          leaders.get(number) is some(leader) and is_marked_by(entry.line, leader, number)
        }
      }
    }
}

// It goes by rows, since a household's rows may give different groups, and its door another.
pub fn of(all: [Household]) -> Map<GroupNumber, Household> {
  claim are_first_marked(result, all)

  var leaders = Map<GroupNumber, Household>()
  rows = marked_rows(all).sorted_by(row => row.line)
  for at, marked in rows {
    invariant every number, leader in leaders {
      any done in rows[..at] { done.number == number and leader == all[done.household] }
    }

    invariant every done in rows[..at] {
      leaders.get(done.number) is some(leader) and is_marked_by(done.line, leader, done.number)
    }

    if not leaders.has(marked.number) { leaders[marked.number] = all[marked.household] }
  }

  leaders
}

// A marked row that gives a group. `household` is a position in the list of them all.
data Marked { line: Int, number: GroupNumber, household: Size }

fn marked_rows(all: [Household]) -> List<Marked> {
  claim every row in result {
    row.household < all.size and is_marked_by(row.line, all[row.household], row.number)
  }

  claim every at, household in all {
    every entry in household.entries {
      if entry.is_marked and entry.group is some(number) {
        result.has(Marked { line: entry.line, number, household: at })
      }
    }
  }

  var rows = List<Marked>()
  for at, household in all {
    for entry in household.entries {
      if entry.is_marked and entry.group is some(number) {
        rows.push(Marked { line: entry.line, number, household: at })
      }
    }
  }

  rows
}
