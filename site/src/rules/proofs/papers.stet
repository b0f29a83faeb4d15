// Joins up the stages' claims, to show what a resident can count on from the rows to the papers.
part of papers

// If a row asks for help, agrees to share that and has a clear address, a volunteer reads it at
// that door, unless a row with a say objects.
pub proof fn help_reaches_a_volunteer(
  rows: [Placed],
  settings: Settings,
  row: Placed,
  door: Address,
  words: Text,
) {
  require rows.has(row) and row.place == :clear(door)
  require every other in rows {
    if other.entry.line == row.entry.line { other == row }
  }

  require row.entry.consent.allows(:help) and row.entry.help == words
  require every other in rows {
    if has_say(other, row.entry.name, row.place) { not other.entry.consent.objects_to(:help) }
  }

  claim if households.combine(rows) returns all and plan.make(all, settings) returns made {
    any sheet in of(made).sheets {
      any line in sheet { line.address == door and line.shared.help.has(words) }
    }
  }

  if households.combine(rows) returns all and plan.make(all, settings) returns made {
    prove any household in all { household.entries.has(row.entry) }
    if all.first_where(household => household.entries.has(row.entry)) is some(home) {
      prove home.place == row.place
      prove every entry in home.entries { not entry.consent.objects_to(:help) }
      prove every objector in home.objectors { not objector.consent.objects_to(:help) }
      prove walk.end_to_end(made.rounds).count(stop => stop.household == home) > 0
      prove any round in made.rounds {
        any stop in round { stop.household == home and stop.address == door }
      }

      prove every at, round in made.rounds {
        every number, stop in round {
          if stop.household == home {
            sharing.is_complete(of(made).sheets[at][number].shared.values(:help), :help, home)
          }
        }
      }
    }
  }
}

// Whether a row at this door gives the value with consent, and no row with a say objects.
spec fn is_agreed_at(door: Address, detail: Detail, value: Str, rows: [Placed]) -> Bool {
  any row in rows {
    row.place == :clear(door)
      and row.entry.detail(detail) == value
      and row.entry.consent.allows(detail)
      and every other in rows {
        if has_say(other, row.entry.name, row.place) { not other.entry.consent.objects_to(detail) }
      }
  }
}

// The other way round: whatever a volunteer reads at a door was agreed to by someone who lives
// there.
pub proof fn sheets_have_only_what_was_agreed(rows: [Placed], settings: Settings, detail: Detail) {
  claim if households.combine(rows) returns all and plan.make(all, settings) returns made {
    every sheet in of(made).sheets {
      every line in sheet {
        every value in line.shared.values(detail) {
          is_agreed_at(line.address, detail, value, rows)
        }
      }
    }
  }

  if households.combine(rows) returns all and plan.make(all, settings) returns made {
    prove every at, round in made.rounds {
      every number, stop in round {
        every value in of(made).sheets[at][number].shared.values(detail) {
          is_agreed_at(stop.address, detail, value, rows)
        }
      }
    } by {
      home = stop.household
      prove walk.end_to_end(made.rounds).count(other => other.household == home) > 0
      prove all.count(other => other == home) > 0
      prove home.place == :clear(stop.address)
      prove households.is_made_from(home, rows)
      prove are_objectors(home.objectors, home.name(), home.place, rows)
      prove sharing.is_agreed(of(made).sheets[at][number].shared.values(detail), detail, home)
    }
  }
}

// Whether one of the household's rows agrees to share the detail, and no row with a say objects.
spec fn is_offered(entry: Entry, detail: Detail, home: Household, rows: [Placed]) -> Bool {
  entry.consent.allows(detail) and every other in rows {
    if has_say(other, home.name(), home.place) { not other.entry.consent.objects_to(detail) }
  }
}

// Whether all that's shown was offered by this household, whose own marked row gives the group.
spec fn is_offered_as(
  leader: Leader,
  number: GroupNumber,
  home: Household,
  rows: [Placed],
) -> Bool {
  (any entry in home.entries { entry.is_marked and entry.group == number })
    and (if leader.name is some(name) {
      any entry in home.entries { entry.name == name and is_offered(entry, :name, home, rows) }
    })
    and if leader.phone is some(phone) {
      any entry in home.entries {
        roster.numbers_in(entry.phone).has(phone) and is_offered(entry, :phone, home, rows)
      }
    }
}

// Nobody is given out as the leader of a group that isn't theirs, or against their wish.
pub proof fn leaders_have_agreed(rows: [Placed], settings: Settings) {
  claim if households.combine(rows) returns all
      and plan.make(all, settings) returns made
      and of(made) returns papers {
    every sheet in papers.sheets {
      every line in sheet {
        if line.leader is some(leader) {
          settings.follows_groups
            and line.group is some(:numbered(number))
            and if made.leaders.get(number) is some(home) {
              all.has(home) and is_offered_as(leader, number, home, rows)
            } else {
              leader.name is none and leader.phone is none
            }
        }
      }
    }
  }

  if households.combine(rows) returns all
      and plan.make(all, settings) returns made
      and of(made) returns papers {
    prove every sheet in papers.sheets {
      every line in sheet {
        if line.leader is some(leader)
            and line.group is some(:numbered(number))
            and made.leaders.get(number) is some(home) {
          all.has(home) and is_offered_as(leader, number, home, rows)
        }
      }
    } by {
      if line.leader is some(leader)
          and line.group is some(:numbered(number))
          and made.leaders.get(number) is some(home) {
        prove all.has(home)
        prove are_objectors(home.objectors, home.name(), home.place, rows)
        leader_was_offered(leader, number, home, rows)
      }
    }
  }
}

proof fn leader_was_offered(leader: Leader, number: GroupNumber, home: Household, rows: [Placed]) {
  require any entry in home.entries { entry.is_marked and entry.group == number }
  require are_objectors(home.objectors, home.name(), home.place, rows)
  require shared_by(home) returns _ and is_leader_for(leader, home)
  claim is_offered_as(leader, number, home, rows)

  // The name comes from the household's own line, which has only what was agreed.
  prove sharing.is_agreed(shared_by(home).values(:name), :name, home)

  // So does the phone.
  prove sharing.is_agreed(shared_by(home).values(:phone), :phone, home)
}
