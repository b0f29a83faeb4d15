// Joins the stages together, from the roster's entries to the rounds.
import ./door_groups
import ./groups { GroupNumber }
import ./households { Household, is_made_from, times_listed }
import ./leaders
import ./objectors { are_objectors }
import ./roster { Entry }
import ./rounds { Settings }
import ./spelling { name_key }
import ./unify
import ./walk { Stop, Unclear, end_to_end }

pub data Plan {
  rounds: List<List<Stop>>,
  unclear: List<Unclear>,
  leaders: Map<GroupNumber, Household>,
}

pub fn households_of(entries: [Entry]) -> List<Household> {
  // Every row is in exactly one household.
  claim every entry: Entry {
    times_listed(entry, result) == entries.count(other => other == entry)
  }

  // A household's place is the one that was settled for its own rows, which share a name and a
  // door.
  claim every household in result { is_made_from(household, unify.place_all(entries)) }

  // No two households have the same name at the same door.
  claim every later, household in result {
    every earlier in 0..later {
      if household.place is :clear(_) and household.place == result[earlier].place {
        name_key(household.name()).is_empty()
          or name_key(household.name()) != name_key(result[earlier].name())
      }
    }
  }

  // Each household knows of every objection that may be its own.
  claim every household in result {
    are_objectors(household.objectors, household.name(), household.place, unify.place_all(entries))
  }

  households.combine(unify.place_all(entries))
}

pub fn make(all: [Household], settings: Settings) -> Plan {
  // Every household is on exactly one round, or else on the unclear list.
  claim every household: Household {
    end_to_end(result.rounds).count(stop => stop.household == household)
        + result.unclear.count(lost => lost.household == household)
      == all.count(other => other == household)
  }

  // Nobody with a clear address goes unvisited, and nobody is sought at another's door.
  claim every lost in result.unclear { lost.household.place == :unclear(lost.doubt) }
  claim every stop in end_to_end(result.rounds) { stop.household.place == :clear(stop.address) }

  // Each round is an unbroken stretch of the walking order, and starts where the last one ended.
  claim walk.is_in_walking_order(end_to_end(result.rounds))
  claim result.rounds.size <= settings.teams
    and every round in result.rounds { not round.is_empty() }

  // No two teams go to the same door. Within a group, nor do they go to the same floor, building or
  // block if that's kept whole.
  claim walk.keeps_whole(result.rounds, :in_group(settings.kept_whole))
  claim every later, round in result.rounds {
    every earlier in result.rounds[..later] {
      every one in earlier {
        every other in round { one.address != other.address }
      }
    }
  }

  // Each stop is in the group that was settled for its door, or in none if the switch is off.
  claim every stop in end_to_end(result.rounds) {
    stop.group == if settings.follows_groups { door_groups.of(all).get(stop.address) } else { none }
  }

  // An unclear household shows its own group, but only while the rounds follow the groups.
  claim every lost in result.unclear {
    is_followed = settings.follows_groups and door_groups.are_any_given(all)
    lost.group == if is_followed { lost.household.group() } else { none }
  }

  // A group is led by the household of the first marked row that gives it.
  claim leaders.are_first_marked(result.leaders, all)

  // Groups are split only for spare teams, and mixed only for want of teams.
  claim rounds.respects_groups(result.rounds, settings.teams)

  // A round that has part of a group has nobody from any other.
  claim every at, round in result.rounds {
    walk.is_one_piece(round, :group) or every other_at, other in result.rounds {
      other_at == at or walk.are_separate(round, other, :group)
    }
  }

  // The longest round is as short as it can be, and no team is idle while a round could be split.
  claim rounds.is_balanced(result.rounds, settings)
  claim result.rounds.size == settings.teams
    or every round in result.rounds { walk.is_one_piece(round, :in_group(settings.kept_whole)) }

  group_at = if settings.follows_groups { door_groups.of(all) } else { Map() }
  sorted = walk.sort_out(all, group_at)
  Plan {
    rounds: rounds.cut(sorted.walk, settings),
    unclear: sorted.unclear,
    leaders: leaders.of(all),
  }
}
