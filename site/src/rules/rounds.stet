// Cuts the walk into a round for each team.
import json { Json }
import ./balance
import ./walk { Grain, Stop, Unit, end_to_end, is_one_piece, keeps_whole }

part proofs/rounds
part proofs/split_groups

pub const most_teams = 99

pub type Teams = Int where 1 <= it <= most_teams
pub type VisitMinutes = Int where 1 <= it <= 15
pub type HelpMinutes = Int where 0 <= it <= 30

pub data Settings {
  teams: Teams = 4,
  visit_minutes: VisitMinutes = 3,
  help_minutes: HelpMinutes = 7,
  // No round ends partway through one of these, except where a group does.
  kept_whole: Grain = :floor,
  follows_groups: Bool = true,
}

pub Settings is Json

// Each household takes a visit, and extra time if any of its rows needs help, with consent or not.
pub spec fn time_for(stops: [Stop], settings: Settings) -> Int {
  stops.sum(stop => {
    needs_help = any entry in stop.household.entries { entry.help is not none }
    settings.visit_minutes + if needs_help { settings.help_minutes } else { 0 }
  })
}

pub spec fn are_within(rounds: [List<Stop>], settings: Settings, limit: Int) -> Bool {
  every round in rounds { time_for(round, settings) <= limit }
}

// Whether these rounds share out the walk among the teams, and split no unit.
spec fn is_sharing(rounds: [List<Stop>], stops: [Stop], teams: Int, unit: Unit) -> Bool {
  identical(end_to_end(rounds), stops)
    and rounds.size <= teams
    and keeps_whole(rounds, unit)
    and every round in rounds { not round.is_empty() }
}

// No group is split unless there are more teams than groups, or mixed unless there are fewer.
pub spec fn respects_groups(rounds: [List<Stop>], teams: Int) -> Bool {
  groups = walk.units_in(end_to_end(rounds), :group)
  (if teams <= groups { keeps_whole(rounds, :group) })
    and if teams >= groups {
      every round in rounds { is_one_piece(round, :group) }
    }
}

// Whether these rounds are a way to share out the walk that the settings allow.
pub spec fn is_allowed(rounds: [List<Stop>], stops: [Stop], settings: Settings) -> Bool {
  is_sharing(rounds, stops, settings.teams, :in_group(settings.kept_whole))
    and respects_groups(rounds, settings.teams)
}

// Whether no other way to share out the same walk has a shorter longest round.
pub spec fn is_balanced(rounds: [List<Stop>], settings: Settings) -> Bool {
  every rival: List<List<Stop>> {
    every limit: Int {
      if is_allowed(rival, end_to_end(rounds), settings) and are_within(rival, settings, limit) {
        are_within(rounds, settings, limit)
      }
    }
  }
}

pub fn minutes_for(stops: [Stop], settings: Settings) -> Int {
  claim result == time_for(stops, settings)

  stops.size * settings.visit_minutes + needing_help(stops) * settings.help_minutes
}

pub fn needing_help(stops: [Stop]) -> Int { stops.count(stop => stop.household.needs_help()) }

// Rounds have letters, since an address has numbers enough. After Z come AA and AB.
pub fn letter(round: Size) -> Text {
  last = "{Char(u8(Int('A') + round % 26))}"
  if round < 26 { last } else { letter(round / 26 - 1) + last }
}

// There are fewer rounds than teams if there are too few of whatever is kept whole.
pub fn cut(stops: [Stop], settings: Settings) -> List<List<Stop>> {
  // Laid end to end, the rounds are the walk. So each is an unbroken stretch of it.
  claim identical(end_to_end(result), stops)
  claim every round in result { not round.is_empty() }
  claim result.size <= settings.teams
  claim if walk.is_in_walking_order(stops) { is_allowed(result, stops, settings) }
  claim if walk.is_in_walking_order(stops) or walk.units_in(stops, :group) <= 1 {
    is_balanced(result, settings)
  }

  // A team is only left without a round if no round could be split.
  claim result.size == settings.teams
    or every round in result { is_one_piece(round, :in_group(settings.kept_whole)) }

  groups = walk.count_groups(stops)
  if settings.teams <= groups { return cut_between(stops, :group, settings) }
  if groups <= 1 {
    return cut_between(stops, :in_group(settings.kept_whole), settings)
  }

  split_groups(walk.stretches(stops, :group), settings)
}

// Shares the walk among the teams, cutting it only between one unit and the next.
fn cut_between(stops: [Stop], unit: Unit, settings: Settings) -> List<List<Stop>> {
  claim identical(end_to_end(result), stops)
  claim every round in result { not round.is_empty() }
  claim result.size == min(settings.teams, walk.units_in(stops, unit))
  claim if walk.is_in_walking_order(stops) { keeps_whole(result, unit) }
  claim if settings.teams >= walk.units_in(stops, unit) {
    every round in result { is_one_piece(round, unit) }
  }

  claim every rival: List<List<Stop>> {
    every limit: Int {
      if is_sharing(rival, stops, settings.teams, unit) and are_within(rival, settings, limit) {
        are_within(result, settings, limit)
      }
    }
  }

  stretches = walk.stretches(stops, unit)
  if stretches.is_empty() { return [] }

  count = min(settings.teams, stretches.size)
  timeline = timeline_of(stretches, settings)
  starts = balance.best_cut(timeline, count)
  rounds = joined(stretches, starts)

  proof joining_keeps_whole(rounds, stretches, starts, unit)
  proof one_stretch_each(rounds, stretches, starts)
  proof joining_adds_times(rounds, stretches, starts, timeline, settings)

  // A limit that any rival keeps to is one that this cut keeps to.
  prove every rival: List<List<Stop>> {
    every limit: Int {
      if is_sharing(rival, stops, settings.teams, unit) and are_within(rival, settings, limit) {
        balance.is_cut_within(starts, timeline, count, limit)
      }
    }
  } by {
    rival_is_a_cut(rival, stretches, timeline, unit, settings, limit)
  }

  rounds
}

// Gives each group a team of its own, and the spare teams to those that need them most.
fn split_groups(groups: [List<Stop>], settings: Settings) -> List<List<Stop>> {
  proved require mixes_no_groups(groups)
  require groups.size <= settings.teams
  spec kept_whole = Unit.in_group(settings.kept_whole)
  claim identical(end_to_end(result), end_to_end(groups)) and result.size <= settings.teams
  claim mixes_no_groups(result)
  claim if keeps_whole(groups, :group)
      and every group in groups { walk.is_in_walking_order(group) } {
    keeps_whole(result, kept_whole)
  }

  claim result.size == settings.teams or every round in result { is_one_piece(round, kept_whole) }
  claim every rival: List<List<Stop>> {
    every limit: Int {
      if keeps_whole(groups, :group)
          and is_sharing(rival, end_to_end(groups), settings.teams, kept_whole)
          and mixes_no_groups(rival)
          and are_within(rival, settings, limit) {
        are_within(result, settings, limit)
      }
    }
  }

  stretches = groups.map(group => walk.stretches(group, :in_group(settings.kept_whole)))
  timelines = stretches.map(own => timeline_of(own, settings))
  cuts = balance.best_cuts(timelines, settings.teams)
  shares = List.filled_by(groups.size, at => joined(stretches[at], cuts[at]))
  rounds = shares.flatten()

  prove are_prepared(groups, stretches, timelines, settings)
  prove every at, own in shares {
    is_split(own, groups[at], cuts[at], timelines[at], settings)
  } by {
    joining_keeps_whole(own, stretches[at], cuts[at], kept_whole)
    prove every round in 0..own.size {
      if cuts[at][round + 1] == cuts[at][round] + 1 {
        identical(own[round], stretches[at][cuts[at][round]])
      }
    }

    joining_adds_times(own, stretches[at], cuts[at], timelines[at], settings)
  }

  proof splitting_keeps_whole(shares, groups, kept_whole)
  proof splits_add_up(shares, groups, cuts, timelines, settings)

  // A limit that any rival keeps to is one that these cuts keep to.
  prove every rival: List<List<Stop>> {
    every limit: Int {
      if keeps_whole(groups, :group)
          and is_sharing(rival, end_to_end(groups), settings.teams, kept_whole)
          and mixes_no_groups(rival)
          and are_within(rival, settings, limit) {
        balance.are_within(cuts, timelines, limit)
      }
    }
  } by {
    rival_is_cuts(rival, groups, stretches, timelines, settings, limit)
  }

  rounds
}

fn joined(stretches: [List<Stop>], starts: [Int]) -> List<List<Stop>> {
  proved require balance.is_cut(starts, stretches.size, starts.size - 1)
  claim is_joined(result, stretches, starts)
  claim identical(end_to_end(result), end_to_end(stretches))

  var rounds = List<List<Stop>>()
  for round in 0..starts.size - 1 {
    rounds.push(stretches[starts[round]..starts[round + 1]].flatten())
  }

  rounds
}

fn timeline_of(stretches: [List<Stop>], settings: Settings) -> List<Int> {
  claim balance.is_timeline(result) and result.size == stretches.size + 1
  claim every at in 0..stretches.size {
    result[at + 1] - result[at] == minutes_for(stretches[at], settings)
  }

  claim is_timeline_of(result, stretches, settings)

  var timeline: List<Int> = [0]
  for at, stretch in stretches {
    // Each item is the time of all the stretches before it.
    invariant is_timeline_of(timeline, stretches[..at], settings)

    timeline.push(timeline[at] + minutes_for(stretch, settings))
  }

  timeline
}
