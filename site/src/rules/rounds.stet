// Cuts the walk into a round for each team.
import json { Json }
import ./balance
import ./walk { Grain, Stop, end_to_end, keeps_whole }

part proofs/rounds

pub const most_teams = 99

pub type Teams = Int where 1 <= it <= most_teams
pub type VisitMinutes = Int where 1 <= it <= 15
pub type HelpMinutes = Int where 0 <= it <= 30

pub data Settings {
  teams: Teams = 4,
  visit_minutes: VisitMinutes = 3,
  help_minutes: HelpMinutes = 7,
  // No round ends partway through one of these.
  kept_whole: Grain = :floor,
}

pub Settings is Json

// Each household takes a visit, and extra time if any of its rows needs help, with consent or not.
pub spec fn time_for(stops: [Stop], settings: Settings) -> Int {
  stops.sum(stop => {
    needs_help = any entry in stop.household.entries { entry.help is not none }
    settings.visit_minutes + if needs_help { settings.help_minutes } else { 0 }
  })
}

pub spec fn are_within(rounds: [List<Stop>], settings: Settings, limit: Int) -> Bool {
  every round in rounds { time_for(round, settings) <= limit }
}

// Whether these rounds are a way to share out the walk that the settings allow.
pub spec fn is_allowed(rounds: [List<Stop>], stops: [Stop], settings: Settings) -> Bool {
  identical(end_to_end(rounds), stops)
    and rounds.size <= settings.teams
    and keeps_whole(rounds, settings.kept_whole)
    and every round in rounds { not round.is_empty() }
}

// Whether no other way to share out the same walk has a shorter longest round.
pub spec fn is_balanced(rounds: [List<Stop>], settings: Settings) -> Bool {
  every rival: List<List<Stop>> {
    every limit: Int {
      if is_allowed(rival, end_to_end(rounds), settings) and are_within(rival, settings, limit) {
        are_within(rounds, settings, limit)
      }
    }
  }
}

pub fn minutes_for(stops: [Stop], settings: Settings) -> Int {
  claim result == time_for(stops, settings)

  stops.size * settings.visit_minutes + needing_help(stops) * settings.help_minutes
}

pub fn needing_help(stops: [Stop]) -> Int { stops.count(stop => stop.household.needs_help()) }

// Rounds have letters, since an address has numbers enough. After Z come AA and AB.
pub fn letter(round: Size) -> Text {
  last = "{Char(u8(Int('A') + round % 26))}"
  if round < 26 { last } else { letter(round / 26 - 1) + last }
}

// There are fewer rounds than teams if there are too few of whatever is kept whole.
pub fn cut(stops: [Stop], settings: Settings) -> List<List<Stop>> {
  // Laid end to end, the rounds are the walk. So each is an unbroken stretch of it.
  claim identical(end_to_end(result), stops)
  claim every round in result { not round.is_empty() }
  claim result.size <= settings.teams
  claim if walk.is_in_walking_order(stops) { keeps_whole(result, settings.kept_whole) }
  claim is_balanced(result, settings)

  // A team is only left without a round if no round could be split.
  claim result.size == settings.teams
    or every round in result { walk.is_one_piece(round, settings.kept_whole) }

  stretches = walk.stretches(stops, settings.kept_whole)
  if stretches.is_empty() { return [] }

  count = min(settings.teams, stretches.size)
  timeline = timeline_of(stretches, settings)
  starts = balance.best_cut(timeline, count)
  var rounds = List<List<Stop>>()
  for round in 0..count {
    invariant rounds.size == round
      and identical(end_to_end(rounds), end_to_end(stretches[..starts[round]]))

    rounds.push(stretches[starts[round]..starts[round + 1]].flatten())
  }

  proof joining_keeps_whole(rounds, stretches, starts, settings.kept_whole)
  proof one_stretch_each(rounds, stretches, starts)
  proof joining_adds_times(rounds, stretches, starts, timeline, settings)

  // A limit that any rival keeps to is one that this cut keeps to.
  prove every rival: List<List<Stop>> {
    every limit: Int {
      if is_allowed(rival, stops, settings) and are_within(rival, settings, limit) {
        balance.is_cut_within(starts, timeline, count, limit)
      }
    }
  } by {
    rival_is_a_cut(rival, stretches, timeline, settings, limit)
  }

  rounds
}

fn timeline_of(stretches: [List<Stop>], settings: Settings) -> List<Int> {
  claim balance.is_timeline(result) and result.size == stretches.size + 1
  claim every at in 0..stretches.size {
    result[at + 1] - result[at] == minutes_for(stretches[at], settings)
  }

  claim is_timeline_of(result, stretches, settings)

  var timeline: List<Int> = [0]
  for at, stretch in stretches {
    // Each item is the time of all the stretches before it.
    invariant is_timeline_of(timeline, stretches[..at], settings)

    timeline.push(timeline[at] + minutes_for(stretch, settings))
  }

  timeline
}
