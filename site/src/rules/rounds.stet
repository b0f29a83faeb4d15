// Cuts the walk into a round for each team.
import json { Json }
import ./balance
import ./walk { Grain, Stop, end_to_end, keeps_whole }

pub const most_teams = 99

pub type Teams = Int where 1 <= it <= most_teams
pub type VisitMinutes = Int where 1 <= it <= 15
pub type HelpMinutes = Int where 0 <= it <= 30

pub data Settings {
  teams: Teams = 4,
  visit_minutes: VisitMinutes = 3,
  help_minutes: HelpMinutes = 7,
  // No round ends partway through one of these.
  kept_whole: Grain = :floor,
}

pub Settings is Json

pub fn minutes_for(stops: [Stop], settings: Settings) -> Int {
  stops.size * settings.visit_minutes + needing_help(stops) * settings.help_minutes
}

pub fn needing_help(stops: [Stop]) -> Int { stops.count(stop => stop.household.needs_help()) }

// Rounds have letters, since an address has numbers enough. After Z come AA and AB.
pub fn letter(round: Size) -> Text {
  last = "{Char(u8(Int('A') + round % 26))}"
  if round < 26 { last } else { letter(round / 26 - 1) + last }
}

// There are fewer rounds than teams if there are too few of whatever is kept whole.
pub fn cut(stops: [Stop], settings: Settings) -> List<List<Stop>> {
  // Laid end to end, the rounds are the walk. So each is an unbroken stretch of it.
  claim identical(end_to_end(result), stops)
  claim every round in result { not round.is_empty() }
  claim result.size <= settings.teams
  claim if walk.is_in_walking_order(stops) { keeps_whole(result, settings.kept_whole) }

  stretches = walk.stretches(stops, settings.kept_whole)
  if stretches.is_empty() { return [] }

  count = min(settings.teams, stretches.size)
  starts = balance.best_cut(timeline_of(stretches, settings), count)
  var rounds = List<List<Stop>>()
  for round in 0..count {
    invariant rounds.size == round
      and identical(end_to_end(rounds), end_to_end(stretches[..starts[round]]))
    invariant every done in rounds { not done.is_empty() }
    invariant every at, done in rounds {
      identical(done, end_to_end(stretches[starts[at]..starts[at + 1]]))
    }

    rounds.push(stretches[starts[round]..starts[round + 1]].flatten())
  }

  proof joining_keeps_whole(rounds, stretches, starts, settings.kept_whole)
  rounds
}

// Whether each round is the stretches from its own start to the next round's.
spec fn is_joined(rounds: [List<Stop>], stretches: [List<Stop>], starts: [Int]) -> Bool {
  balance.is_cut(starts, stretches.size, rounds.size) and every at, round in rounds {
    identical(round, end_to_end(stretches[starts[at]..starts[at + 1]]))
  }
}

proof fn joining_keeps_whole(
  rounds: [List<Stop>],
  stretches: [List<Stop>],
  starts: [Int],
  grain: Grain,
) {
  require is_joined(rounds, stretches, starts)
  claim if keeps_whole(stretches, grain) { keeps_whole(rounds, grain) }

  prove every later in 0..starts.size {
    every earlier in 0..later { starts[earlier + 1] <= starts[later] }
  }

  prove every at, round in rounds {
    every stop in round {
      any piece in starts[at]..starts[at + 1] {
        any other in stretches[piece] { other.address == stop.address }
      }
    }
  }
}

fn timeline_of(stretches: [List<Stop>], settings: Settings) -> List<Int> {
  claim balance.is_timeline(result) and result.size == stretches.size + 1
  claim every at in 0..stretches.size {
    result[at + 1] - result[at] == minutes_for(stretches[at], settings)
  }

  var timeline: List<Int> = [0]
  for at, stretch in stretches {
    invariant balance.is_timeline(timeline) and timeline.size == at + 1

    timeline.push(timeline[at] + minutes_for(stretch, settings))
  }

  timeline
}
