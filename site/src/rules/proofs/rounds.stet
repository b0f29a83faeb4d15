// Carries what's proved of a cut of the timeline over to the rounds that are made from it.
part of rounds

// Whether each round is the stretches from its own start to the next round's.
spec fn is_joined(rounds: [List<Stop>], stretches: [List<Stop>], starts: [Int]) -> Bool {
  balance.is_cut(starts, stretches.size, rounds.size) and every at, round in rounds {
    identical(round, end_to_end(stretches[starts[at]..starts[at + 1]]))
  }
}

proof fn one_stretch_each(rounds: [List<Stop>], stretches: [List<Stop>], starts: [Int]) {
  require is_joined(rounds, stretches, starts)
  claim if rounds.size == stretches.size {
    every at, round in rounds { identical(round, stretches[at]) }
  }

  prove every at in 0..starts.size { at <= starts[at] }
  prove every left in 0..starts.size { starts[rounds.size - left] <= stretches.size - left }
}

proof fn joining_keeps_whole(
  rounds: [List<Stop>],
  stretches: [List<Stop>],
  starts: [Int],
  unit: Unit,
) {
  require is_joined(rounds, stretches, starts)
  claim if keeps_whole(stretches, unit) { keeps_whole(rounds, unit) }

  prove every later in 0..starts.size {
    every earlier in 0..later { starts[earlier + 1] <= starts[later] }
  }

  prove every at, round in rounds {
    every stop in round {
      any piece in starts[at]..starts[at + 1] {
        any other in stretches[piece] {
          other.address == stop.address and other.group == stop.group
        }
      }
    }
  }
}

spec fn is_timeline_of(timeline: [Int], stretches: [List<Stop>], settings: Settings) -> Bool {
  timeline.size == stretches.size + 1 and every at in 0..timeline.size {
    timeline[at] == time_for(end_to_end(stretches[..at]), settings)
  }
}

proof fn joining_adds_times(
  rounds: [List<Stop>],
  stretches: [List<Stop>],
  starts: [Int],
  timeline: [Int],
  settings: Settings,
) {
  require is_joined(rounds, stretches, starts) and is_timeline_of(timeline, stretches, settings)
  claim every at, round in rounds {
    time_for(round, settings) == timeline[starts[at + 1]] - timeline[starts[at]]
  }
}

// How many stretches it takes to cover the first `stops` stops.
spec fn covering(stretches: [List<Stop>], stops: Int) -> Int {
  decreases stretches.size
  claim 0 <= result <= stretches.size

  if stops <= 0 or stretches.size == 0 {
    0
  } else {
    1 + covering(stretches[1..], stops - stretches[0].size)
  }
}

spec fn are_pieces(stretches: [List<Stop>], unit: Unit) -> Bool {
  every stretch in stretches { stretch.size > 0 and is_one_piece(stretch, unit) }
}

// A cut that splits nothing falls between two stretches.
proof fn falls_between(stretches: [List<Stop>], front: [Stop], back: [Stop], unit: Unit) {
  require are_pieces(stretches, unit)
  require identical(end_to_end(stretches), front + back) and walk.are_separate(front, back, unit)
  decreases stretches.size
  claim identical(end_to_end(stretches[..covering(stretches, front.size)]), front)
  claim if back.size == 0 { covering(stretches, front.size) == stretches.size }

  if stretches.size > 0 {
    first = stretches[0]
    prove identical(front + back, first + end_to_end(stretches[1..]))
    if front.size > 0 {
      // If the front ended inside the first stretch, the back would begin with part of that
      // stretch.
      prove if front.size < first.size { identical(first[front.size], back[0]) }
      falls_between(stretches[1..], front[first.size..], back, unit)
    }
  }
}

// The stretch with which one of a rival's rounds starts.
spec fn start_in(stretches: [List<Stop>], rival: [List<Stop>], round: Int) -> Int {
  if 0 <= round <= rival.size { covering(stretches, end_to_end(rival[..round]).size) } else { 0 }
}

proof fn starts_with_a_stretch(
  rival: [List<Stop>],
  stretches: [List<Stop>],
  round: Int,
  unit: Unit,
) {
  require are_pieces(stretches, unit) and 0 <= round <= rival.size
  require identical(end_to_end(rival), end_to_end(stretches)) and keeps_whole(rival, unit)
  claim identical(
    end_to_end(stretches[..start_in(stretches, rival, round)]),
    end_to_end(rival[..round]),
  )
  claim if round == rival.size { start_in(stretches, rival, round) == stretches.size }

  prove identical(rival, rival[..round] + rival[round..])

  flat_map_join(rival[..round], rival[round..], part => part)

  // Nothing that's kept whole is on both sides of this round's start.
  prove every earlier in rival[..round] {
    every later in rival[round..] { walk.are_separate(earlier, later, unit) }
  }

  falls_between(stretches, end_to_end(rival[..round]), end_to_end(rival[round..]), unit)
}

spec fn cut_of(rival: [List<Stop>], stretches: [List<Stop>]) -> [Int] {
  range_list(0, rival.size + 1).map(round => start_in(stretches, rival, round))
}

// Any other way to share out the walk is among the cuts that `best_cut` does as well as.
proof fn rival_is_a_cut(
  rival: [List<Stop>],
  stretches: [List<Stop>],
  timeline: [Int],
  unit: Unit,
  settings: Settings,
  limit: Int,
) {
  require are_pieces(stretches, unit) and is_timeline_of(timeline, stretches, settings)
  require is_sharing(rival, end_to_end(stretches), settings.teams, unit)
    and are_within(rival, settings, limit)
  claim balance.is_rival(
    cut_of(rival, stretches),
    timeline,
    min(settings.teams, stretches.size),
    limit,
  )

  starts = cut_of(rival, stretches)
  prove every at in 0..starts.size {
    0 <= starts[at] <= stretches.size
      and identical(end_to_end(stretches[..starts[at]]), end_to_end(rival[..at]))
  } by {
    starts_with_a_stretch(rival, stretches, at, unit)
  }

  starts_with_a_stretch(rival, stretches, rival.size, unit)
  prove every at in 0..rival.size {
    starts[at] < starts[at + 1] and timeline[starts[at + 1]] - timeline[starts[at]] <= limit
  }

  prove every at in 0..starts.size { at <= starts[at] }
}
