// Carries what's proved of a cut for each group over to the rounds of the whole walk.
part of rounds

spec fn mixes_no_groups(rounds: [List<Stop>]) -> Bool { are_pieces(rounds, :group) }

// Whether each group has been cut into its stretches, and has their timeline.
spec fn are_prepared(
  groups: [List<Stop>],
  stretches: [List<List<Stop>>],
  timelines: [List<Int>],
  settings: Settings,
) -> Bool {
  stretches.size == groups.size and timelines.size == groups.size and every at, group in groups {
    identical(end_to_end(stretches[at]), group)
      and are_pieces(stretches[at], :in_group(settings.kept_whole))
      and is_timeline_of(timelines[at], stretches[at], settings)
  }
}

// The rounds that a rival gives to one group.
spec fn share_of(rival: [List<Stop>], groups: [List<Stop>], at: Int) -> [List<Stop>] {
  (from, to) = (start_in(rival, groups, at), start_in(rival, groups, at + 1))
  if from <= to { rival[from..to] } else { [] }
}

// Each group starts with one of the rival's rounds, since none of those mixes groups.
proof fn share_is_the_group(rival: [List<Stop>], groups: [List<Stop>], at: Int) {
  require mixes_no_groups(rival) and mixes_no_groups(groups) and keeps_whole(groups, :group)
  require identical(end_to_end(rival), end_to_end(groups)) and 0 <= at < groups.size
  claim start_in(rival, groups, at) <= start_in(rival, groups, at + 1)
  claim identical(end_to_end(share_of(rival, groups, at)), groups[at])

  starts_with_a_stretch(groups, rival, at, :group)
  starts_with_a_stretch(groups, rival, at + 1, :group)
}

spec fn cuts_of(
  rival: [List<Stop>],
  groups: [List<Stop>],
  stretches: [List<List<Stop>>],
) -> [List<Int>] {
  range_list(0, min(groups.size, stretches.size))
    .map(at => cut_of(share_of(rival, groups, at), stretches[at]))
}

// Any other way to split the groups is among the cuts that `best_cuts` does as well as.
proof fn rival_is_cuts(
  rival: [List<Stop>],
  groups: [List<Stop>],
  stretches: [List<List<Stop>>],
  timelines: [List<Int>],
  settings: Settings,
  limit: Int,
) {
  require mixes_no_groups(groups) and keeps_whole(groups, :group)
  require are_prepared(groups, stretches, timelines, settings)
  require is_sharing(rival, end_to_end(groups), settings.teams, :in_group(settings.kept_whole))
  require mixes_no_groups(rival) and are_within(rival, settings, limit)
  claim balance.are_within(cuts_of(rival, groups, stretches), timelines, limit)
  claim balance.runs_in_all(cuts_of(rival, groups, stretches)) <= settings.teams

  cuts = cuts_of(rival, groups, stretches)
  prove every at in 0..groups.size {
    balance.is_cut_within(cuts[at], timelines[at], cuts[at].size - 1, limit)
      and cuts[at].size - 1 == start_in(rival, groups, at + 1) - start_in(rival, groups, at)
  } by {
    share_is_the_group(rival, groups, at)
    share = share_of(rival, groups, at)
    prove keeps_whole(share, :in_group(settings.kept_whole))
    rival_is_a_cut(
      share,
      stretches[at],
      timelines[at],
      :in_group(settings.kept_whole),
      settings,
      limit,
    )
  }

  prove every done in 0..=groups.size {
    balance.runs_in_all(cuts[..done]) == start_in(rival, groups, done)
  }
}

// Whether every stop on these rounds is in the same group as this one.
spec fn are_in_group_of(rounds: [List<Stop>], stop: Stop) -> Bool {
  every round in rounds {
    every other in round { other.group == stop.group }
  }
}

// Whether `own` is one group's rounds, made from its cut.
spec fn is_split(
  own: [List<Stop>],
  group: [Stop],
  cut: [Int],
  timeline: [Int],
  settings: Settings,
) -> Bool {
  unit = Unit.in_group(settings.kept_whole)
  identical(end_to_end(own), group)
    and balance.is_cut(cut, timeline.size - 1, own.size)
    and (if walk.is_in_walking_order(group) { keeps_whole(own, unit) })
    and every at, round in own {
      not round.is_empty()
        and time_for(round, settings) == timeline[cut[at + 1]] - timeline[cut[at]]
        and if cut[at + 1] == cut[at] + 1 { is_one_piece(round, unit) }
    }
}

// Rounds that keep things whole within each group do so over the whole walk.
proof fn splitting_keeps_whole(shares: [List<List<Stop>>], groups: [List<Stop>], unit: Unit) {
  require shares.size == groups.size and mixes_no_groups(groups)
  require every at, group in groups { identical(end_to_end(shares[at]), group) }
  decreases groups.size

  spec rounds = shares.flat_map(own => own)
  claim identical(end_to_end(rounds), end_to_end(groups))
  claim every round in rounds {
    any group in groups {
      every stop in round { stop.group == group[0].group }
    }
  }

  claim if keeps_whole(groups, :group) and every own in shares { keeps_whole(own, unit) } {
    keeps_whole(rounds, unit)
  }

  if groups.size > 0 {
    splitting_keeps_whole(shares[1..], groups[1..], unit)
    rest = shares[1..].flat_map(own => own)
    prove identical(rounds, shares[0] + rest)
    prove are_in_group_of(shares[0], groups[0][0])
  }
}

// What holds for the runs of every group's cut holds for all the rounds.
proof fn splits_add_up(
  shares: [List<List<Stop>>],
  groups: [List<Stop>],
  cuts: [List<Int>],
  timelines: [List<Int>],
  settings: Settings,
) {
  require shares.size == groups.size == cuts.size == timelines.size
  require every at, own in shares { is_split(own, groups[at], cuts[at], timelines[at], settings) }
  decreases shares.size

  spec rounds = shares.flat_map(own => own)
  claim rounds.size == balance.runs_in_all(cuts)
  claim every round in rounds { not round.is_empty() }
  claim if every cut in cuts { balance.has_single_jobs(cut) } {
    every round in rounds { is_one_piece(round, :in_group(settings.kept_whole)) }
  }

  claim every limit: Int {
    if balance.are_within(cuts, timelines, limit) { are_within(rounds, settings, limit) }
  }

  if shares.size > 0 {
    splits_add_up(shares[1..], groups[1..], cuts[1..], timelines[1..], settings)
    prove identical(rounds, shares[0] + shares[1..].flat_map(own => own))
  }
}
