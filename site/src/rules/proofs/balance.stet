// Shows that giving each spare run to the neediest line wastes none.
part of balance

// Whether no cut with as many runs has a shorter longest one.
spec fn is_best(cut: [Int], timeline: [Int]) -> Bool {
  is_cut(cut, timeline.size - 1, cut.size - 1) and every rival: List<Int> {
    every limit: Int {
      if is_rival(rival, timeline, cut.size - 1, limit) {
        is_cut_within(cut, timeline, cut.size - 1, limit)
      }
    }
  }
}

spec fn are_best(cuts: [List<Int>], timelines: [List<Int>]) -> Bool {
  cuts.size == timelines.size and every line in 0..cuts.size {
    is_timeline(timelines[line]) and is_best(cuts[line], timelines[line])
  }
}

// Whether, to keep to a limit that these cuts don't, every line needs at least the runs it has.
spec fn wastes_no_run(cuts: [List<Int>], timelines: [List<Int>]) -> Bool {
  every rivals: List<List<Int>> {
    every limit: Int {
      if are_within(rivals, timelines, limit) and not are_within(cuts, timelines, limit) {
        every line in 0..cuts.size { cuts[line].size <= rivals[line].size }
      }
    }
  }
}

// If some cut keeps to a limit, then so does each job alone.
proof fn jobs_fit(cut: [Int], timeline: [Int], limit: Int) {
  require is_timeline(timeline) and is_cut_within(cut, timeline, cut.size - 1, limit)
  claim every job in 0..timeline.size - 1 { timeline[job + 1] - timeline[job] <= limit }

  prove every run in 0..cut.size {
    every job in 0..cut[run] { timeline[job + 1] - timeline[job] <= limit }
  }
}

// A run that's too long can be split, so the neediest line has one, and needs more runs.
proof fn neediest_needs_more(
  cuts: [List<Int>],
  timelines: [List<Int>],
  found: Int?,
  rivals: [List<Int>],
  limit: Int,
) {
  require are_best(cuts, timelines) and is_neediest(found, cuts, timelines)
  require are_within(rivals, timelines, limit) and not are_within(cuts, timelines, limit)
  claim found is some(line) and cuts[line].size < rivals[line].size

  prove every line in 0..cuts.size {
    every job in 0..timelines[line].size - 1 {
      timelines[line][job + 1] - timelines[line][job] <= limit
    }
  } by {
    jobs_fit(rivals[line], timelines[line], limit)
  }

  // The line that was found has a run over the limit.
  prove found is some(line)
    and not is_cut_within(cuts[line], timelines[line], cuts[line].size - 1, limit)

  // Its cut is the best for so few runs, so the rival can't have managed with as few.
  if found is some(line) {
    prove not is_rival(rivals[line], timelines[line], cuts[line].size - 1, limit)
  }
}

proof fn more_runs_in_all(cuts: [List<Int>], rivals: [List<Int>], line: Int) {
  require cuts.size == rivals.size and every at in 0..cuts.size { cuts[at].size <= rivals[at].size }
  claim runs_in_all(cuts) <= runs_in_all(rivals)
  claim if 0 <= line < cuts.size and cuts[line].size < rivals[line].size {
    runs_in_all(cuts) < runs_in_all(rivals)
  }
}
