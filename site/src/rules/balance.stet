// Cuts a line of jobs into runs, so that the longest run is as short as it can be.
//
// The jobs are given as a timeline, in which item i is the time that it takes to do all the jobs
// before job i. A cut lists where each run starts, and then where the last one ends.
part proofs/balance

pub spec fn is_timeline(timeline: [Int]) -> Bool {
  timeline.size > 0 and timeline[0] == 0 and every later in 0..timeline.size {
    every earlier in 0..later { timeline[earlier] <= timeline[later] }
  }
}

// Whether `cut` shares all the jobs among `runs` runs, none of them empty.
pub spec fn is_cut(cut: [Int], jobs: Int, runs: Int) -> Bool {
  cut.size == runs + 1
    and runs >= 0
    and cut[0] == 0
    and cut[runs] == jobs
    and (every at in 0..=runs { 0 <= cut[at] <= jobs })
    and every run in 0..runs { cut[run] < cut[run + 1] }
}

// Whether `cut` is a cut in which no run takes longer than `limit`.
pub spec fn is_cut_within(cut: [Int], timeline: [Int], runs: Int, limit: Int) -> Bool {
  is_cut(cut, timeline.size - 1, runs)
    and every run in 0..runs { timeline[cut[run + 1]] - timeline[cut[run]] <= limit }
}

// The same, for a cut that may have fewer runs.
pub spec fn is_rival(cut: [Int], timeline: [Int], most_runs: Int, limit: Int) -> Bool {
  cut.size - 1 <= most_runs and is_cut_within(cut, timeline, cut.size - 1, limit)
}

pub fn best_cut(timeline: [Int], runs: Int) -> List<Int> {
  proved require is_timeline(timeline)
  require 1 <= runs < timeline.size
  claim is_cut(result, timeline.size - 1, runs)

  // Whatever limit any other cut keeps to, this one does too.
  claim every rival: List<Int> {
    every limit: Int {
      if is_rival(rival, timeline, runs, limit) { is_cut_within(result, timeline, runs, limit) }
    }
  }

  var too_short = -1, enough = timeline[timeline.size - 1]
  var starts = earliest_starts(timeline, runs, enough)
  while enough - too_short > 1 {
    invariant -1 <= too_short < enough

    // The search closes in on the least limit: some cut keeps to `enough`, and none to `too_short`.
    invariant are_starts(starts, timeline, runs, enough) and starts[runs] == 0
    invariant every rival: List<Int> { not is_rival(rival, timeline, runs, too_short) }

    middle = too_short + (enough - too_short) / 2
    tried = earliest_starts(timeline, runs, middle)
    if tried[runs] == 0 { (enough, starts) = (middle, tried) } else { too_short = middle }
  }

  even_cut(timeline, runs, enough, starts)
}

pub spec fn has_single_jobs(cut: [Int]) -> Bool {
  every run in 0..cut.size - 1 { cut[run + 1] == cut[run] + 1 }
}

pub spec fn runs_in_all(cuts: [List<Int>]) -> Int { cuts.sum(cut => cut.size - 1) }

// Whether there's a cut for each of several lines of jobs, and no run takes longer than `limit`.
pub spec fn are_within(cuts: [List<Int>], timelines: [List<Int>], limit: Int) -> Bool {
  cuts.size == timelines.size and every line in 0..cuts.size {
    is_cut_within(cuts[line], timelines[line], cuts[line].size - 1, limit)
  }
}

// Cuts several lines of jobs, with at least one run for each, and no more than `runs` in all.
pub fn best_cuts(timelines: [List<Int>], runs: Int) -> List<List<Int>> {
  proved require every timeline in timelines { is_timeline(timeline) }
  require timelines.size <= runs
  claim result.size == timelines.size and runs_in_all(result) <= runs
  claim every line, cut in result { is_cut(cut, timelines[line].size - 1, cut.size - 1) }

  // A run is left over only if each job has one to itself.
  claim runs_in_all(result) == runs or every cut in result { has_single_jobs(cut) }

  // Whatever limit any other cuts keep to, however they share the runs, these do too.
  claim every rivals: List<List<Int>> {
    every limit: Int {
      if are_within(rivals, timelines, limit) and runs_in_all(rivals) <= runs {
        are_within(result, timelines, limit)
      }
    }
  }

  var cuts = timelines.map(timeline => best_cut(timeline, 1))
  var spare = runs - timelines.size
  loop {
    invariant are_best(cuts, timelines) and wastes_no_run(cuts, timelines)
    invariant spare >= 0 and runs_in_all(cuts) + spare == runs

    found = neediest(cuts, timelines)
    prove every rivals: List<List<Int>> {
      every limit: Int {
        if are_within(rivals, timelines, limit) and not are_within(cuts, timelines, limit) {
          found is some(line)
            and cuts[line].size < rivals[line].size
            and runs_in_all(cuts) < runs_in_all(rivals)
        }
      }
    } by {
      neediest_needs_more(cuts, timelines, found, rivals, limit)
      more_runs_in_all(cuts, rivals, found else 0)
    }

    if spare == 0 { return cuts }
    line = found else return cuts
    cuts[line] = best_cut(timelines[line], runs_in(cuts[line]) + 1)
    spare -= 1
  }
}

fn runs_in(cut: [Int]) -> Int { cut.size - 1 }

// Whether every run of more than one job is within this time.
spec fn splits_within(cut: [Int], timeline: [Int], runs: Int, time: Int) -> Bool {
  every run in 0..runs {
    cut[run + 1] == cut[run] + 1 or timeline[cut[run + 1]] - timeline[cut[run]] <= time
  }
}

spec fn is_neediest(found: Int?, cuts: [List<Int>], timelines: [List<Int>]) -> Bool {
  line = found else return every cut in cuts { has_single_jobs(cut) }

  0 <= line < cuts.size and any run in 0..cuts[line].size - 1 {
    every other, cut in cuts {
      splits_within(
        cut,
        timelines[other],
        cut.size - 1,
        timelines[line][cuts[line][run + 1]] - timelines[line][cuts[line][run]],
      )
    }
  }
}

// The line with the longest run that could be split. One that's a single job is passed over, or its
// line would be cut to shreds for nothing.
fn neediest(cuts: [List<Int>], timelines: [List<Int>]) -> Int? {
  proved require are_best(cuts, timelines)
  claim is_neediest(result, cuts, timelines)

  longest = List.filled_by(cuts.size, line => longest_splittable(cuts[line], timelines[line]))
  line = try longest.find_max_by(time => time)
  if longest[line] < 0 { none } else { line }
}

// Returns -1 if each run is a single job.
fn longest_splittable(cut: [Int], timeline: [Int]) -> Int {
  proved require is_timeline(timeline) and is_cut(cut, timeline.size - 1, cut.size - 1)
  claim splits_within(cut, timeline, cut.size - 1, result)
  claim result < 0
    or any run in 0..cut.size - 1 { result == timeline[cut[run + 1]] - timeline[cut[run]] }

  var longest = -1
  for run in 0..runs_in(cut) {
    if cut[run + 1] - cut[run] > 1 {
      longest = max(longest, timeline[cut[run + 1]] - timeline[cut[run]])
    }
  }

  longest
}

// Whether, for each n, the jobs from `starts[n]` to the end can be done in n runs within the limit.
spec fn are_starts(starts: [Int], timeline: [Int], runs: Int, limit: Int) -> Bool {
  starts.size == runs + 1
    and runs >= 0
    and starts[0] == timeline.size - 1
    and (every start in starts { 0 <= start < timeline.size })
    and (every n in 0..runs { timeline[starts[n]] - timeline[starts[n + 1]] <= limit })
    and every job in starts[runs]..timeline.size - 1 { timeline[job + 1] - timeline[job] <= limit }
}

// Works back from the end, filling each run to the limit. If that doesn't reach the first job, no
// cut can.
fn earliest_starts(timeline: [Int], runs: Int, limit: Int) -> List<Int> {
  proved require is_timeline(timeline) and runs >= 1 and limit >= 0
  claim are_starts(result, timeline, runs, limit)
  claim if limit >= timeline[timeline.size - 1] { result[runs] == 0 }
  claim every rival: List<Int> {
    if is_rival(rival, timeline, runs, limit) { result[runs] == 0 }
  }

  var start = timeline.size - 1
  var starts: List<Int> = [start]
  for done in 0..runs {
    invariant are_starts(starts, timeline, done, limit) and starts[done] == start
    invariant every rival: List<Int> {
      if is_rival(rival, timeline, runs, limit) { start <= rival[max(rival.size - 1 - done, 0)] }
    }

    start = earliest_start(timeline, start, limit)
    starts.push(start)
  }

  starts
}

// The earliest job from which one run can reach `end`.
fn earliest_start(timeline: [Int], end: Int, limit: Int) -> Int {
  proved require is_timeline(timeline) and 0 <= end < timeline.size and limit >= 0
  claim 0 <= result <= end and timeline[end] - timeline[result] <= limit
  claim every job in 0..result { timeline[end] - timeline[job] > limit }

  var start = end
  while start > 0 and timeline[end] - timeline[start - 1] <= limit { start -= 1 }
  start
}

// Filling each run to the limit would leave the last with almost nothing. So each ends as near to
// its fair share as it can, while leaving the others enough to do and not too much.
fn even_cut(timeline: [Int], runs: Int, limit: Int, earliest: [Int]) -> List<Int> {
  proved require is_timeline(timeline) and 1 <= runs < timeline.size and limit >= 0
  proved require are_starts(earliest, timeline, runs, limit) and earliest[runs] == 0
  claim is_cut_within(result, timeline, runs, limit)

  jobs = timeline.size - 1
  var start = 0
  var cut: List<Int> = [start]
  for done in 0..runs {
    invariant min(earliest[runs - done], jobs - (runs - done)) <= start <= jobs - (runs - done)
    invariant is_cut(cut, start, done)
    invariant every run in 0..done { timeline[cut[run + 1]] - timeline[cut[run]] <= limit }

    later_runs = runs - done - 1
    last_end = jobs - later_runs
    first_end = min(max(earliest[later_runs], start + 1), last_end)
    share = fair_share(timeline[start..], later_runs + 1)
    start = nearest_end(timeline[..last_end + 1], start, first_end, share, limit)
    cut.push(start)
  }

  cut
}

// The average time of a run, leaving out the jobs that are so long that they need a run each.
fn fair_share(timeline: [Int], runs: Int) -> F64 {
  var jobs = List.filled_by(timeline.size - 1, job => timeline[job + 1] - timeline[job])
  var time = jobs.sum(), sharers = runs
  while sharers > 1 and jobs.find_max_by(job => job) is some(at) and jobs[at] * sharers > time {
    time -= jobs.swap_remove(at)
    sharers -= 1
  }

  F64(time) / F64(sharers)
}

// Moves a run's end on for as long as that brings its time nearer to `share`.
fn nearest_end(timeline: [Int], start: Int, first_end: Int, share: F64, limit: Int) -> Int {
  proved require 0 <= start < first_end < timeline.size
  proved require timeline[first_end] - timeline[start] <= limit
  claim first_end <= result < timeline.size and timeline[result] - timeline[start] <= limit

  var end = first_end
  while end + 1 < timeline.size {
    (shorter, longer) = (timeline[end] - timeline[start], timeline[end + 1] - timeline[start])
    if longer > limit or F64(longer) - share > share - F64(shorter) { break }
    end += 1
  }

  end
}
