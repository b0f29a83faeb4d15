// Cuts a line of jobs into runs, so that the longest run is as short as it can be.
//
// The jobs are given as a timeline, in which item i is the time that it takes to do all the jobs
// before job i. A cut lists where each run starts, and then where the last one ends.

pub spec fn is_timeline(timeline: [Int]) -> Bool {
  timeline.size > 0 and timeline[0] == 0 and every later in 0..timeline.size {
    every earlier in 0..later { timeline[earlier] <= timeline[later] }
  }
}

// Whether `cut` shares all the jobs among `runs` runs, none of them empty.
pub spec fn is_cut(cut: [Int], jobs: Int, runs: Int) -> Bool {
  cut.size == runs + 1
    and runs >= 0
    and cut[0] == 0
    and cut[runs] == jobs
    and (every at in 0..=runs { 0 <= cut[at] <= jobs })
    and every run in 0..runs { cut[run] < cut[run + 1] }
}

// Whether `cut` is a cut in which no run takes longer than `limit`.
pub spec fn is_cut_within(cut: [Int], timeline: [Int], runs: Int, limit: Int) -> Bool {
  is_cut(cut, timeline.size - 1, runs)
    and every run in 0..runs { timeline[cut[run + 1]] - timeline[cut[run]] <= limit }
}

// The same, for a cut that may have fewer runs.
pub spec fn is_rival(cut: [Int], timeline: [Int], most_runs: Int, limit: Int) -> Bool {
  cut.size - 1 <= most_runs and is_cut_within(cut, timeline, cut.size - 1, limit)
}

pub fn best_cut(timeline: [Int], runs: Int) -> List<Int> {
  proved require is_timeline(timeline)
  require 1 <= runs < timeline.size
  claim is_cut(result, timeline.size - 1, runs)

  // Whatever limit any other cut keeps to, this one does too.
  claim every rival: List<Int> {
    every limit: Int {
      if is_rival(rival, timeline, runs, limit) { is_cut_within(result, timeline, runs, limit) }
    }
  }

  var too_short = -1, enough = timeline[timeline.size - 1]
  var starts = earliest_starts(timeline, runs, enough)
  while enough - too_short > 1 {
    invariant -1 <= too_short < enough

    // The search closes in on the least limit: some cut keeps to `enough`, and none to `too_short`.
    invariant are_starts(starts, timeline, runs, enough) and starts[runs] == 0
    invariant every rival: List<Int> { not is_rival(rival, timeline, runs, too_short) }

    middle = too_short + (enough - too_short) / 2
    tried = earliest_starts(timeline, runs, middle)
    if tried[runs] == 0 { (enough, starts) = (middle, tried) } else { too_short = middle }
  }

  even_cut(timeline, runs, enough, starts)
}

// Cuts several lines of jobs, with at least one run for each, and no more than `runs` in all.
pub fn best_cuts(timelines: [List<Int>], runs: Int) -> List<List<Int>> {
  require timelines.size <= runs

  var cuts = timelines.map(timeline => best_cut(timeline, 1))
  for _ in timelines.size..runs {
    line = neediest(cuts, timelines) else break
    cuts[line] = best_cut(timelines[line], runs_in(cuts[line]) + 1)
  }

  cuts
}

fn runs_in(cut: [Int]) -> Int { cut.size - 1 }

// The line with the longest run that could be split. One that's a single job is passed over, or its
// line would be cut to shreds for nothing.
fn neediest(cuts: [List<Int>], timelines: [List<Int>]) -> Int? {
  var found: Int? = none
  var longest = 0
  for line, cut in cuts {
    for run in 0..runs_in(cut) {
      time = timelines[line][cut[run + 1]] - timelines[line][cut[run]]
      if cut[run + 1] - cut[run] > 1 and (found is none or time > longest) {
        (found, longest) = (line, time)
      }
    }
  }

  found
}

// Whether, for each n, the jobs from `starts[n]` to the end can be done in n runs within the limit.
spec fn are_starts(starts: [Int], timeline: [Int], runs: Int, limit: Int) -> Bool {
  starts.size == runs + 1
    and runs >= 0
    and starts[0] == timeline.size - 1
    and (every start in starts { 0 <= start < timeline.size })
    and (every n in 0..runs { timeline[starts[n]] - timeline[starts[n + 1]] <= limit })
    and every job in starts[runs]..timeline.size - 1 { timeline[job + 1] - timeline[job] <= limit }
}

// Works back from the end, filling each run to the limit. If that doesn't reach the first job, no
// cut can.
fn earliest_starts(timeline: [Int], runs: Int, limit: Int) -> List<Int> {
  proved require is_timeline(timeline) and runs >= 1 and limit >= 0
  claim are_starts(result, timeline, runs, limit)
  claim if limit >= timeline[timeline.size - 1] { result[runs] == 0 }
  claim every rival: List<Int> {
    if is_rival(rival, timeline, runs, limit) { result[runs] == 0 }
  }

  var start = timeline.size - 1
  var starts: List<Int> = [start]
  for done in 0..runs {
    invariant are_starts(starts, timeline, done, limit) and starts[done] == start
    invariant every rival: List<Int> {
      if is_rival(rival, timeline, runs, limit) { start <= rival[max(rival.size - 1 - done, 0)] }
    }

    start = earliest_start(timeline, start, limit)
    starts.push(start)
  }

  starts
}

// The earliest job from which one run can reach `end`.
fn earliest_start(timeline: [Int], end: Int, limit: Int) -> Int {
  proved require is_timeline(timeline) and 0 <= end < timeline.size and limit >= 0
  claim 0 <= result <= end and timeline[end] - timeline[result] <= limit
  claim every job in 0..result { timeline[end] - timeline[job] > limit }

  var start = end
  while start > 0 and timeline[end] - timeline[start - 1] <= limit { start -= 1 }
  start
}

// Filling each run to the limit would leave the last with almost nothing. So each ends as near to
// its fair share as it can, while leaving the others enough to do and not too much.
fn even_cut(timeline: [Int], runs: Int, limit: Int, earliest: [Int]) -> List<Int> {
  proved require is_timeline(timeline) and 1 <= runs < timeline.size and limit >= 0
  proved require are_starts(earliest, timeline, runs, limit) and earliest[runs] == 0
  claim is_cut_within(result, timeline, runs, limit)

  jobs = timeline.size - 1
  var start = 0
  var cut: List<Int> = [start]
  for done in 0..runs {
    invariant min(earliest[runs - done], jobs - (runs - done)) <= start <= jobs - (runs - done)
    invariant is_cut(cut, start, done)
    invariant every run in 0..done { timeline[cut[run + 1]] - timeline[cut[run]] <= limit }

    later_runs = runs - done - 1
    last_end = jobs - later_runs
    first_end = min(max(earliest[later_runs], start + 1), last_end)
    share = fair_share(timeline[start..], later_runs + 1)
    start = nearest_end(timeline[..last_end + 1], start, first_end, share, limit)
    cut.push(start)
  }

  cut
}

// The average time of a run, leaving out the jobs that are so long that they need a run each.
fn fair_share(timeline: [Int], runs: Int) -> F64 {
  var jobs = List.filled_by(timeline.size - 1, job => timeline[job + 1] - timeline[job])
  var time = jobs.sum(), sharers = runs
  while sharers > 1 and jobs.find_max_by(job => job) is some(at) and jobs[at] * sharers > time {
    time -= jobs.swap_remove(at)
    sharers -= 1
  }

  F64(time) / F64(sharers)
}

// Moves a run's end on for as long as that brings its time nearer to `share`.
fn nearest_end(timeline: [Int], start: Int, first_end: Int, share: F64, limit: Int) -> Int {
  proved require 0 <= start < first_end < timeline.size
  proved require timeline[first_end] - timeline[start] <= limit
  claim first_end <= result < timeline.size and timeline[result] - timeline[start] <= limit

  var end = first_end
  while end + 1 < timeline.size {
    (shorter, longer) = (timeline[end] - timeline[start], timeline[end + 1] - timeline[start])
    if longer > limit or F64(longer) - share > share - F64(shorter) { break }
    end += 1
  }

  end
}
