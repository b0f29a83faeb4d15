fn timeline_for(jobs: [Int]) -> List<Int> { List.filled_by(jobs.size + 1, at => jobs[..at].sum()) }

fn times_in(cut: [Int], jobs: [Int]) -> List<Int> {
  List.filled_by(cut.size - 1, run => jobs[cut[run]..cut[run + 1]].sum())
}

fn run_times(jobs: [Int], runs: Int) -> List<Int> {
  times_in(best_cut(timeline_for(jobs), runs), jobs)
}

test run_times {
  [3], 1                         => [3]
  [3, 3, 3], 3                   => [3, 3, 3]
  [10, 3, 3, 3], 2               => [10, 9]
  [1, 2, 3, 4, 5, 6, 7, 8, 9], 3 => [15, 13, 17]
  // The long job sets the limit, and the rest are still shared evenly.
  [30, 3, 3, 3, 3, 3, 3], 4      => [30, 6, 6, 6]
  [3, 3, 3, 3, 3, 3, 30], 4      => [6, 6, 6, 30]
}

type Few = Int where 1 <= it <= 40

test "equal jobs are shared so that no run has two more than another" (runs: Few, extra: Few) {
  times = run_times(List.filled(runs + extra, 1), runs)
  expect (times.max() else 0) - (times.min() else 0) <= 1
}

fn times_by_line(lines: [List<Int>], runs: Int) -> List<List<Int>> {
  cuts = best_cuts(lines.map(jobs => timeline_for(jobs)), runs)
  List.filled_by(lines.size, at => times_in(cuts[at], lines[at]))
}

test times_by_line {
  [[3, 3], [3, 10, 3, 3], [3, 3, 3]], 3  => [[6], [19], [9]]
  [[3, 3], [3, 10, 3, 3], [3, 3, 3]], 4  => [[6], [13, 6], [9]]
  [[3, 3], [3, 10, 3, 3], [3, 3, 3]], 5  => [[6], [3, 10, 6], [9]]
  [[3, 3], [5]], 9                       => [[3, 3], [5]]
  // The long job sets the limit, so the other spare runs go where they help.
  [[50, 3, 3, 3], [6, 6, 6, 6, 6, 6]], 5 => [[50, 9], [12, 12, 12]]
}
