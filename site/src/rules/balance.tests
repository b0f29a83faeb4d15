fn run_times(jobs: [Int], runs: Int) -> List<Int> {
  cut = best_cut(List.filled_by(jobs.size + 1, at => jobs[..at].sum()), runs)
  List.filled_by(runs, run => jobs[cut[run]..cut[run + 1]].sum())
}

test run_times {
  [3], 1                         => [3]
  [3, 3, 3], 3                   => [3, 3, 3]
  [10, 3, 3, 3], 2               => [10, 9]
  [1, 2, 3, 4, 5, 6, 7, 8, 9], 3 => [15, 13, 17]
  // The long job sets the limit, and the rest are still shared evenly.
  [30, 3, 3, 3, 3, 3, 3], 4      => [30, 6, 6, 6]
  [3, 3, 3, 3, 3, 3, 30], 4      => [6, 6, 6, 30]
}

type Few = Int where 1 <= it <= 40

test "equal jobs are shared so that no run has two more than another" (runs: Few, extra: Few) {
  times = run_times(List.filled(runs + extra, 1), runs)
  expect (times.max() else 0) - (times.min() else 0) <= 1
}
