fn sizes(rows: Str, settings: Settings) -> List<Int> {
  cut(walk.walk_in(rows), settings).map(round => round.size)
}

test "a round with someone who needs help has fewer doors" {
  rows = "a,1-1-1,,,杖\nb,1-1-2\nc,1-1-3\nd,1-1-4"
  expect sizes(rows, Settings { teams: 2 }) == [1, 3]
  expect sizes(rows, Settings { teams: 2, help_minutes: 0 }) == [2, 2]
}

test "a building can be kept whole, and a shared door always is" {
  rows = "a,1-1-1-101\nb,1-1-1-102\nc,1-1-1-201\nd,1-1-2"
  expect sizes(rows, Settings { teams: 2 }) == [2, 2]
  expect sizes(rows, Settings { teams: 2, kept_whole: :building }) == [3, 1]
  expect sizes("a,1-1-1\nb,1-1-1", Settings { teams: 2 }) == [2]
}

test "spare teams get no round" {
  expect sizes("a,1-1-1\nb,1-1-2", Settings { teams: 5 }) == [1, 1]
  expect sizes("a,somewhere", Settings {}).is_empty()
}

// Tries every way to share the visits among the teams, and returns the best longest time.
fn best_by_trying(visits: [Int], teams: Int) -> Int {
  var best = visits.sum()
  if teams == 1 { return best }
  for size in 1..max(visits.size, 1) {
    best = min(best, max(visits[..size].sum(), best_by_trying(visits[size..], teams - 1)))
  }

  best
}

type FewTeams = Int where 1 <= it <= 4

test "the longest round is as short as trying every cut makes it" (
  needs: List<Bool>,
  teams: FewTeams,
  visit_minutes: VisitMinutes,
  help_minutes: HelpMinutes,
) {
  houses = needs.first_items(min(needs.size, 10))
  rows = List.filled_by(houses.size, at => "a,1-1-{at + 1},,,{if houses[at] { "杖" } else { "" }}")
  settings = Settings { teams, visit_minutes, help_minutes }
  rounds = cut(walk.walk_in(rows.join("\n")), settings)
  visits = houses.map(needs_help => visit_minutes + (if needs_help { help_minutes } else { 0 }))
  expect rounds.size == min(teams, houses.size)
  expect (rounds.map(round => minutes_for(round, settings)).max() else 0)
    == best_by_trying(visits, teams)
}

expect [0, 25, 26, 27, 52].map(round => letter(round)) == ["A", "Z", "AA", "AB", "BA"]
