import ./door_groups { Members, group_by_model, households_for, number_of }
import ./plan
import ./rosters { brief_roster, grouped_roster, households_in }

fn sizes(rows: Str, settings: Settings) -> List<Int> {
  cut(walk.walk_in(rows), settings).map(round => round.size)
}

test "a round with someone who needs help has fewer doors" {
  rows = "a,1-1-1,,,杖\nb,1-1-2\nc,1-1-3\nd,1-1-4"
  expect sizes(rows, Settings { teams: 2 }) == [1, 3]
  expect sizes(rows, Settings { teams: 2, help_minutes: 0 }) == [2, 2]
}

test "a building can be kept whole, and a shared door always is" {
  rows = "a,1-1-1-101\nb,1-1-1-102\nc,1-1-1-201\nd,1-1-2"
  expect sizes(rows, Settings { teams: 2 }) == [2, 2]
  expect sizes(rows, Settings { teams: 2, kept_whole: :building }) == [3, 1]
  expect sizes("a,1-1-1\nb,1-1-1", Settings { teams: 2 }) == [2]
}

test "spare teams get no round" {
  expect sizes("a,1-1-1\nb,1-1-2", Settings { teams: 5 }) == [1, 1]
  expect sizes("a,somewhere", Settings {}).is_empty()
}

// Tries every way to share the visits among the teams, and returns the best longest time.
fn best_by_trying(visits: [Int], teams: Int) -> Int {
  var best = visits.sum()
  if teams == 1 { return best }
  for size in 1..max(visits.size, 1) {
    best = min(best, max(visits[..size].sum(), best_by_trying(visits[size..], teams - 1)))
  }

  best
}

type FewTeams = Int where 1 <= it <= 4

test "the longest round is as short as trying every cut makes it" (
  needs: List<Bool>,
  teams: FewTeams,
  visit_minutes: VisitMinutes,
  help_minutes: HelpMinutes,
) {
  houses = needs.first_items(min(needs.size, 10))
  rows = List.filled_by(houses.size, at => "a,1-1-{at + 1},,,{if houses[at] { "杖" } else { "" }}")
  settings = Settings { teams, visit_minutes, help_minutes }
  rounds = cut(walk.walk_in(rows.join("\n")), settings)
  visits = houses.map(needs_help => visit_minutes + (if needs_help { help_minutes } else { 0 }))
  expect rounds.size == min(teams, houses.size)
  expect (rounds.map(round => minutes_for(round, settings)).max() else 0)
    == best_by_trying(visits, teams)
}

// There are few of each, so that households often share a door, a floor, a building or a block.
type OneOrTwo = Int where 1 <= it <= 2

table Block     | written: Str {
  first         | "桜台1-1"
  next_block    | "桜台1-2"
  next_district | "桜台2-2"
  next_town     | "緑町2-2"
}

// These are in walking order. Homes on one floor or in one building have the same number there.
table Home    | written: Str | floor: Int | building: Int {
  house       | "1"          | 1          | 1
  a_101       | "1 A棟101"   | 2          | 2
  a_102       | "1 A棟102"   | 2          | 2
  a_201       | "1 A棟201"   | 3          | 2
  b_201       | "1 B棟201"   | 4          | 3
  next_number | "2 B棟201"   | 5          | 4
}

data Resident { block: Block, home: Home, name: OneOrTwo, needs_help: Bool }
type FewResidents = List<Resident> where it.size <= 12

fn Resident.piece(self, grain: Grain) -> (Int, Int) {
  within_block = match grain {
    :door => Int(@home)
    :floor => @home.floor
    :building => @home.building
    :block => 0
  }

  (Int(@block), within_block)
}

test "with apartments and repeated rows, no cut beats the longest round, whatever is kept whole" (
  residents: FewResidents,
  teams: FewTeams,
  drawn: Settings,
) {
  settings = Settings { ..drawn, teams }
  rows = residents.map(
    one => "住民{one.name},{one.block.written}-{one.home.written},,,{if one.needs_help { "杖" } else { "" }}"
  )
  made = plan.make(households_in(brief_roster(rows.join("\n"))), settings).rounds

  pieces = residents
    .sorted_by(one => one.piece(settings.kept_whole))
    .group_by(one => one.piece(settings.kept_whole))
  times = pieces.values().map(piece => {
    visits = piece.group_by(one => (Int(one.home), one.name)).values()
    visits.size * settings.visit_minutes
      + visits.count(visit => visit.any(one => one.needs_help)) * settings.help_minutes
  })

  visited = made.flat_map(
    round => Set.of(
      round.map(stop => residents[stop.household.line() - 2].piece(settings.kept_whole))
    ).keys()
  )
  expect visited == pieces.keys()
  expect made.size == min(teams, pieces.size)
  expect (made.map(round => minutes_for(round, settings)).max() else 0)
    == best_by_trying(times, teams)
}

// Each round's doors, with their groups.
fn doors_for(rows: Str, settings: Settings) -> List<Text> {
  plan.make(households_in(grouped_roster(rows)), settings).rounds.map(round => {
    round.map(stop => "{stop.group.map(number_of) else -1}:{stop.address.label()}").join(", ")
  })
}

test "a building or a block is kept whole only within one group" {
  rows = "1,山田,1-1-5 梅荘101,\n2,佐藤,1-1-5 梅荘102,\n1,鈴木,1-1-5 梅荘201,\n2,林,1-1-6,"
  expect doors_for(rows, Settings { kept_whole: :building })
    == ["1:1-1-5 梅荘 101, 1:1-1-5 梅荘 201", "2:1-1-5 梅荘 102", "2:1-1-6"]
  expect doors_for(rows, Settings { kept_whole: :block })
    == ["1:1-1-5 梅荘 101, 1:1-1-5 梅荘 201", "2:1-1-5 梅荘 102, 2:1-1-6"]
}

test "every number is a group, and with No group they're one more than there can be teams" {
  rows = List.filled_by(100, at => "{100 - at},,1-{at + 1}-1,").join("\n")
  doors = doors_for(rows, Settings { teams: most_teams })
  expect doors.size == 99
  expect doors.join(", ") == List.filled_by(100, at => "{(at + 1) % 100}:1-{100 - at}-1").join(", ")
}

// The best longest time, if every group has at least one team of its own.
fn best_by_sharing(groups: [List<Int>], teams: Int) -> Int {
  first = groups.first() else return 0
  spare = teams - groups.size
  tried = List.filled_by(spare + 1, extra => {
    max(best_by_trying(first, 1 + extra), best_by_sharing(groups[1..], teams - 1 - extra))
  })

  tried.min() else panic("there are teams enough")
}

type SomeTeams = Int where 1 <= it <= 7

test "with groups, no way of splitting or joining them has a shorter longest round" (
  members: Members,
  teams: SomeTeams,
  drawn: Settings,
) {
  settings = Settings { ..drawn, teams, follows_groups: true }
  made = plan.make(households_for(members), settings).rounds

  // A piece is a group, with "No group" last, and what's kept whole within it.
  piece_of = members.map(one => {
    number = group_by_model(one.home, members)
    within = match settings.kept_whole {
      :door => Int(one.home)
      :floor => one.home.floor
      :building => one.home.building
      :block => one.home.block
    }

    (if number == 0 { 100 } else { number }, within)
  })

  walked = List.filled_by(members.size, at => at).filter(at => members[at].home is not :unclear)
  pieces = walked.sorted_by(at => piece_of[at]).group_by(at => piece_of[at])
  var times = Map<Int, List<Int>>()
  for (group, _), rows in pieces {
    visits = rows.map(at => members[at]).group_by(one => (one.home, one.name)).values()
    helped = visits.count(visit => visit.any(one => one.needs_help))
    times.get_or_insert(group, [])
      .push(visits.size * settings.visit_minutes + helped * settings.help_minutes)
  }

  visited = made.map(round => Set.of(round.map(stop => piece_of[stop.household.line() - 2])).keys())
  expect visited.flatten() == pieces.keys()
  expect made.size == min(teams, pieces.size)

  named = visited.map(round => Set.of(round.map(piece => piece.0)).keys())
  if teams <= times.size { expect named.flatten() == times.keys() }
  if teams >= times.size { expect named.all(groups => groups.size == 1) }
  expect (made.map(round => minutes_for(round, settings)).max() else 0)
    == if teams <= times.size {
      best_by_trying(times.values().map(group => group.sum()), teams)
    } else {
      best_by_sharing(times.values(), teams)
    }
}

expect [0, 25, 26, 27, 52].map(round => letter(round)) == ["A", "Z", "AA", "AB", "BA"]
