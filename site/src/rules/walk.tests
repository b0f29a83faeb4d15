import ./rosters { brief_roster, households_in }

pub fn walk_in(rows: Str) -> List<Stop> { sort_out(households_in(brief_roster(rows)), Map()).walk }

fn walk_of(addresses: [Str]) -> List<Stop> {
  walk_in(addresses.map(address => ",{address}").join("\n"))
}

fn labels(stops: [Stop]) -> List<Text> { stops.map(stop => stop.address.label()) }

test "districts, blocks and buildings go by their numbers, and not by their spelling" {
  walk = walk_of(["二丁目一番一号", "1-10-1", "１－２－１０", "1-2-九"])
  expect labels(walk) == ["1-2-9", "1-2-10", "1-10-1", "2-1-1"]
}

test "a building is finished, from the lowest floor up, before the next is begun" {
  walk = walk_of([
    "1-1-1 10号棟101", "1-1-1 2号棟1001", "1-1-1 2号棟202", "1-1-1 2号棟3階", "1-1-1 2号棟201",
    "1-1-1 2号棟B1F", "1-1-1",
  ])
  expect walk.map(stop => stop.address.door_label())
    == ["", "B1F", "201", "202", "3F", "1001", "101"]
}

test "wings go by their numbers, in kanji or in digits" {
  walk = walk_of(["1-1-1 三号棟101", "1-1-1 11号棟102", "1-1-1 十一号棟101", "1-1-1 二号棟101"])
  expect labels(walk)
    == ["1-1-1 2号棟 101", "1-1-1 3号棟 101", "1-1-1 11号棟 101", "1-1-1 11号棟 102"]
}

test "a town is finished before the next is begun" {
  expect labels(walk_of(["緑町1-1-1", "桜台1-1-2", "緑町1-1-3"]))
    == ["桜台1-1-2", "緑町1-1-1", "緑町1-1-3"]
}

// Wherever one part of the address goes up, the parts after it go down.
const in_order: [Str] = [
  "桜台2-9-8-1001",
  "桜台2-9-9",
  "桜台2-9-9 2号棟B2F",
  "桜台2-9-9 2号棟B1F",
  "桜台2-9-9 2号棟9号室",
  "桜台2-9-9 2号棟10号室",
  "桜台2-9-9 2号棟1階",
  "桜台2-9-9 2号棟1階5号室",
  "桜台2-9-9 2号棟101",
  "桜台2-9-9 2号棟2階1号室",
  "桜台2-9-9 2号棟901",
  "桜台2-9-9 2号棟1001",
  "桜台2-9-9 3号棟201",
  "桜台2-9-9 10号棟101",
  "桜台2-9-10",
  "桜台2-10-2",
  "桜台10-2-1",
  "緑町1-1-1",
]

test "every two addresses are walked in one order, whichever is written first" {
  for at, later in in_order {
    for earlier in in_order[..at] {
      for walk in [walk_of([earlier, later]), walk_of([later, earlier])] {
        expect walk.map(stop => stop.household.entries[0].address) == [Text(earlier), Text(later)]
      }
    }
  }
}

test "stretches end at a door, a floor, a building or a block" {
  walk = walk_of(["1-1-1", "1-1-1", "1-1-2-101", "1-1-2-102", "1-1-2-201", "1-2-2", "2-2-2"])
  expect stretches(walk, :in_group(:door)).map(stretch => stretch.size) == [2, 1, 1, 1, 1, 1]
  expect stretches(walk, :in_group(:floor)).map(stretch => stretch.size) == [2, 2, 1, 1, 1]
  expect stretches(walk, :in_group(:building)).map(stretch => stretch.size) == [2, 3, 1, 1]
  expect stretches(walk, :in_group(:block)).map(stretch => stretch.size) == [5, 1, 1]
}
