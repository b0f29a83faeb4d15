import ./door_groups { Members, households_for }
import ./privacy { Column, Resident, papers_in_world }
import ./rosters { details_of, doors_on, full_roster, papers_in, sample_with }

test "each detail goes to its own place on the line" {
  shared = papers_in(full_roster("林,1-1-1,2,111,杖,○")).sheets[0][0].shared
  expect shared == Shared { names: ["林"], people: ["2"], phones: ["111"], help: ["杖"] }
}

// Each household's round or line, its address and its details.
const sample_papers: Str = embed "../sample_papers.txt"

test "the sample's papers don't change" {
  papers = sample_with("")
  var lines = List<Text>()
  for round, sheet in papers.sheets {
    for line in sheet {
      lines.push("{rounds.letter(round)} {line.address.label()}|{details_of(line.shared)}")
    }
  }

  for line in papers.unclear {
    lines.push("{line.roster_line} {line.known()}|{details_of(line.shared)}")
  }

  expect lines.join("\n") == sample_papers.trim()
}

test "the papers have one line for each name at each house, and for each unclear row" (
  residents: List<Resident>,
  settings: Settings,
) {
  papers = papers_in_world(0, residents, Column.all, settings)
  distinct = Set.of(residents.map(resident => (resident.house, resident.name))).keys()
  houses = papers.sheets.flatten().map(line => line.address.lot.number)
  expect houses == distinct.map(pair => Int(pair.0)).filter(house => house > 0).sorted()
  expect papers.unclear.size == residents.count(resident => resident.house == 0)
}

test "the numbers that are missing from an unclear address are marked" {
  unclear = papers_in(full_roster("林,2丁目5番\n森,どこか")).unclear
  expect unclear.map(line => line.known()) == ["2-5-?", "?-?-?"]
}

test "an unclear household shows its own group, but only if a clear address has one too" {
  unclear = "班,氏名,住所\n,林,2丁目\n3,林,2丁目\n4,林,2丁目\n,森,3丁目"
  expect papers_in("{unclear}\n1,岡,1-1-1").unclear.map(line => line.group) == [none, 3, 4, none]
  expect papers_in("{unclear}\n,岡,1-1-1").unclear.map(line => line.group)
    == [none, none, none, none]
}

test "with the switch off, the papers are those of a roster that gives no groups" (
  members: Members,
  settings: Settings,
) {
  blanked = members.map(one => door_groups.Member { ..one, group: :blank })
  expect of(plan.make(households_for(members), Settings { ..settings, follows_groups: false }))
    == of(plan.make(households_for(blanked), Settings { ..settings, follows_groups: true }))
}

test "a title, a total and a room such as 2A are on the unclear list" {
  text = "桜台自治会 名簿\n氏名,住所,同意\n林,1-1-1 梅荘2A,○\n森,1-1-1 梅荘2階,○\n合計,2世帯,"
  papers = papers_in(text)
  expect papers.unclear.map(line => line.roster_line) == [1, 3, 5]
  expect doors_on(papers).map(door => door.0) == ["1-1-1 梅荘 2F"]
}
