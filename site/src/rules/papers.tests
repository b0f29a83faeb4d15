import ./door_groups { Members, households_for }
import ./privacy { Column, Resident, papers_in_world }
import ./rosters {
  Answer, details_of, doors_on, full_roster, households_in, nothing, papers_in, sample_with,
  unclear_on,
}

test "each detail goes to its own place on the line" {
  shared = papers_in(full_roster("林,1-1-1,2,111,杖,○")).sheets[0][0].shared
  expect shared == Shared { names: ["林"], people: ["2"], phones: ["111"], help: ["杖"] }
}

// Each household's round or line, its address and its details.
const sample_papers: Str = embed "../sample_papers.txt"

test "the sample's papers don't change" {
  papers = sample_with("")
  var lines = List<Text>()
  for round, sheet in papers.sheets {
    for line in sheet {
      lines.push("{rounds.letter(round)} {line.address.label()}|{details_of(line.shared)}")
    }
  }

  for line in papers.unclear {
    lines.push("{line.roster_line} {line.known()}|{details_of(line.shared)}")
  }

  expect lines.join("\n") == sample_papers.trim()
}

test "a landlord's town, or a mistyped one, leaves the sample's sheets as they were" {
  for address in ["大阪市北区梅田1-1-3", "桜ヶ岡1-2-12", "大阪府豊中市桜ヶ丘1-1-3"] {
    papers = sample_with("大野 正,{address},1,,,○,家主")
    expect papers.unclear.map(line => line.roster_line) == [30, 39, 46, 57]
    expect papers.sheets == sample_with("").sheets
  }
}

test "where no other row names a town, one row's town isn't given to the rest" {
  locals = "林,1-2-3,,,,○\n森,1-2-4,,,,○\n岡,2-1-1,,,,○"
  landlord = papers_in(full_roster("{locals}\n大野,大阪市北区梅田3-1-1,,,,○"))
  expect doors_on(landlord).map(door => door.0) == ["1-2-3", "1-2-4", "2-1-1"]
  expect landlord.unclear.map(line => line.known()) == ["大阪市北区梅田3-1-1"]

  patient = papers_in(full_roster("{locals}\n大野,入院中1-2-5,,,,×"))
  expect patient.sheets == landlord.sheets
  expect unclear_on(patient) == [(5, "1-2-5", nothing)]
}

test "the papers have one line for each name at each house, and for each unclear row" (
  residents: List<Resident>,
  settings: Settings,
) {
  papers = papers_in_world(0, residents, Column.all, settings)
  distinct = Set.of(residents.map(resident => (resident.house, resident.name))).keys()
  houses = papers.sheets.flatten().map(line => line.address.lot.number)
  expect houses == distinct.map(pair => Int(pair.0)).filter(house => house > 0).sorted()
  expect papers.unclear.size == residents.count(resident => resident.house == 0)
}

test "the numbers that are missing from an unclear address are marked" {
  unclear = papers_in(full_roster("林,2丁目5番\n森,どこか")).unclear
  expect unclear.map(line => line.known()) == ["2-5-?", "?-?-?"]
}

test "an unclear household shows its own group, but only if a clear address has one too" {
  unclear = "班,氏名,住所\n,林,2丁目\n3,林,2丁目\n4,林,2丁目\n,森,3丁目"
  expect papers_in("{unclear}\n1,岡,1-1-1").unclear.map(line => line.group) == [none, 3, 4, none]
  expect papers_in("{unclear}\n,岡,1-1-1").unclear.map(line => line.group)
    == [none, none, none, none]
}

test "with the switch off, the papers are those of a roster that gives no groups" (
  members: Members,
  settings: Settings,
) {
  blanked = members.map(one => door_groups.Member { ..one, group: :blank })
  expect of(plan.make(households_for(members), Settings { ..settings, follows_groups: false }))
    == of(plan.make(households_for(blanked), Settings { ..settings, follows_groups: true }))
}

fn leader_under(headings: Str, rows: Str) -> Leader? {
  papers_in("{headings}\n{rows}", settings: Settings { teams: 1 }).sheets[0][0].leader
}

fn first_leader(rows: Str) -> Leader? { leader_under("班,氏名,住所,電話,同意,備考", rows) }

test first_leader {
  "1,林,1-1-1,111,○,班長"                        => Leader { name: "林", phone: "111" }
  "1,,1-1-1,111,○,班長"                          => Leader { name: none, phone: "111" }
  "1,林,1-1-1,111,氏名のみ,班長"                 => Leader { name: "林", phone: none }
  "1,林,1-1-1,111,電話のみ,班長"                 => Leader { name: none, phone: "111" }
  "1,林,1-1-1,111,,班長"                         => Leader { name: none, phone: none }
  // The next marked row doesn't step in.
  "1,林,1-1-1,111,×,班長\n1,森,1-1-2,222,○,班長" => Leader { name: none, phone: none }
  // A no counts from the same household, from a namesake and from the same door.
  "1,林,1-1-1,111,○,班長\n1,林,1-1-1,,×,"        => Leader { name: none, phone: none }
  "1,林,1-1-1,111,○,班長\n1,林,2丁目,,氏名のみ," => Leader { name: "林", phone: none }
  "1,林 実,1-1-1,111,○,班長\n1,林,1-1-1,,×,"     => Leader { name: none, phone: none }
  // A yes doesn't pass to the marked row's own phone.
  "1,林,1-1-1,111,,班長\n1,林,1-1-1,222,○,"      => Leader { name: "林", phone: "222" }
  "1,林,1-1-1,111,○,\n1,林,1-1-1,222,○,班長"     => Leader { name: "林", phone: "111" }
  "1,森,1-1-1,111,○,\n1,林,1-1-2,同上,○,班長"    => Leader { name: "林", phone: none }
}

fn phone_to_call(cells: Str) -> Text? {
  try leader_under("班,住所,同意,備考,電話,携帯", "1,1-1-1,○,班長,{cells}")
    .map(leader => leader.phone)
}

test phone_to_call {
  "03-1,090-2"        => "03-1"
  ",090-2"            => "090-2"
  "なし,090-2"        => "090-2"
  "-,なし"            => none
  "03-1 / 03-2,090-2" => "03-1"
  "03-1、03-2,090-2"  => "03-1、03-2"
  "〇三-一,090-2"     => "〇三-一"
}

table Remark | written: Str    | is_mark: Bool {
  blank      | ""              | false
  deputy     | "副班長"        | false
  mark       | "班長"          | true
  other_mark | "組長"          | true
  wide_mark  | " Ｌｅａｄｅｒ" | true
}

data Listed { member: door_groups.Member, answer: Answer, remark: Remark }
type FewListed = List<Listed> where it.size <= 10

// Each row has a phone of its own.
fn listing(rows: [Listed]) -> Text {
  var text = "班,氏名,住所,電話,要支援,同意,備考"
  for at, row in rows {
    one = row.member
    help = if one.needs_help { "杖" } else { "" }
    text.add("\n{one.group.written},住民{one.name},{one.home.written},0{at},{help}")
    text.add(",{row.answer.cell},{row.remark.written}")
  }

  text
}

// The ticket's rule, with README.md's for consent.
fn leader_by_model(number: Int, rows: [Listed]) -> Leader {
  marked = rows.find_where(row => row.remark.is_mark and row.member.group.number == number)
    else return Leader {}
  (name, home) = (rows[marked].member.name, rows[marked].member.home)
  own_rows = List.filled_by(rows.size, at => at).filter(at => {
    at == marked
      or (home is not :unclear and (rows[at].member.name, rows[at].member.home) == (name, home))
  })

  with_a_say = rows.filter(row => {
    other = row.member.home
    row.member.name == name
      and (home is :unclear or other is :unclear or other.building == home.building)
  })

  [name_at, phone_at] = [Answer.name_only, :phone_only].map(only => {
    if with_a_say.any(row => row.answer is not :yes | :blank and row.answer != only) { return none }
    own_rows.first_where(at => rows[at].answer is :yes or rows[at].answer == only)
  }) else panic("there are two details")

  Leader { name: name_at.map(_ => "住民{name}"), phone: phone_at.map(at => "0{at}") }
}

test "every line has the leader that a plain model gives its group" (
  rows: FewListed,
  settings: Settings,
) {
  for line in papers_in(listing(rows), settings: settings).sheets.flatten() {
    expect line.leader
      == if line.group is some(:numbered(number)) { leader_by_model(number, rows) } else { none }
  }
}

// Each round's minutes, each household's lines, and the papers without their leaders.
fn all_but_leaders(text: Str, settings: Settings) -> (List<Int>, List<List<Int>>, Papers) {
  all = households_in(text)
  made = plan.make(all, settings)
  var papers = of(made)
  for edit sheet in papers.sheets {
    for edit line in sheet { line.leader = none }
  }

  minutes = made.rounds.map(round => Int(rounds.minutes_for(round, settings)))
  (minutes, all.map(household => household.lines()), papers)
}

test "marking leaders changes no household, address, round or time" (
  rows: FewListed,
  settings: Settings,
) {
  unmarked = listing(rows.map(row => Listed { ..row, remark: :blank }))
  expect all_but_leaders(listing(rows), settings) == all_but_leaders(unmarked, settings)

  ignoring = Settings { ..settings, follows_groups: false }
  expect papers_in(listing(rows), settings: ignoring) == papers_in(unmarked, settings: ignoring)
}

test "a contact's address is no part of the household's, and isn't guessed to be it" {
  after = papers_in("氏名,住所,同意,住所（緊急連絡先）\n林,1-1-2,×,横浜市港北区日吉2-3-4")
  expect doors_on(after) == [("1-1-2", nothing)]

  before = papers_in("氏名,住所（緊急連絡先）,自宅,同意\n林,2-3-4,1-1-2,○")
  expect doors_on(before) == [("1-1-2", Shared { ..nothing, names: ["林"] })]
}

test "a household's own details are printed, under headings with remarks that are known" {
  headings = "氏名（漢字）,住所（自宅）,電話（自宅）,電話（携帯）,要支援（内容）,同意"
  papers = papers_in("{headings}\n山田,1-1-1,03-0000-0001,090-0000-0001,杖,○")
  expect doors_on(papers).map(door => (door.0, details_of(door.1)))
    == [("1-1-1", "山田|03-0000-0001 / 090-0000-0001|杖")]
}

test "a second list's no counts if one of its headings begins with a numeral" {
  first = "氏名,住所,電話,同意,備考\n山田,1-1-1,090-0000-0001,○,"
  second = "氏名,自宅,電話,一人暮らし,同意\n林,1-1-2,090-0000-0002,○,×"
  papers = papers_in("{first}\n{second}")
  expect doors_on(papers).map(door => (door.0, details_of(door.1)))
    == [("1-1-1", "山田|090-0000-0001"), ("1-1-2", "")]
  expect papers.unclear.is_empty()

  agreed = "氏名,住所,電話,同意\n林 花子,1-1-2,090-0000-0002,○"
  refused = papers_in("{agreed}\n氏名,同意,2027年の確認日,備考\n林 花子,×,1月5日,")
  expect doors_on(refused) == [("1-1-2", nothing)]
  expect unclear_on(refused) == [(4, "?-?-?", nothing)]
}

test "a wing that's written both ways is printed with its 号棟, whichever comes first" {
  rows = ["山田,1-2-4-2-101,○", "林,1-2-4 2号棟102,○"]
  for ordered in [rows.list(), rows.reversed()] {
    papers = papers_in("氏名,住所,同意\n{ordered.join("\n")}")
    expect papers.sheets[0].map(line => line.address.label())
      == ["1-2-4 2号棟 101", "1-2-4 2号棟 102"]
  }
}

test "a title, a total and a room such as 2A are on the unclear list" {
  text = "桜台自治会 名簿\n氏名,住所,同意\n林,1-1-1 梅荘2A,○\n森,1-1-1 梅荘2階,○\n合計,2世帯,"
  papers = papers_in(text)
  expect papers.unclear.map(line => line.roster_line) == [1, 3, 5]
  expect doors_on(papers).map(door => door.0) == ["1-1-1 梅荘 2F"]
}
