import ./corrections
import ./door_groups { Members, households_for }
import ./rosters {
  Answer, details_of, doors_on, full_roster, households_in, nothing, papers_in, sample_with,
  unclear_on,
}

test "each detail goes to its own place on the line" {
  shared = papers_in(full_roster("林,1-1-1,2,111,杖,○")).sheets[0][0].shared
  expect shared == Shared { names: ["林"], people: ["2"], phones: ["111"], help: ["杖"] }
}

test "a ditto doesn't print what the row above keeps private" {
  quoted = papers_in(full_roster("林,1-2-3 入院中,,,,×\n森,同上,,,,○"))
  expect quoted.unclear.map(line => line.known()) == ["1-2-3", "1-2-3"]

  named = papers_in(full_roster("山田 花子,1-2-3 山田花子 201,,,,×\n森,同上,,,,○"))
  expect doors_on(named) == []
}

// Each household's round or line, its address and its details.
const sample_papers: Str = embed "../sample_papers.txt"

test "the sample's papers don't change" {
  papers = sample_with("")
  var lines = List<Text>()
  for round, sheet in papers.sheets {
    for line in sheet {
      lines.push("{rounds.letter(round)} {line.address.label()}|{details_of(line.shared)}")
    }
  }

  for line in papers.unclear {
    lines.push("{line.roster_line} {line.known()}|{details_of(line.shared)}")
  }

  expect lines.join("\n") == sample_papers.trim()
}

test "a landlord's town, or a mistyped one, leaves the sample's sheets as they were" {
  for address in ["大阪市北区梅田1-1-3", "桜ヶ岡1-2-12", "大阪府豊中市桜ヶ丘1-1-3"] {
    papers = sample_with("大野 正,{address},1,,,○,家主")
    expect papers.unclear.map(line => line.roster_line) == [30, 39, 46, 57]
    expect papers.sheets == sample_with("").sheets
  }
}

test "where no other row names a town, one row's town isn't given to the rest" {
  locals = "林,1-2-3,,,,○\n森,1-2-4,,,,○\n岡,2-1-1,,,,○"
  landlord = papers_in(full_roster("{locals}\n大野,大阪市北区梅田3-1-1,,,,○"))
  expect doors_on(landlord).map(door => door.0) == ["1-2-3", "1-2-4", "2-1-1"]
  expect landlord.unclear.map(line => line.known()) == ["大阪市北区梅田3-1-1"]

  patient = papers_in(full_roster("{locals}\n大野,入院中1-2-5,,,,×"))
  expect patient.sheets == landlord.sheets
  expect unclear_on(patient) == [(5, "1-2-5", nothing)]
}

table Column | heading: Str {
  full_name  | "氏名"
  address    | "住所"
  room       | "部屋番号"
  people     | "人数"
  phone      | "電話"
  help       | "要支援"
  consent    | "同意"
  dues       | "会費"
  group      | "班"
  remarks    | "備考"
}

// A need for help is written in words, or as a mark that looks just like a yes.
type Need = no_need | in_words | marked

// There are few of each, so that rows often repeat a household. House 0 is an unclear address.
type Few = Int where 0 <= it <= 3
data Resident { name: Few, house: Few, need: Need, answer: Answer }

// The two worlds differ in everything that's private, but for whether someone needs help at all,
// which README.md allows to change the rounds.
type World = Int where 0 <= it <= 1

fn Resident.cell(self, column: Column, world: World, all: [Resident]) -> Text {
  is_shared = @answer is :yes
    or (column, @answer) is (:full_name, :name_only)
      | (:people, :people_only)
      | (:phone, :phone_only)
      | (:help, :help_only)
  version = if is_shared { 0 } else { world }
  match column {
    // A name links its rows. So if another of them shares it, only this row's spelling is private.
    :full_name => {
      is_known = all.any(other => other.name == @name and other.answer is :yes | :name_only)
      ["住民{@name}", if is_known { "住民 {@name}様" } else { "別人{3 - @name}" }][version]
    }
    :address => "1-1-{@house}"
    :room => ""
    :people => ["2", "5"][version]
    :phone => ["090-1111-2222", "03-3333-4444"][version]
    :help => match @need {
      :no_need => ["特になし", "不要"][version]
      :in_words => ["杖", "人工透析"][version]
      :marked => ["○", "あり"][version]
    }
    :consent => @answer.cell
    :dues => ["○", "OK"][world]
    :group => if @name == 0 { ["田中さんの班", "○"][world] } else { ["1", "第一班"][world] }
    :remarks => ["入院中", "長男 080-5555-6666"][world]
  }
}

fn cells_in(world: World, residents: [Resident], order: [Column]) -> List<List<Text>> {
  residents.map(resident => order.map(column => resident.cell(column, world, residents)))
}

fn papers_under(order: [Column], rows: [List<Text>], settings: Settings) -> Papers {
  headings = order.map(column => Text(column.heading)).join(",")
  papers_in("{headings}\n{rows.map(row => row.join(",")).join("\n")}", settings: settings)
}

fn papers_in_world(
  world: World,
  residents: [Resident],
  order: [Column],
  settings: Settings,
) -> Papers {
  papers_under(order, cells_in(world, residents, order), settings)
}

// All the columns, with these ones first.
fn starting_with(first: [Column]) -> List<Column> {
  Column.all.sorted_by(column => first.find(column) else first.size)
}

test "changing a private detail changes nothing on paper" (
  residents: List<Resident>,
  first: List<Column>,
  settings: Settings,
) {
  order = starting_with(first)
  expect papers_in_world(0, residents, order, settings)
    == papers_in_world(1, residents, order, settings)
}

// Beside these there's a town that can be trusted, and a building that's named as a person might
// be.
fn papers_beside_neighbors(name: Str, address: Str) -> Papers {
  papers_in(full_roster("岡,中野2-1-1 山田荘101,,,,\n森,中野2-1-2,,,,\n{name},{address},,,,×"))
}

test "nor does changing a phone that was typed in the address cell" {
  phones = ["03-1234-5678", "06(8765)4321", "TEL 04-2222-3333", "45-6789", "090-1111-2222"]
  for before in ["", "中野", "中野1-2-3 梅荘201 "] {
    papers = phones.map(phone => papers_beside_neighbors("林", "{before}{phone}"))
    for other in papers { expect other == papers[0] }
  }
}

test "nor does changing a name that was typed as the building, however short it is" {
  names = ["山田 花子", "林 直子", "林直子", "原 実", "岸"]
  for title in ["", "様"] {
    papers = names.map(name => papers_beside_neighbors(name, "1-2-3 {name}{title} 201"))
    for other in papers { expect other == papers[0] }
  }

  // A surname that's also a town's name, or part of a building's, gives nothing away.
  for name in ["中野", "中野 実", "山田", "山田 実"] {
    expect papers_beside_neighbors(name, "中野2-1-1 山田荘102").unclear.is_empty()
  }
}

test "nor does changing the private words in an address that the next row repeats" {
  (before, after) = each(("", " 入院中"), ("", " 201"), ("2丁目", ""), ("", ""))
  ditto = each("同上", "\u{3003}")
  papers = ["山田花子", "林ハナコ"].map(name => {
    address = if before.is_empty() { "1-2-3 {name}{after}" } else { "{before}{name}" }
    text = "氏名,住所,同意\n岡,2-1-1,○\n{name},{address},×\n森,{ditto},○\n原,{ditto},○"
    above = households_in(text)[1]

    // The row above is unclear, so the secretary may correct it or remove it.
    removed = corrections.remove(text, above) else panic("it holds nobody back")
    texts = [text, corrections.readdress(text, above, "1-2-3"), removed]
    texts.map(changed => papers_in(changed))
  })

  expect papers[0] == papers[1]
  for printed in papers[0] {
    expect printed.unclear.count(line => not line.shared.names.is_empty()) == 2
  }
}

data Dittos { name: Bool, town: Bool, address: Bool }

test "a roster has the same sheets with dittos as with everything written out" (
  rows: List<(Resident, Bool, Dittos)>,
) {
  var written = "", with_dittos = ""
  var above: (Text, Text, Text) = ("", "", "")
  for (resident, is_next_door, dittos) in rows {
    (name, town) = ("住民{resident.name}", if is_next_door { "緑町" } else { "桜台" })
    address = "{town}1-1-{resident.house}"
    rest = "2,111,,{resident.answer.cell}\n"
    written.add("{name},{address},{rest}")

    with_dittos.add(if dittos.name and name == above.0 { "同上," } else { "{name}," })
    with_dittos.add(
      if dittos.address and address == above.2 {
        "同上,{rest}"
      } else if dittos.town and town == above.1 {
        "\u{3003}1-1-{resident.house},{rest}"
      } else {
        "{address},{rest}"
      }
    )

    above = (copy name, Text(town), copy address)
  }

  expect papers_in(full_roster(with_dittos)).sheets == papers_in(full_roster(written)).sheets
}

table HelpCell | written: Str | is_need: Bool? {
  blank        | ""           | false
  no           | "なし"       | false
  words        | "人工透析"   | true
  ditto        | "同上"       | none
  mark         | " \u{3003}"  | none
}

// A row that isn't whole has left off its remarks, or has a cell too many.
type Width = whole | short | long
data Neighbor { help: HelpCell, repeats_figures: Bool, width: Width, is_clear: Bool }
type FewNeighbors = List<Neighbor> where it.size <= 6

// Each row has a name, a number of people and a phone of its own.
fn roster_of(neighbors: [Neighbor]) -> Text {
  var text = "氏名,住所,同意,備考,人数,電話,要支援,メモ"
  for at, one in neighbors {
    address = if one.is_clear { "1-1-{at + 1}" } else { "2丁目" }
    figures = if one.repeats_figures { "同上,\u{3003}" } else { "{at},0{at}" }
    ending = match one.width {
      :whole => ","
      :short => ""
      :long => ",,"
    }

    text.add("\n住民{at},{address},○,,{figures},{one.help.written}{ending}")
  }

  text
}

fn is_in_need(neighbors: [Neighbor], at: Int) -> Bool {
  neighbors[at].help.is_need
    else (at == 0 or neighbors[at - 1].width is not :whole or is_in_need(neighbors, at - 1))
}

// Whether each name needs help, and what's printed with it.
fn needs_in(text: Str) -> Map<Text, (Bool, Shared)> {
  Map.of(households_in(text), household => {
    (Text(household.name()), (household.needs_help(), shared_by(household)))
  })
}

test "a ditto passes on a whole row's no, and otherwise only that there's a need" (
  neighbors: FewNeighbors,
) {
  needs = needs_in(roster_of(neighbors))
  for at, one in neighbors {
    (needs_help, shared) = needs["住民{at}"]
    expect needs_help == is_in_need(neighbors, at)
    if one.width is not :whole { continue }

    words = if one.help is :words { "人工透析" } else { "" }
    expect shared == Shared {
      names: ["住民{at}"],
      people: if one.repeats_figures { [] } else { ["{at}"] },
      phones: if one.repeats_figures { [] } else { ["0{at}"] },
      help: if needs_help { [words] } else { [] },
    }
  }
}

test "correcting or removing a row in step 2 changes no other row's need or details" (
  neighbors: FewNeighbors,
) {
  text = roster_of(neighbors)
  before = needs_in(text)
  for household in households_in(text) {
    if household.place is :clear(_) { continue }
    removed = corrections.remove(text, household) else panic("it holds nobody back")
    for changed in [removed, corrections.readdress(text, household, "2-2-2")] {
      for name, need in needs_in(changed) {
        if name != household.name() { expect need == before[name] }
      }
    }
  }
}

type Slip = missing | extra_blank | doubled | cut_short

// The first resident's row slips at the given column.
fn expect_private_despite(slip: Slip, column: Column, residents: [Resident], order: [Column]) {
  at = order.find(column) else panic("every column is in the order")
  papers = [0, 1].map(world => {
    var rows = cells_in(world, residents, order)
    edit row = rows[0]
    match slip {
      :missing => row.remove_range(at, at + 1)
      :extra_blank => row.insert(at, "")
      :doubled => row.insert(at, copy row[at])
      :cut_short => row.truncate(at)
    }

    papers_under(order, rows, Settings {})
  })

  expect papers[0] == papers[1]
}

test "nor does it if a row has a missing or an extra cell" (
  slip: Slip,
  column: Column,
  slipped: Resident,
  others: List<Resident>,
  first: List<Column>,
) {
  expect_private_despite(slip, column, [slipped].list() + others, starting_with(first))
}

test "that holds for every slip and answer, whichever column comes after the consent" {
  next = each(Column.people, Column.phone, Column.help, Column.dues, Column.group, Column.remarks)
  order = starting_with([:full_name, :address, :consent, next])
  for answer in Answer.all {
    resident = Resident { name: 1, house: 1, need: :marked, answer }
    for slip in Slip.all {
      for column in Column.all { expect_private_despite(slip, column, [resident], order) }
    }
  }
}

test "and whichever column is beside the room's" {
  beside =
    each(Column.full_name, Column.people, Column.phone, Column.help, Column.group, Column.remarks)
  for first in [[Column.address, :room, beside], [Column.address, beside, :room]] {
    resident = Resident { name: 1, house: 1, need: :in_words, answer: :no }
    for slip in Slip.all {
      for column in Column.all {
        expect_private_despite(slip, column, [resident], starting_with(first))
      }
    }
  }
}

test "a short row keeps its room if its answer is in place, or the number can't be of people" {
  headings = "氏名,住所,部屋番号,人数,同意,備考"
  papers = papers_in("{headings}\n林,1-2-3,5,2,○\n森,1-2-3,6,2,×\n岡,1-2-3,201")
  expect doors_on(papers).map(door => door.0) == ["1-2-3 5", "1-2-3 6", "1-2-3 201"]
}

test "the papers have one line for each name at each house, and for each unclear row" (
  residents: List<Resident>,
  settings: Settings,
) {
  papers = papers_in_world(0, residents, Column.all, settings)
  distinct = Set.of(residents.map(resident => (resident.house, resident.name))).keys()
  houses = papers.sheets.flatten().map(line => line.address.lot.number)
  expect houses == distinct.map(pair => Int(pair.0)).filter(house => house > 0).sorted()
  expect papers.unclear.size == residents.count(resident => resident.house == 0)
}

test "the numbers that are missing from an unclear address are marked" {
  unclear = papers_in(full_roster("林,2丁目5番\n森,どこか")).unclear
  expect unclear.map(line => line.known()) == ["2-5-?", "?-?-?"]
}

test "a phone in the address column isn't printed as a district and a block" {
  unclear = papers_in(full_roster("林,03-1234-5678,,,,×\n森,3丁目1234番,,,,×")).unclear
  expect unclear.map(line => line.known()) == ["?-?-?", "3-1234-?"]
}

test "a short name in an address isn't printed" {
  papers = papers_in(full_roster("林 直子,1-2-3 林直子 201,,,,×"))
  expect unclear_on(papers) == [(2, "1-2-3", nothing)]
}

test "a number of people that has slipped into the address isn't printed as a room" {
  papers = papers_in("氏名,住所,部屋番号,人数,同意\n林,1-2-3,2,×")
  expect unclear_on(papers) == [(2, "1-2-3", nothing)]
}

test "a number of people that has slipped into the address isn't printed as a district" {
  unclear = papers_in(full_roster("林,5,111,,×\n森,2-5,,,,×")).unclear
  expect unclear.map(line => line.known()) == ["?-?-?", "2-5-?"]
}

test "an unclear household shows its own group, but only if a clear address has one too" {
  unclear = "班,氏名,住所\n,林,2丁目\n3,林,2丁目\n4,林,2丁目\n,森,3丁目"
  expect papers_in("{unclear}\n1,岡,1-1-1").unclear.map(line => line.group) == [none, 3, 4, none]
  expect papers_in("{unclear}\n,岡,1-1-1").unclear.map(line => line.group)
    == [none, none, none, none]
}

test "with the switch off, the papers are those of a roster that gives no groups" (
  members: Members,
  settings: Settings,
) {
  blanked = members.map(one => door_groups.Member { ..one, group: :blank })
  expect of(plan.make(households_for(members), Settings { ..settings, follows_groups: false }))
    == of(plan.make(households_for(blanked), Settings { ..settings, follows_groups: true }))
}

fn leader_under(headings: Str, rows: Str) -> Leader? {
  papers_in("{headings}\n{rows}", settings: Settings { teams: 1 }).sheets[0][0].leader
}

fn first_leader(rows: Str) -> Leader? { leader_under("班,氏名,住所,電話,同意,備考", rows) }

test first_leader {
  "1,林,1-1-1,111,○,班長"                        => Leader { name: "林", phone: "111" }
  "1,,1-1-1,111,○,班長"                          => Leader { name: none, phone: "111" }
  "1,林,1-1-1,111,氏名のみ,班長"                 => Leader { name: "林", phone: none }
  "1,林,1-1-1,111,電話のみ,班長"                 => Leader { name: none, phone: "111" }
  "1,林,1-1-1,111,,班長"                         => Leader { name: none, phone: none }
  // The next marked row doesn't step in.
  "1,林,1-1-1,111,×,班長\n1,森,1-1-2,222,○,班長" => Leader { name: none, phone: none }
  // A no counts from the same household, from a namesake and from the same door.
  "1,林,1-1-1,111,○,班長\n1,林,1-1-1,,×,"        => Leader { name: none, phone: none }
  "1,林,1-1-1,111,○,班長\n1,林,2丁目,,氏名のみ," => Leader { name: "林", phone: none }
  "1,林 実,1-1-1,111,○,班長\n1,林,1-1-1,,×,"     => Leader { name: none, phone: none }
  // A yes doesn't pass to the marked row's own phone.
  "1,林,1-1-1,111,,班長\n1,林,1-1-1,222,○,"      => Leader { name: "林", phone: "222" }
  "1,林,1-1-1,111,○,\n1,林,1-1-1,222,○,班長"     => Leader { name: "林", phone: "111" }
  "1,森,1-1-1,111,○,\n1,林,1-1-2,同上,○,班長"    => Leader { name: "林", phone: none }
}

fn phone_to_call(cells: Str) -> Text? {
  try leader_under("班,住所,同意,備考,電話,携帯", "1,1-1-1,○,班長,{cells}")
    .map(leader => leader.phone)
}

test phone_to_call {
  "03-1,090-2"        => "03-1"
  ",090-2"            => "090-2"
  "なし,090-2"        => "090-2"
  "-,なし"            => none
  "03-1 / 03-2,090-2" => "03-1"
  "03-1、03-2,090-2"  => "03-1、03-2"
  "〇三-一,090-2"     => "〇三-一"
}

table Remark | written: Str    | is_mark: Bool {
  blank      | ""              | false
  deputy     | "副班長"        | false
  mark       | "班長"          | true
  other_mark | "組長"          | true
  wide_mark  | " Ｌｅａｄｅｒ" | true
}

data Listed { member: door_groups.Member, answer: Answer, remark: Remark }
type FewListed = List<Listed> where it.size <= 10

// Each row has a phone of its own.
fn listing(rows: [Listed]) -> Text {
  var text = "班,氏名,住所,電話,要支援,同意,備考"
  for at, row in rows {
    one = row.member
    help = if one.needs_help { "杖" } else { "" }
    text.add("\n{one.group.written},住民{one.name},{one.home.written},0{at},{help}")
    text.add(",{row.answer.cell},{row.remark.written}")
  }

  text
}

// The ticket's rule, with README.md's for consent.
fn leader_by_model(number: Int, rows: [Listed]) -> Leader {
  marked = rows.find_where(row => row.remark.is_mark and row.member.group.number == number)
    else return Leader {}
  (name, home) = (rows[marked].member.name, rows[marked].member.home)
  own_rows = List.filled_by(rows.size, at => at).filter(at => {
    at == marked
      or (home is not :unclear and (rows[at].member.name, rows[at].member.home) == (name, home))
  })

  with_a_say = rows.filter(row => {
    other = row.member.home
    row.member.name == name
      and (home is :unclear or other is :unclear or other.building == home.building)
  })

  [name_at, phone_at] = [Answer.name_only, :phone_only].map(only => {
    if with_a_say.any(row => row.answer is not :yes | :blank and row.answer != only) { return none }
    own_rows.first_where(at => rows[at].answer is :yes or rows[at].answer == only)
  }) else panic("there are two details")

  Leader { name: name_at.map(_ => "住民{name}"), phone: phone_at.map(at => "0{at}") }
}

test "every line has the leader that a plain model gives its group" (
  rows: FewListed,
  settings: Settings,
) {
  for line in papers_in(listing(rows), settings: settings).sheets.flatten() {
    expect line.leader
      == if line.group is some(:numbered(number)) { leader_by_model(number, rows) } else { none }
  }
}

// Each round's minutes, each household's lines, and the papers without their leaders.
fn all_but_leaders(text: Str, settings: Settings) -> (List<Int>, List<List<Int>>, Papers) {
  all = households_in(text)
  made = plan.make(all, settings)
  var papers = of(made)
  for edit sheet in papers.sheets {
    for edit line in sheet { line.leader = none }
  }

  minutes = made.rounds.map(round => Int(rounds.minutes_for(round, settings)))
  (minutes, all.map(household => household.lines()), papers)
}

test "marking leaders changes no household, address, round or time" (
  rows: FewListed,
  settings: Settings,
) {
  unmarked = listing(rows.map(row => Listed { ..row, remark: :blank }))
  expect all_but_leaders(listing(rows), settings) == all_but_leaders(unmarked, settings)

  ignoring = Settings { ..settings, follows_groups: false }
  expect papers_in(listing(rows), settings: ignoring) == papers_in(unmarked, settings: ignoring)
}

test "a contact's address is no part of the household's, and isn't guessed to be it" {
  after = papers_in("氏名,住所,同意,住所（緊急連絡先）\n林,1-1-2,×,横浜市港北区日吉2-3-4")
  expect doors_on(after) == [("1-1-2", nothing)]

  before = papers_in("氏名,住所（緊急連絡先）,自宅,同意\n林,2-3-4,1-1-2,○")
  expect doors_on(before) == [("1-1-2", Shared { ..nothing, names: ["林"] })]
}

test "a household's own details are printed, under headings with remarks that are known" {
  headings = "氏名（漢字）,住所（自宅）,電話（自宅）,電話（携帯）,要支援（内容）,同意"
  papers = papers_in("{headings}\n山田,1-1-1,03-0000-0001,090-0000-0001,杖,○")
  expect doors_on(papers).map(door => (door.0, details_of(door.1)))
    == [("1-1-1", "山田|03-0000-0001 / 090-0000-0001|杖")]
}

test "a second list's no counts if one of its headings begins with a numeral" {
  first = "氏名,住所,電話,同意,備考\n山田,1-1-1,090-0000-0001,○,"
  second = "氏名,自宅,電話,一人暮らし,同意\n林,1-1-2,090-0000-0002,○,×"
  papers = papers_in("{first}\n{second}")
  expect doors_on(papers).map(door => (door.0, details_of(door.1)))
    == [("1-1-1", "山田|090-0000-0001"), ("1-1-2", "")]
  expect papers.unclear.is_empty()

  agreed = "氏名,住所,電話,同意\n林 花子,1-1-2,090-0000-0002,○"
  refused = papers_in("{agreed}\n氏名,同意,2027年の確認日,備考\n林 花子,×,1月5日,")
  expect doors_on(refused) == [("1-1-2", nothing)]
  expect unclear_on(refused) == [(4, "?-?-?", nothing)]
}

test "a wing that's written both ways is printed with its 号棟, whichever comes first" {
  rows = ["山田,1-2-4-2-101,○", "林,1-2-4 2号棟102,○"]
  for ordered in [rows.list(), rows.reversed()] {
    papers = papers_in("氏名,住所,同意\n{ordered.join("\n")}")
    expect papers.sheets[0].map(line => line.address.label())
      == ["1-2-4 2号棟 101", "1-2-4 2号棟 102"]
  }
}

test "a title, a total and a room such as 2A are on the unclear list" {
  text = "桜台自治会 名簿\n氏名,住所,同意\n林,1-1-1 梅荘2A,○\n森,1-1-1 梅荘2階,○\n合計,2世帯,"
  papers = papers_in(text)
  expect papers.unclear.map(line => line.roster_line) == [1, 3, 5]
  expect doors_on(papers).map(door => door.0) == ["1-1-1 梅荘 2F"]
}
