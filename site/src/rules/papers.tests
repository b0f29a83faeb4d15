import ./columns

fn papers_for(rows: Str, settings: Settings) -> Papers {
  entries = roster.entries_of(columns.sections_of("氏名,住所,人数,電話,要支援,同意\n{rows}"))
  of(plan.make(plan.households_of(entries), settings))
}

test "each detail goes to its own place on the line" {
  shared = papers_for("林,1-1-1,2,111,杖,○", Settings {}).sheets[0][0].shared
  expect shared == Shared { names: ["林"], people: ["2"], phones: ["111"], help: ["杖"] }
}

test "an unclear address is quoted only with full consent" {
  unclear = papers_for("林,1-1-1 車椅子,,,,○\n森,1-1-2 車椅子,,,,氏名のみ", Settings {}).unclear
  expect unclear.map(line => line.as_written) == ["1-1-1 車椅子", ""]
  expect unclear[1].doubt.numbers == [1, 1, 2] and unclear[1].shared.names == ["森"]
}

const yamada = "山田 太郎,1-2-3 梅荘101,2,090-1111-2222,杖,○"

const all_four = Shared {
  names: ["山田 太郎"],
  people: ["2"],
  phones: ["090-1111-2222"],
  help: ["杖"],
}

const nothing = Shared { names: [], people: [], phones: [], help: [] }

fn doors_on(papers: Papers) -> List<(Text, Shared)> {
  papers.sheets.flatten().map(line => (line.address.label(), line.shared))
}

fn unclear_on(papers: Papers) -> List<(Int, Text, Shared)> {
  papers.unclear.map(line => (line.roster_line, line.known(), line.shared))
}

test "a no counts even if its row leaves off the room, or the building too" {
  no_room = papers_for("{yamada}\n山田 太郎,1-2-3 梅荘,,,,×", Settings {})
  expect doors_on(no_room) == [("1-2-3 梅荘 101", nothing)]
  expect unclear_on(no_room) == [(3, "1-2-3", nothing)]

  no_building = papers_for("{yamada}\n山田 太郎,1-2-3,,,,×", Settings {})
  expect doors_on(no_building) == [("1-2-3", nothing), ("1-2-3 梅荘 101", nothing)]
}

test "a limited yes with an unreadable address narrows a full one" {
  papers = papers_for("{yamada}\n山田太郎,2001/2/3,,,,氏名のみ", Settings {})
  expect doors_on(papers) == [("1-2-3 梅荘 101", Shared { ..nothing, names: ["山田 太郎"] })]
  expect unclear_on(papers) == [(3, "?-?-?", Shared { ..nothing, names: ["山田太郎"] })]
}

test "a no counts between unclear rows that are spelled differently, and stops the quoting" {
  papers = papers_for("林,2丁目5番 角の家,2,111,杖,○\n林様,二丁目五番,,,,×", Settings {})
  expect unclear_on(papers) == [(2, "2-5-?", nothing), (3, "2-5-?", nothing)]
}

test "a no at another building number is someone else's" {
  papers = papers_for("{yamada}\n山田 太郎,2-5-1,,,,×", Settings {})
  expect doors_on(papers) == [("1-2-3 梅荘 101", all_four), ("2-5-1", nothing)]
}

test "a blank under the same name neither objects nor borrows the yes" {
  papers = papers_for("{yamada}\n山田 太郎,1-2-3 梅荘,2,,,", Settings {})
  expect doors_on(papers) == [("1-2-3 梅荘 101", all_four)]
  expect unclear_on(papers) == [(3, "1-2-3", nothing)]
}

const sample: Str = embed "../sample.csv"

fn sample_with(more: Str) -> Papers {
  entries = roster.entries_of(columns.sections_of("{sample.trim()}\n{more}"))
  of(plan.make(plan.households_of(entries), Settings {}))
}

test "a landlord's town, or a mistyped one, leaves the sample's sheets as they were" {
  for address in ["大阪市北区梅田1-1-3", "桜ヶ岡1-2-12", "大阪府豊中市桜ヶ丘1-1-3"] {
    papers = sample_with("大野 正,{address},1,,,○,家主")
    expect papers.unclear.map(line => line.roster_line) == [30, 39, 46, 57]
    expect papers.sheets == sample_with("").sheets
  }
}

test "where no other row names a town, one row's town isn't given to the rest" {
  locals = "林,1-2-3,,,,○\n森,1-2-4,,,,○\n岡,2-1-1,,,,○"
  landlord = papers_for("{locals}\n大野,大阪市北区梅田3-1-1,,,,○", Settings {})
  expect doors_on(landlord).map(door => door.0) == ["1-2-3", "1-2-4", "2-1-1"]
  expect landlord.unclear.map(line => line.known()) == ["大阪市北区梅田3-1-1"]

  patient = papers_for("{locals}\n大野,入院中1-2-5,,,,×", Settings {})
  expect patient.sheets == landlord.sheets
  expect unclear_on(patient) == [(5, "1-2-5", nothing)]
}

table Answer | cell: Str  | keeps_phone_private: Bool {
  yes        | "○"        | false
  phone_only | "電話のみ" | false
  name_only  | "氏名のみ" | true
  blank      | ""         | true
  no         | "×"        | true
  unsure     | "確認中"   | true
}

// There are few of each, so that rows often repeat a household. House 0 is an unclear address.
type Few = Int where 0 <= it <= 3
data Resident { name: Few, house: Few, needs_help: Bool, answer: Answer }

fn rows_for(residents: [Resident], private_phone: Str) -> Text {
  residents
    .map(resident => {
      phone = if resident.answer.keeps_phone_private { private_phone } else { "111" }
      help = if resident.needs_help { "杖" } else { "" }
      "住民{resident.name},1-1-{resident.house},2,{phone},{help},{resident.answer.cell}"
    })
    .join("\n")
}

test "changing a private detail changes nothing on paper" (
  residents: List<Resident>,
  settings: Settings,
) {
  expect papers_for(rows_for(residents, "222"), settings)
    == papers_for(rows_for(residents, "333"), settings)
}

test "the papers have one line for each name at each house" (
  residents: List<Resident>,
  settings: Settings,
) {
  papers = papers_for(rows_for(residents, "222"), settings)
  distinct = Set.of(residents.map(resident => (resident.house, resident.name))).keys()
  houses = papers.sheets.flatten().map(line => line.address.lot.number)
  expect houses == distinct.map(pair => Int(pair.0)).filter(house => house > 0).sorted()
  expect papers.unclear.size == distinct.count(pair => pair.0 == 0)
}

// `building` is the same for clear addresses with the same town and numbers, and none if unclear.
table Home    | written: Str        | building: Int? {
  room        | "桜台1-2-3 梅荘101" | 1
  next_room   | "桜台1-2-3 梅荘102" | 1
  house       | "桜台1-2-3"         | 1
  next_number | "桜台1-2-4"         | 2
  next_block  | "桜台1-3-3"         | 3
  next_area   | "桜台2-2-3"         | 4
  next_town   | "緑町1-2-3"         | 5
  no_room     | "桜台1-2-3 梅荘"    | none
  no_number   | "桜台2丁目5番"      | none
  date        | "2001/2/3"          | none
}

table Name    | written: Str | person: Int? {
  yamada      | "山田 太郎"  | 1
  yamada_sama | "山田太郎様" | 1
  hayashi     | "林"         | 2
  nameless    | ""           | none
}

data Filed { name: Name, home: Home, answer: Answer }

fn may_be_one_person(a: Filed, b: Filed) -> Bool {
  a.name.person is not none
    and a.name.person == b.name.person
    and (a.home.building is none or b.home.building is none or a.home.building == b.home.building)
}

// Each row has a phone of its own, so the papers show whose was printed.
fn expect_answers_kept(rows: [Filed]) {
  text = List.filled_by(rows.size, at => {
    "{rows[at].name.written},{rows[at].home.written},,{at},,{rows[at].answer.cell}"
  })

  papers = papers_for(text.join("\n"), Settings {})
  phones = papers.sheets.flatten().flat_map(line => line.shared.phones)
    + papers.unclear.flat_map(line => line.shared.phones)
  for at, row in rows {
    answers = rows.filter(other => may_be_one_person(row, other)).map(other => other.answer)
    is_refused = answers.any(answer => answer is :name_only | :no | :unsure)
    expect phones.has("{at}") == (row.answer is :yes | :phone_only and not is_refused)

    line = papers.unclear.first_where(lost => lost.roster_line == at + 2) else continue
    is_limited = row.answer is not :yes or answers.any(answer => answer is not :yes | :blank)
    has_blank_repeat = row.name.person is not none and rows.any(other => {
      other.name.person == row.name.person and other.home == row.home and other.answer is :blank
    })

    expect line.as_written == if is_limited or has_blank_repeat { "" } else { row.home.written }
  }
}

test "a row is printed just when it agrees, and no row that may be the same person objects" (
  rows: List<Filed>,
) {
  expect_answers_kept(rows)
}

test "that holds for a yes and a no at every pair of addresses" {
  for first in Home.all {
    for second in Home.all {
      expect_answers_kept([
        Filed { name: :yamada, home: first, answer: :yes },
        Filed { name: :yamada_sama, home: second, answer: :no },
      ])
    }
  }
}

test "the numbers that are missing from an unclear address are marked" {
  unclear = papers_for("林,2丁目5番\n森,どこか", Settings {}).unclear
  expect unclear.map(line => line.known()) == ["2-5-?", "?-?-?"]
}
