import ./rosters { doors_on, full_roster, nothing, papers_in, sample_with, unclear_on }

fn label_of(placed: Placed) -> Text {
  match placed.place {
    :clear(found) => found.label()
    :unclear(doubt) => doubt.problem.name
  }
}

fn unified(written: [Str]) -> List<Text> {
  place_all(written.map(text => Entry { line: 1, address: text })).map(placed => label_of(placed))
}

test "one town gets its shortest and commonest spelling" {
  labels =
    unified(["東京都練馬区桜ヶ丘1-1-1", "桜が丘1-1-2", "桜ケ丘 1-1-3", "桜ケ丘1-1-4", "2-1-5"])
  expect labels == ["桜ケ丘1-1-1", "桜ケ丘1-1-2", "桜ケ丘1-1-3", "桜ケ丘1-1-4", "桜ケ丘2-1-5"]
}

test "a roster needs no town at all" {
  expect unified(["1-1-1", "二丁目一番一号"]) == ["1-1-1", "2-1-1"]
}

test "towns whose names only end alike are kept apart" {
  expect unified(["南桜台1-1-1", "桜台1-1-1"]) == ["南桜台1-1-1", "桜台1-1-1"]
  expect unified(["東市本町1-1-1", "西市本町1-1-1", "本町1-1-2"])
    == ["東市本町1-1-1", "西市本町1-1-1", "which_town"]
}

test "among several towns, a missing one is filled in only if just one has that district" {
  labels = unified(["桜台1-1-1", "桜台2-1-1", "緑町2-1-1", "緑町2-1-2", "1-5-5", "2-5-5", "3-5-5"])
  expect labels[4..] == ["桜台1-5-5", "which_town", "which_town"]
}

test "a town's spellings vouch for each other" {
  expect unified(["桜台1-2-3", "東京都練馬区桜台1-2-4", "1-2-5"])
    == ["桜台1-2-3", "桜台1-2-4", "桜台1-2-5"]
  expect unified(["桜ヶ丘1-2-3", "桜が丘1-2-4", "1-2-5"])[2] == "桜ヶ丘1-2-5"
  expect unified(["練馬区桜台1-2-3", "桜台 1-2-4", "1-2-5"])[2] == "練馬区桜台1-2-5"
}

test "where every address that reads names its town, one building number is enough" {
  expect unified(["桜台1-2-3", "緑町1-2-4"]) == ["桜台1-2-3", "緑町1-2-4"]
  expect unified(["桜台1-2-3", "2丁目", "1-2-4 梅荘", ""])[0] == "桜台1-2-3"
}

test "two rooms at one building number don't make a town trusted" {
  expect unified(["桜台1-1-1-101", "練馬区桜台1-1-1-102", "桜台 1-1-1", "1-1-2", "山田 1-1-3"])
    == ["untrusted_town", "untrusted_town", "untrusted_town", "1-1-2", "unknown_town"]
}

test "a short spelling vouches for just one of the towns that it could mean" {
  expect unified(["東市本町1-1-1", "西市本町1-1-2", "本町1-1-3", "1-1-4"])
    == ["本町1-1-1", "untrusted_town", "本町1-1-3", "本町1-1-4"]
  expect unified(["東市本町1-1-1", "西市本町1-1-2", "西市本町1-1-5", "本町1-1-3", "1-1-4"])
    == ["untrusted_town", "本町1-1-2", "本町1-1-5", "本町1-1-3", "本町1-1-4"]
}

// This is what a list looks like if it's pasted with nothing between its names and its addresses.
test "thousands of different towns don't freeze the page" {
  written = List.filled_by(2500, at => "{Char.of(u32(0x7000 + at)) else '山'}桜台1-2-3")
  expect addresses_of(written).size == 2500
}

test "a person's name isn't taken for a town or a building" {
  expect unified(["桜台1-1-1", "山田 1-1-2"]) == ["桜台1-1-1", "unknown_town"]
  expect unified(["桜台 1-1-1", "桜台 1-1-2"]) == ["桜台1-1-1", "桜台1-1-2"]
  placed = place_all([
    Entry { line: 1, name: "山田 花子", address: "1-1-1 山田花子 201" },
    Entry { line: 2, name: "山田", address: "1-1-2 山田荘201" },
  ])
  expect placed.map(one => label_of(one)) == ["name_in_address", "1-1-2 山田荘 201"]
}

test "a name is found in its address, whichever of them has a title after it" {
  for title in ["様", "さん", "殿"] {
    placed = place_all([
      Entry { line: 1, name: "山田 花子{title}", address: "1-1-1 山田花子 201" },
      Entry { line: 2, name: "山田 花子", address: "1-1-2 山田花子{title} 201" },
      Entry { line: 3, name: "田中 実{title}", address: "1-1-3 田中実{title} 201" },
    ])
    expect placed.all(one => label_of(one) == "name_in_address")
  }
}

test "one building gets one name, even on a row that leaves it out" {
  labels = unified([
    "1-1-1 ｻｸﾗﾊｲﾂ101",
    "1-1-1 さくらハイツ102",
    "1-1-1 さくらハイツ201",
    "1-1-1-202",
    "1-1-1",
  ])
  expect labels == [
    "1-1-1 さくらハイツ 101",
    "1-1-1 さくらハイツ 102",
    "1-1-1 さくらハイツ 201",
    "1-1-1 さくらハイツ 202",
    "1-1-1",
  ]
}

test "a room on a lot with two buildings has to say which" {
  labels = unified([
    "1-1-1 桜団地A棟101", "1-1-1 桜団地A-102", "1-1-1 桜団地B棟101", "1-1-1-201", "1-1-2-201",
  ])
  expect labels == [
    "1-1-1 桜団地A棟 101",
    "1-1-1 桜団地A棟 102",
    "1-1-1 桜団地B棟 101",
    "which_building",
    "1-1-2 201",
  ]
}

table Wing | bare: Str | in_full: Str {
  second   | "2"       | "2号棟"
  tenth    | "10"      | "10号棟"
  lettered | "桜団地A" | "桜団地A棟"
}

test "a wing is printed in full just if some row at its number writes it so" (
  rows: List<(Wing, Bool, OneOrTwo)>,
) {
  written = rows.map(((wing, is_full, number)) => {
    if is_full { "1-2-{number} {wing.in_full}101" } else { "1-2-{number}-{wing.bare}-101" }
  })

  expect addresses_of(written).map(found => Text(found?.building else ""))
    == rows.map(((wing, _, number)) => {
      Text(if rows.has((wing, true, number)) { wing.in_full } else { wing.bare })
    })
}

// `town` is the same for spellings of one town, and is what its printed name ends with.
table Naming | written: Str       | town: Str {
  left_out   | ""                 | ""
  short      | "桜台"             | "桜台"
  long       | "東京都練馬区桜台" | "桜台"
  next_door  | "緑町"             | "緑町"
  far        | "大阪市北区梅田"   | "梅田"
}

// There are few building numbers, so that rows often share one.
type OneOrTwo = Int where 1 <= it <= 2
data Numbers { district: OneOrTwo, block: OneOrTwo, number: OneOrTwo }
data Listed { naming: Naming, numbers: Numbers }

fn Numbers.label(self) -> Text { "{@district}-{@block}-{@number}" }

fn is_trusted(town: Str, rows: [Listed]) -> Bool {
  lots = Set.of(rows.filter(row => row.naming.town == town).map(row => row.numbers.label()))
  lots.size > 1 or rows.all(row => row.naming is not :left_out)
}

// The town that a row should be printed in, or none if it should be unclear.
fn expected_town(row: Listed, rows: [Listed]) -> Text? {
  if row.naming is not :left_out {
    return if is_trusted(row.naming.town, rows) { Text(row.naming.town) } else { none }
  }

  trusted =
    rows.filter(other => other.naming is not :left_out and is_trusted(other.naming.town, rows))
  if trusted.is_empty() { return "" }
  if trusted.all(other => other.naming.town == trusted[0].naming.town) {
    return Text(trusted[0].naming.town)
  }

  near = trusted.filter(other => other.numbers.district == row.numbers.district)
  if Set.of(near.map(other => Text(other.naming.town))).size == 1 {
    Text(near[0].naming.town)
  } else {
    none
  }
}

fn addresses_of(written: [Text]) -> List<Address?> {
  place_all(written.map(text => Entry { line: 1, address: text }))
    .map(placed => placed.place.address())
}

type FewListed = List<Listed> where it.size <= 8

test "only a trusted town is printed, or has any effect on the rows that name none" (
  rows: FewListed,
) {
  found = addresses_of(rows.map(row => "{row.naming.written}{row.numbers.label()}"))
  for at, row in rows {
    town =
      found[at].map(address => address.town.replace("東京都練馬区", "").replace("大阪市北区", ""))
    expect town == expected_town(row, rows)
  }
}

// These are shortened forms of each other in every way, and a space makes one doubtful.
const tangled: List<Text> = [
  "", "本町", "本町 ", "東区本町", "西区本町", "北市東区本町", "南市東区本町", "北市東区本町 ",
  "緑町",
]

type Tangled = Int where 0 <= it < 9
type TangledRows = List<(Tangled, OneOrTwo)> where it.size <= 8

fn expect_untrusted_rows_idle(named: [Text]) {
  written = named.list() + ["1-9-9"]
  placed = place_all(written.map(text => Entry { line: 1, address: text }))
  for at, row in placed {
    if label_of(row) != "untrusted_town" { continue }
    var others = placed.map(other => other.place.address()), without = copy written
    others.remove(at)
    without.remove(at)
    expect addresses_of(without) == others
  }
}

test "a row whose town isn't trusted changes no other address, wherever it's added" (
  rows: TangledRows,
) {
  expect_untrusted_rows_idle(rows.map(row => "{tangled[row.0]}1-1-{row.1}"))
}

test "the town that's named first stays first when a longer spelling of it is added" {
  expect_untrusted_rows_idle(["東区本町1-1-1", "西区本町1-1-1", "本町1-1-2", "北市東区本町1-1-1"])
}

test "a landlord's town, or a mistyped one, leaves the sample's sheets as they were" {
  for address in ["大阪市北区梅田1-1-3", "桜ヶ岡1-2-12", "大阪府豊中市桜ヶ丘1-1-3"] {
    papers = sample_with("大野 正,{address},1,,,○,家主")
    expect papers.unclear.map(line => line.roster_line) == [30, 39, 46, 57]
    expect papers.sheets == sample_with("").sheets
  }
}

test "where no other row names a town, one row's town isn't given to the rest" {
  locals = "林,1-2-3,,,,○\n森,1-2-4,,,,○\n岡,2-1-1,,,,○"
  landlord = papers_in(full_roster("{locals}\n大野,大阪市北区梅田3-1-1,,,,○"))
  expect doors_on(landlord).map(door => door.0) == ["1-2-3", "1-2-4", "2-1-1"]
  expect landlord.unclear.map(line => line.known()) == ["大阪市北区梅田3-1-1"]

  patient = papers_in(full_roster("{locals}\n大野,入院中1-2-5,,,,×"))
  expect patient.sheets == landlord.sheets
  expect unclear_on(patient) == [(5, "1-2-5", nothing)]
}

test "a wing that's written both ways is printed with its 号棟, whichever comes first" {
  rows = ["山田,1-2-4-2-101,○", "林,1-2-4 2号棟102,○"]
  for ordered in [rows.list(), rows.reversed()] {
    papers = papers_in("氏名,住所,同意\n{ordered.join("\n")}")
    expect papers.sheets[0].map(line => line.address.label())
      == ["1-2-4 2号棟 101", "1-2-4 2号棟 102"]
  }
}
