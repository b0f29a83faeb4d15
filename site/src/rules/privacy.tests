// Whatever has no consent can be changed without changing the papers. That depends on every stage,
// so these tests have no module of their own.
import ./corrections
import ./papers { Papers }
import ./rosters { Answer, full_roster, households_in, nothing, papers_in, unclear_on }
import ./rounds { Settings }

pub table Column | heading: Str {
  full_name      | "氏名"
  address        | "住所"
  room           | "部屋番号"
  people         | "人数"
  phone          | "電話"
  help           | "要支援"
  consent        | "同意"
  dues           | "会費"
  group          | "班"
  remarks        | "備考"
}

// A need for help is written in words, or as a mark that looks just like a yes.
pub type Need = no_need | in_words | marked

// There are few of each, so that rows often repeat a household. House 0 is an unclear address.
pub type Few = Int where 0 <= it <= 3
pub data Resident { name: Few, house: Few, need: Need, answer: Answer }

// The two worlds differ in everything that's private, but for whether someone needs help at all,
// which README.md allows to change the rounds.
pub type World = Int where 0 <= it <= 1

fn Resident.cell(self, column: Column, world: World, all: [Resident]) -> Text {
  is_shared = @answer is :yes
    or (column, @answer) is (:full_name, :name_only)
      | (:people, :people_only)
      | (:phone, :phone_only)
      | (:help, :help_only)
  version = if is_shared { 0 } else { world }
  match column {
    // A name links its rows. So if another of them shares it, only this row's spelling is private.
    :full_name => {
      is_known = all.any(other => other.name == @name and other.answer is :yes | :name_only)
      ["住民{@name}", if is_known { "住民 {@name}様" } else { "別人{3 - @name}" }][version]
    }
    :address => "1-1-{@house}"
    :room => ""
    :people => ["2", "5"][version]
    :phone => ["090-1111-2222", "03-3333-4444"][version]
    :help => match @need {
      :no_need => ["特になし", "不要"][version]
      :in_words => ["杖", "人工透析"][version]
      :marked => ["○", "あり"][version]
    }
    :consent => @answer.cell
    :dues => ["○", "OK"][world]
    :group => if @name == 0 { ["田中さんの班", "○"][world] } else { ["1", "第一班"][world] }
    :remarks => ["入院中", "長男 080-5555-6666"][world]
  }
}

pub fn cells_in(world: World, residents: [Resident], order: [Column]) -> List<List<Text>> {
  residents.map(resident => order.map(column => resident.cell(column, world, residents)))
}

pub fn papers_under(order: [Column], rows: [List<Text>], settings: Settings) -> Papers {
  headings = order.map(column => Text(column.heading)).join(",")
  papers_in("{headings}\n{rows.map(row => row.join(",")).join("\n")}", settings: settings)
}

pub fn papers_in_world(
  world: World,
  residents: [Resident],
  order: [Column],
  settings: Settings,
) -> Papers {
  papers_under(order, cells_in(world, residents, order), settings)
}

// All the columns, with these ones first.
pub fn starting_with(first: [Column]) -> List<Column> {
  Column.all.sorted_by(column => first.find(column) else first.size)
}

test "changing a private detail changes nothing on paper" (
  residents: List<Resident>,
  first: List<Column>,
  settings: Settings,
) {
  order = starting_with(first)
  expect papers_in_world(0, residents, order, settings)
    == papers_in_world(1, residents, order, settings)
}

// Beside these there's a town that can be trusted, and a building that's named as a person might
// be.
fn papers_beside_neighbors(name: Str, address: Str) -> Papers {
  papers_in(full_roster("岡,中野2-1-1 山田荘101,,,,\n森,中野2-1-2,,,,\n{name},{address},,,,×"))
}

test "changing a phone that was typed in the address cell changes nothing on paper" {
  phones = ["03-1234-5678", "06(8765)4321", "TEL 04-2222-3333", "45-6789", "090-1111-2222"]
  for before in ["", "中野", "中野1-2-3 梅荘201 "] {
    papers = phones.map(phone => papers_beside_neighbors("林", "{before}{phone}"))
    for other in papers { expect other == papers[0] }
  }
}

test "changing a name that was typed as the building, even a short one, changes nothing on paper" {
  names = ["山田 花子", "林 直子", "林直子", "原 実", "岸"]
  for title in ["", "様"] {
    papers = names.map(name => papers_beside_neighbors(name, "1-2-3 {name}{title} 201"))
    for other in papers { expect other == papers[0] }
  }

  // A surname that's also a town's name, or part of a building's, gives nothing away.
  for name in ["中野", "中野 実", "山田", "山田 実"] {
    expect papers_beside_neighbors(name, "中野2-1-1 山田荘102").unclear.is_empty()
  }
}

test "changing private words in an address that the next row repeats changes nothing on paper" {
  (before, after) = each(("", " 入院中"), ("", " 201"), ("2丁目", ""), ("", ""))
  ditto = each("同上", "\u{3003}")
  papers = ["山田花子", "林ハナコ"].map(name => {
    address = if before.is_empty() { "1-2-3 {name}{after}" } else { "{before}{name}" }
    text = "氏名,住所,同意\n岡,2-1-1,○\n{name},{address},×\n森,{ditto},○\n原,{ditto},○"
    above = households_in(text)[1]

    // The row above is unclear, so the secretary may correct it or remove it.
    removed = corrections.remove(text, above) else panic("it holds nobody back")
    texts = [text, corrections.readdress(text, above, "1-2-3"), removed]
    texts.map(changed => papers_in(changed))
  })

  expect papers[0] == papers[1]
  for printed in papers[0] {
    expect printed.unclear.count(line => not line.shared.names.is_empty()) == 2
  }
}

test "a phone in the address column isn't printed as a district and a block" {
  unclear = papers_in(full_roster("林,03-1234-5678,,,,×\n森,3丁目1234番,,,,×")).unclear
  expect unclear.map(line => line.known()) == ["?-?-?", "3-1234-?"]
}

test "a short name in an address isn't printed" {
  papers = papers_in(full_roster("林 直子,1-2-3 林直子 201,,,,×"))
  expect unclear_on(papers) == [(2, "1-2-3", nothing)]
}
