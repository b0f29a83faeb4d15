import ./papers
import ./plan
import ./rosters { brief_roster, households_in }
import ./rounds { Settings }

fn households_at(addresses: Str) -> List<Household> {
  households_in(brief_roster(addresses.split(';').list().map(written => "林,{written}").join("\n")))
}

fn listed(addresses: Str) -> List<Text> {
  on_papers(households_at(addresses)).map(found => "{found.name} {found.line}")
}

test listed {
  ""                                      => []
  "1-1-1;1-1-2-201;どこか"                => []
  // A name that's only in an unclear address isn't printed for everyone.
  "1-1-1 梅荘;大阪市梅田1-1-2;1-1-3"      => []
  "入院中1-2-3 梅荘 101"                  => ["入院中 2", "梅荘 2"]
  // The order is the roster's, and not the walk's.
  "2-1-1 松荘101;桜台1-1-2 梅荘101;桜台1-1-1" => ["松荘 2", "桜台 3", "梅荘 3"]
  "桜台1-1-1 緑町;緑町1-1-2;桜台1-1-3"    => ["桜台 2", "緑町 2"]
  // The first to write it may be a repeat of a household that left it out.
  "1-1-1-101;1-1-2 松荘101;1-1-1 梅荘101" => ["松荘 3", "梅荘 4"]
  "1-1-1 ｻｸﾗﾊｲﾂ101;1-1-1 さくらハイツ102;1-1-1 さくらハイツ103;2-2-2 サクラハイツ101" => ["さくらハイツ 2"]
  "1-1-1 A棟101;1-1-2 A-101;1-1-3 十一号棟;1-1-3 11号棟101" => ["A棟 2", "11号棟 4"]
  "1-1-1 第二梅荘;1-1-2 本町梅荘101;1-1-3 梅荘101" => ["本町梅荘 3", "梅荘 4"]
  // A short spelling goes with the town that it was settled in.
  "桜台2-1-1;練馬区桜台1-1-1;大阪市桜台2-1-2" => ["大阪市桜台 2", "練馬区桜台 3"]
  "桜台5丁目;練馬区桜台1-1-1"             => ["練馬区桜台 2"]
  "練馬区桜台;桜台1-1-1"                  => ["桜台 2"]
}

test "a building is found in an address that's unclear for any reason" {
  for written in [
    "梅荘",
    "梅荘201",
    "2丁目梅荘2階",
    "1-1-1 梅荘",
    "1-1-1（梅荘）",
    "1-1-1 梅荘101 入院中",
    "1-1-201 梅荘",
    "1-1-1 梅荘 田中様方",
    "山田 1-1-1 梅荘101",
  ] {
    expect listed("{written};1-1-1 梅荘102") == ["梅荘 2"]
  }
}

const pieces: List<Text> = [
  "桜台", "練馬区", "二", "○", "・", " ", "梅荘", "棟", "同上", "1-1-1", "1-1-2", "-101", "2丁目",
  ";", ";",
]

type Piece = Int where 0 <= it < 15

test "no jumble of addresses puts a name on the papers that isn't listed" (jumble: List<Piece>) {
  all = households_at(jumble.map(piece => pieces[piece]).join(""))
  keys = on_papers(all).map(found => building_key(found.name))
  for door in all.filter_map(household => household.place.address()) {
    for name in [door.town, door.building] {
      if not name.is_empty() { expect keys.count(key => key == building_key(name)) == 1 }
    }
  }
}

// Spellings of one name have the same number.
table TownName | written: Str   | number: Int {
  left_out     | ""             | 0
  usual        | "桜ヶ丘"       | 1
  in_kana      | "桜が丘"       | 1
  with_city    | "若葉市桜ヶ丘" | 1
  private      | "入院中"       | 2
}

table BuildingName | written: Str | number: Int {
  left_out         | ""           | 0
  private          | "入院中"     | 2
  first            | "梅荘"       | 3
  second           | "第二梅荘"   | 4
  second_in_digits | "第2梅荘"    | 4
}

// A building with no room leaves its address unclear.
data Written { town: TownName, is_next_door: Bool, building: BuildingName, has_room: Bool }

fn number_of(name: Str) -> Int? {
  TownName.all.first_where(town => town.written == name)?.number
    else try BuildingName.all.first_where(building => building.written == name)?.number
}

test "every word in a printed address is listed once, with the first line that writes it" (
  rows: List<Written>,
) {
  addresses = rows.map(row => {
    (lot, room) = (if row.is_next_door { 4 } else { 3 }, if row.has_room { "101" } else { "" })
    "{row.town.written}1-2-{lot} {row.building.written} {room}"
  })

  all = households_at(addresses.join(";"))
  labels = papers.of(plan.make(all, Settings {})).sheets.flatten().map(line => line.address.label())
  words = labels.join(" ").replace("1-2-", " ").split(' ').list()
  printed = words.filter_map(word => if word.is_empty() { none } else { number_of(word) })

  var expected = List<(Int?, Int)>()
  for at, row in rows {
    for number in [row.town.number, row.building.number] {
      if printed.has(number) and not expected.any(listed => listed.0 == number) {
        expected.push((number, at + 2))
      }
    }
  }

  names = on_papers(all)
  expect names.all(found => words.has(found.name))
  expect names.map(found => (number_of(found.name), found.line)) == expected
}
