import ./numerals

fn label_of(written: Str) -> Text {
  match parse(written) {
    :clear(address) => address.label()
    :unclear(doubt) => "{doubt.problem.name} {doubt.numbers.map(n => "{n}").join("-")}".trim()
  }
}

fn floor_in(written: Str) -> Int? {
  :clear(address) = parse(written) else panic("the address is clear")
  address.floor
}

test "one house, however it's written" {
  spellings: List<Text> = [
    "桜台1-2-3",
    "桜台一丁目二番三号",
    "桜台１丁目２番３号",
    "桜台１ー２ー３",
    "桜台１－２−３",
    "桜台一の二の三",
    "桜台一ー二ー三",
    "桜台1丁目2番地の3",
    "桜台一丁目2-3",
    "桜台1丁目 2番 3号",
    "桜台01-02-03",
    "〒176-0002 桜台1-2-3",
    "桜台1-2-3 田中様方",
    "桜台1-2-3（田中方）",
  ]
  for written in spellings { expect label_of(written) == "桜台1-2-3" }
}

test "one apartment, however it's written" {
  spellings: List<Text> = [
    "1-2-3 さくらタワー201",
    "1-2-3さくらタワー２０１号室",
    "一丁目二番三号さくらタワー二〇一",
    "一丁目二番三号 さくらタワー 二百一号",
    "1-2-3（さくらタワー201）",
    "1-2-3 さくらタワー-201",
    "1-2-3 さくらタワー2階201",
    "1-2-3 さくらタワー201 田中方",
  ]
  for written in spellings {
    expect label_of(written) == "1-2-3 さくらタワー 201"
    expect floor_in(written) == 2
  }
}

test "a numeral in a name isn't taken for one of the numbers" {
  expect label_of("三軒茶屋二丁目3-4") == "三軒茶屋2-3-4"
  expect label_of("麻布十番1-2-3") == "麻布十番1-2-3"
  expect label_of("麻布十番一丁目二番三号") == "麻布十番1-2-3"
  expect label_of("三ノ輪1-2-3") == "三ノ輪1-2-3"
  expect label_of("八王子市千人町二丁目十番十一号") == "八王子市千人町2-10-11"
  expect label_of("1-2-3三井ハイツ101") == "1-2-3 三井ハイツ 101"
  expect label_of("1-2-3 第2コーポ 5号室") == "1-2-3 第2コーポ 5"
}

test "a town may have 丁 in its name" {
  expect label_of("八丁堀一丁目二番三号") == "八丁堀1-2-3"
  expect label_of("八丁堀2丁目") == "missing_number 2"
  expect label_of("新町三丁五番二号") == "新町3-5-2"
  expect label_of("新町三丁五番 梅荘2-101") == "missing_number 3-5"
}

test "a circle among kanji numerals is a zero" {
  expect label_of("1-2-3 梅荘二○一号") == "1-2-3 梅荘 201"
}

test "a room and its floor are read from an address" {
  expect label_of("1-2-3-201") == "1-2-3 201"
  expect label_of("1丁目2番3-201号") == "1-2-3 201"
  expect label_of("1-2-3 桜団地Ａー３０５") == "1-2-3 桜団地A 305"
  expect label_of("1-2-3 田中ビル3階") == "1-2-3 田中ビル 3F"
  expect label_of("1-2-3 田中ビル地下1階") == "1-2-3 田中ビル B1F"
  expect floor_in("1-2-3-1203") == 12
  expect floor_in("1-2-3-5") is none
  expect floor_in("1-2-3") is none
}

test "an address that would need a guess is unclear" {
  expect label_of(" ") == "blank"
  expect label_of("公園の隣") == "missing_number"
  expect label_of("2丁目") == "missing_number 2"
  expect label_of("桜台二丁目五番") == "missing_number 2-5"
  expect label_of("2-5-201") == "missing_number 2-5"
  expect label_of("2-5-3号室") == "missing_number 2-5"
  expect label_of("2丁目5番 三井ハイツ201") == "missing_number 2-5"
  expect label_of("2001/2/3") == "turned_into_date"
  expect label_of("1-2-3 さくらハイツ") == "no_room 1-2-3"
  expect label_of("1-2-3 コーポ田中2") == "no_room 1-2-3"
}

test "private words and phone numbers aren't taken for part of an address" {
  expect label_of("1-2-3（車椅子）") == "no_room 1-2-3"
  expect label_of("1-2-3 母85") == "no_room 1-2-3"
  expect label_of("1-2-3 090-1234-5678") == "no_room 1-2-3"
  expect label_of("090-1234-5678") == "missing_number"
  expect parse("03-1234-5678") is :unclear(_)
}

test "the name in a care-of is neither a room nor a building" {
  expect label_of("1-2-3 千葉様方") == "no_room 1-2-3"
  expect label_of("1-2-3 田中千代様方") == "no_room 1-2-3"
  expect label_of("1-2-3 山田花子様方 201") == "no_room 1-2-3"
  expect label_of("1-2-3 3階田中様方") == "1-2-3 3F"
}

type Small = Int where 1 <= it <= 99
type Room = Int where 101 <= it <= 4099
type Way = Int where 0 <= it < 5
type Style = digits | wide | by_place | with_circles | spoken
type Town = Int where 0 <= it < 8

const towns: List<Text> = [
  "", "桜台", "三軒茶屋", "麻布十番", "三ノ輪", "八丁堀", "六丁の目", "北一条西",
]

const ways: List<(Text, Text, Text)> = [
  ("丁目", "番", "号"), ("-", "-", " "), ("ー", "ー", " "), ("の", "の", " "), ("丁目", "－", " "),
]

fn spell(number: Int, style: Style) -> Text {
  match style {
    :digits => "{number}"
    :wide => "{number}".char_list().map(c => "{Char.of(u32(c) + 0xfee0) else c}").join("")
    :by_place => numerals.by_place(number)
    :with_circles => numerals.by_place(number).replace("〇", "○")
    :spoken => numerals.spoken(number)
  }
}

test "any mix of spellings reads back" (
  numbers: (Small, Small, Small, Room),
  styles: (Style, Style, Style, Style),
  way: Way,
  town: Town,
  wing: (Small, Style)?,
) {
  links = ways[way]
  (district, block, number, room) = numbers
  written_wing = wing.map(((count, style)) => "{spell(count, style)}号棟") else ""
  written = "{towns[town]}{spell(district, styles.0)}{links.0}{spell(block, styles.1)}{links.1}"
    + "{spell(number, styles.2)}{links.2}コーポ梅{written_wing}{spell(room, styles.3)}"
  lot = Lot { district, block, number }
  building = "コーポ梅" + (wing.map(((count, _)) => "{count}号棟") else "")
  address = Address { town: towns[town], lot, building, floor: room / 100, room }
  expect parse(written) == :clear(address)
  expect parse(address.label()) == :clear(address)
}

const doors: [Str] = [
  "", "-201", " 梅荘201", " 梅荘二〇一", " 5号室", " 3階", " 2F", " 梅ビル三階", " 2号棟", " 梅荘",
]

const hosts: [Str] = ["田中", "Fujita", "千葉", "五十嵐", "山田一郎", "田中千代", "山田 花子"]

test "a care-of never changes the door that's printed, though it may make it unclear" {
  for door in doors {
    plain = parse("桜台1-2-3{door}")
    for host in hosts {
      for gap in ["", " "] {
        care_of = "{gap}{host}様方"
        for written in [
          "桜台1-2-3{door}{care_of}",
          "桜台1-2-3{care_of} {door}",
          "{care_of}桜台1-2-3{door}",
        ] {
          // With nothing between them, a building's name can't be told from the host's.
          if written.ends_with("荘{host}様方") { continue }
          expect parse(written) == plain or parse(written) is :unclear(_)
        }
      }
    }

    expect parse("桜台1-2-3{door} 田中様方") == plain
  }
}

test "what's printed for a door tells it from every other in its building" {
  floors: List<FloorNumber?> = [none, -1, 1, 2, 12]
  rooms: List<RoomNumber?> = [none, 1, 2, 5, 12, 101, 201, 1201]
  house = Address { town: "", lot: Lot { district: 1, block: 2, number: 3 } }
  var labels = Set<Text>()
  for floor in floors {
    for room in rooms {
      // Such a room is always given a floor.
      if floor is none and (room else 0) >= 100 { continue }
      label = Address { ..house, floor, room }.label()
      expect not labels.has(label)
      labels.add(label)
    }
  }
}

test "no text makes reading an address panic" (text: Text) {
  _ = parse(text)
  _ = parse("1-2-3{text}")
}
