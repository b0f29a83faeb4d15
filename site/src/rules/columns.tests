import ./roster { Entry }
import ./rosters { entries_in }

// What a household may write in any column. Many of these are headings too.
const answers: List<Text> = [
  "", "未回答", "○", "公園の隣", "1丁目5番", "同意", "要支援", "携帯", "電話（日中）", "（空き家）",
  "住所（不明）", "住所（調査中）", "現住所 (要確認)", "番地（自宅は別）", "Address (moved)",
]

type Answer = Int where 0 <= it < 15

test "a row is a household's, and changes no other, whatever it answers in any column" (
  cells: List<Answer>,
  is_head: Bool,
) {
  written = List.filled_by(5, at => answers[cells.get(at) else 0]).join(",")
  row = "佐藤,{if is_head { "世帯主" } else { "" }},{written}"
  headings = "氏名,続柄,住所,電話,要支援,同意,備考"
  (above, below) = ("山田,,1-1-1,111,,○,", "林,,1-1-3,333,車椅子,○,")
  entries = entries_in("{headings}\n{above}\n{row}\n{below}")
  expect entries.map(entry => entry.name) == ["山田", "佐藤", "林"]
  expect entries.filter(entry => entry.line != 3) == entries_in("{headings}\n{above}\n\n{below}")
}

// It's tried at the top of a roster, and below lists that are as wide as it is or not.
fn expect_headings(cells: [Str]) {
  for turn in 0..cells.size {
    row = (cells[turn..].list() + cells[..turn].list()).join(",")
    for above in [
      "\n", "氏名,住所,電話,同意\n林,1-1-1,,○", "番号,氏名,住所,同意,備考\n1,林,1-1-1,○,",
    ] {
      expect sections_of("{above}\n{row}").last()?.heading?.line == 3
    }
  }
}

test "a row with a name's heading and an address's is headings, whatever their remarks" {
  for name in ["氏名", "氏名（漢字）", "お名前（ふりがな）", "世帯主", "Name (kana)"] {
    for home in ["住所", "住所（自宅）", "住所（現在）", "番地（丁目から）"] {
      expect_headings([name, home, "電話", "会費"])
    }
  }
}

const detail_headings: [Str] = [
  "氏名", "名", "Name", "住所", "町名", "番地", "建物名", "部屋番号", "人数", "電話", "携帯",
  "要支援",
]

const own_remarks: [Str] = [
  "自宅", "携帯", "固定", "本人", "世帯主", "漢字", "内容", "有無", "人", "必須", "任意", "home",
  "Mobile", " ＨＯＭＥ ",
]

const other_remarks: List<Text> = [
  "緊急連絡先", "旧", "日中", "不明", "", "本人以外", "自宅・勤務先", "自宅）（長男",
  "自宅）長男（携帯",
]

// Whichever role a column had, one of these would be read from it.
const telling_cells: List<Text> = [
  "佐藤 花子", "2-3-4", "横浜市港北区日吉2-3-4", "5", "090-0000-0009", "×",
]

type Word = Int where 0 <= it < 12
type OtherRemark = Int where 0 <= it < 9
type Telling = Int where 0 <= it < 6
data Extra { word: Word, remark: OtherRemark, cell: Telling, is_first: Bool }

test "a column with an unknown remark changes nothing that's read" (
  extras: List<Extra>,
  is_address_guessed: Bool,
) {
  var headings = "氏名,{if is_address_guessed { "自宅" } else { "住所" }},人数,電話,要支援,同意"
  var cells = "林,1-1-2,2,111,杖,○"
  without = entries_in("{headings}\n{cells}")
  for extra in extras {
    heading = "{detail_headings[extra.word]}（{other_remarks[extra.remark]}）"
    cell = telling_cells[extra.cell]
    headings = if extra.is_first { "{heading},{headings}" } else { "{headings},{heading}" }
    cells = if extra.is_first { "{cell},{cells}" } else { "{cells},{cell}" }
  }

  expect entries_in("{headings}\n{cells}") == without
}

test "a heading keeps its role with a remark that's known, and a group's with any" {
  roles = sections_of(detail_headings.join(","))[0].roles()
  expect not roles.has(:unused)
  for remark in own_remarks {
    expect sections_of(detail_headings.map(word => "{word}（{remark}）").join(","))[0].roles()
      == roles
  }

  expect sections_of("住所,班（旧）,同意（本人）")[0].roles() == [:address, :group, :unused]
}

test "like any column with no role, one with an unknown remark can object, or mark a leader" {
  entry = entries_in("氏名,住所,同意,電話（同意）,氏名（役職）\n林,1-1-1,○,×,班長")[0]
  expect entry.consent is :refused and entry.is_marked
}

test "a second list's unknown remark is heeded, even if its headings could be a household's" {
  entries =
    entries_in("氏名,住所,電話,同意\n会員名,住所（自宅）,電話（緊急連絡先）,同意\n林,1-1-1,111,○")
  expect entries == [Entry { line: 3, address: "1-1-1", consent: :everything }]
}

test "an unknown heading doesn't stop a row being headings, whichever numeral it begins with" {
  numeral = each("一", "二", "1", "２", "③", "65", "2027")
  for words in [
    "人暮らし", "人目", "年の確認日", "年度", "歳以上", "月", "番目の連絡先", " or older",
  ] {
    expect_headings(["氏名", "自宅", "同意", "{numeral}{words}"])
    expect_headings(["会員名", "住所", "会費", "{numeral}{words}"])
  }
}

test "nor does a year" { expect_headings(["氏名", "同意", "2026", "2027"]) }

// Only its number or its mark shows that such a row isn't headings.
test "a household that answers 氏名 or 住所 is known by its figures, or by its consent" {
  for cells in [
    "佐藤,1丁目5番,,要支援,氏名,",
    "佐藤,二丁目 公園の隣,,要支援,氏名,",
    "佐藤,2-1-3 グリーンコート,,要支援,名前,",
    "佐藤,2001/2/3,,要支援,氏名,",
    "佐藤,5番地の3,,,,住所",
    "佐藤,,2,要支援,氏名,",
    "佐藤,,二人,要支援,氏名,",
    "三浦,公園の隣,,要支援,○,氏名",
    "一ノ瀬,,,,×,住所",
  ] {
    expect entries_in("氏名,住所,人数,要支援,同意,備考\n{cells}").map(entry => entry.line) == [2]
  }
}
