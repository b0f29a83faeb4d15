import ./columns { sections_of }
import ./roster { Entry }
import ./rosters { details_of, doors_on, entries_in, nothing, papers_in, unclear_on }

test "a household's row isn't taken for headings" {
  expect entries_in("氏名,住所\n山田,住所（不明）\n林,1-2-3").map(entry => entry.name)
    == ["山田", "林"]
  expect entries_in("氏名,住所,同意\n山田,住所（不明）,同意\n林,1-2-3,○").map(entry => entry.name)
    == ["山田", "林"]
}

test "a household is read, and so is the next, whichever of its answers are also headings" {
  address = each(
    "1-2-3",
    "2丁目",
    "",
    "公園の隣",
    "住所（不明）",
    "住所(確認中)",
    "番地（未定）",
    "住所（転居予定）",
  )
  for phone in ["", "携帯", "電話（なし）", "（不明）"] {
    for help in ["", "要支援"] {
      for remark in ["", "世帯主"] {
        entries = entries_in(
          "氏名,住所,電話,要支援,同意,備考\n山田,{address},{phone},{help},同意,{remark}\n林,1-1-1,,杖,○,"
        )
        expect entries.map(entry => (entry.name, entry.help))
          == [("山田", if help.is_empty() { none } else { some(Text(help)) }), ("林", "杖")]
      }
    }
  }
}

// What a household may write in any column. Many of these are headings too.
const answers: List<Text> = [
  "", "未回答", "○", "公園の隣", "1丁目5番", "同意", "要支援", "携帯", "電話（日中）", "（空き家）",
  "住所（不明）", "住所（調査中）", "現住所 (要確認)", "番地（自宅は別）", "Address (moved)",
]

type Answer = Int where 0 <= it < 15

test "a row is a household's, and changes no other, whatever it answers in any column" (
  cells: List<Answer>,
  is_head: Bool,
) {
  written = List.filled_by(5, at => answers[cells.get(at) else 0]).join(",")
  row = "佐藤,{if is_head { "世帯主" } else { "" }},{written}"
  headings = "氏名,続柄,住所,電話,要支援,同意,備考"
  (above, below) = ("山田,,1-1-1,111,,○,", "林,,1-1-3,333,車椅子,○,")
  entries = entries_in("{headings}\n{above}\n{row}\n{below}")
  expect entries.map(entry => entry.name) == ["山田", "佐藤", "林"]
  expect entries.filter(entry => entry.line != 3) == entries_in("{headings}\n{above}\n\n{below}")
}

// Only its number or its mark shows that such a row isn't headings.
test "a household that answers 氏名 or 住所 is known by its figures, or by its consent" {
  for cells in [
    "佐藤,1丁目5番,,要支援,氏名,",
    "佐藤,二丁目 公園の隣,,要支援,氏名,",
    "佐藤,2-1-3 グリーンコート,,要支援,名前,",
    "佐藤,2001/2/3,,要支援,氏名,",
    "佐藤,5番地の3,,,,住所",
    "佐藤,,2,要支援,氏名,",
    "佐藤,,二人,要支援,氏名,",
    "三浦,公園の隣,,要支援,○,氏名",
    "一ノ瀬,,,,×,住所",
  ] {
    expect entries_in("氏名,住所,人数,要支援,同意,備考\n{cells}").map(entry => entry.line) == [2]
  }
}

// It's tried at the top of a roster, and below lists that are as wide as it is or not.
fn expect_headings(cells: [Str]) {
  for turn in 0..cells.size {
    row = (cells[turn..].list() + cells[..turn].list()).join(",")
    for above in [
      "\n", "氏名,住所,電話,同意\n林,1-1-1,,○", "番号,氏名,住所,同意,備考\n1,林,1-1-1,○,",
    ] {
      expect sections_of("{above}\n{row}").last()?.heading?.line == 3
    }
  }
}

test "a row with a name's heading and an address's is headings, whatever their remarks" {
  for name in ["氏名", "氏名（漢字）", "お名前（ふりがな）", "世帯主", "Name (kana)"] {
    for home in ["住所", "住所（自宅）", "住所（現在）", "番地（丁目から）"] {
      expect_headings([name, home, "電話", "会費"])
    }
  }
}

test "an unknown heading doesn't stop a row being headings, whichever numeral it begins with" {
  numeral = each("一", "二", "1", "２", "③", "65", "2027")
  for words in [
    "人暮らし", "人目", "年の確認日", "年度", "歳以上", "月", "番目の連絡先", " or older",
  ] {
    expect_headings(["氏名", "自宅", "同意", "{numeral}{words}"])
    expect_headings(["会員名", "住所", "会費", "{numeral}{words}"])
  }
}

test "a year doesn't stop a row being headings" {
  expect_headings(["氏名", "同意", "2026", "2027"])
}

test "a second list's circles aren't read as the first list's consent" {
  for headings in ["氏名,自宅住所,要支援", "会員名,住所,会費"] {
    entries = entries_in("氏名,住所,同意\n林,1-1-1,○\n{headings}\n山田,1-2-3,○")
    expect entries.map(entry => (entry.address, entry.consent))
      == [("1-1-1", :everything), ("1-2-3", :unrecorded)]
  }
}

test "a list is read the same below another, if its name or its address has a known heading" {
  (name, address) =
    each(("氏名", "住所"), ("氏名", "自宅住所"), ("会員名", "住所"), ("Name", "Home"))
  for third in ["同意", "要支援", "電話", "会費"] {
    // One known word among unknown ones might be a household's answer.
    if third == "会費" and address != "住所" { continue }
    for turn in 0..3 {
      list = [[name, address, third], ["山田", "1-2-3", "○"], ["森", "1-2-4", "×"]]
        .map(cells => (cells[turn..].list() + cells[..turn].list()).join(","))
        .join("\n")
      below = entries_in("氏名,住所,同意\n林,1-1-1,○\n{list}")[1..].list()
      expect below == entries_in("\n\n{list}")
      expect below.map(entry => entry.address) == ["1-2-3", "1-2-4"]
      expect below[0].consent == if third == "同意" { :everything } else { :unrecorded }
    }
  }
}

test "an address's heading may have a remark in a second list too" {
  for headings in [
    "氏名,住所（自宅）,電話,会費", "会員名,住所（自宅）,電話,会費", "氏名,住所（自宅）,電話,同意",
  ] {
    entries = entries_in("氏名,住所,電話,同意\n林,1-1-1,,○\n{headings}\n山田,1-2-3,,○")
    expect entries.map(entry => entry.consent)
      == [:everything, if headings.ends_with("同意") { :everything } else { :unrecorded }]
  }
}

test "a second list's unknown remark is heeded, even if its headings could be a household's" {
  entries =
    entries_in("氏名,住所,電話,同意\n会員名,住所（自宅）,電話（緊急連絡先）,同意\n林,1-1-1,111,○")
  expect entries == [Entry { line: 3, address: "1-1-1", consent: :everything }]
}

test "a second list's no counts if one of its headings begins with a numeral" {
  first = "氏名,住所,電話,同意,備考\n山田,1-1-1,090-0000-0001,○,"
  second = "氏名,自宅,電話,一人暮らし,同意\n林,1-1-2,090-0000-0002,○,×"
  papers = papers_in("{first}\n{second}")
  expect doors_on(papers).map(door => (door.0, details_of(door.1)))
    == [("1-1-1", "山田|090-0000-0001"), ("1-1-2", "")]
  expect papers.unclear.is_empty()

  agreed = "氏名,住所,電話,同意\n林 花子,1-1-2,090-0000-0002,○"
  refused = papers_in("{agreed}\n氏名,同意,2027年の確認日,備考\n林 花子,×,1月5日,")
  expect doors_on(refused) == [("1-1-2", nothing)]
  expect unclear_on(refused) == [(4, "?-?-?", nothing)]
}
