import ./columns { sections_of }
import ./rosters { details_of, doors_on, entries_in, papers_in }

// What a heading looks like, and the role that its column is read with.
fn roles_for(cell: Str) -> (Role?, Role) {
  heading = parse(cell)
  (heading.looks_like, heading.read_as())
}

test roles_for {
  "電話"               => (:phone, :phone)
  "電 話（携帯）"      => (:phone, :phone)
  "電話（緊急連絡先）" => (:phone, :unused)
  "電話（自宅）長男"   => (:phone, :unused)
  "電話（自宅"         => (:phone, :unused)
  "電話（不明）"       => (none, :unused)
  "電話【自宅】"       => (none, :unused)
  "班（旧）"           => (:group, :group)
  "同意（本人）"       => (:unused, :unused)
  "(不使用)"           => (:unused, :unused)
  "会費"               => (none, :unused)
}

test "every role's heading reads back as that role" {
  text = Role.all.map(role => Text(role.heading)).join(",")
  expect columns.sections_of(text)[0].roles() == Role.all.list()
}

test "a heading that turns consent around isn't taken for consent" {
  for heading in ["不同意", "非公開", "同意しない", "同意（しない人は○）"] {
    expect entries_in("氏名,住所,{heading}\n山田,1-2-3,○")[0].consent == :unrecorded
  }
}

const detail_headings: [Str] = [
  "氏名", "名", "Name", "住所", "町名", "番地", "建物名", "部屋番号", "人数", "電話", "携帯",
  "要支援",
]

const own_remarks: [Str] = [
  "自宅", "携帯", "固定", "本人", "世帯主", "漢字", "内容", "有無", "人", "必須", "任意", "home",
  "Mobile", " ＨＯＭＥ ",
]

test "a heading keeps its role with a remark that's known, and a group's with any" {
  roles = sections_of(detail_headings.join(","))[0].roles()
  expect not roles.has(:unused)
  for remark in own_remarks {
    expect sections_of(detail_headings.map(word => "{word}（{remark}）").join(","))[0].roles()
      == roles
  }

  expect sections_of("住所,班（旧）,同意（本人）")[0].roles() == [:address, :group, :unused]
}

test "a household's own details are printed, under headings with remarks that are known" {
  headings = "氏名（漢字）,住所（自宅）,電話（自宅）,電話（携帯）,要支援（内容）,同意"
  papers = papers_in("{headings}\n山田,1-1-1,03-0000-0001,090-0000-0001,杖,○")
  expect doors_on(papers).map(door => (door.0, details_of(door.1)))
    == [("1-1-1", "山田|03-0000-0001 / 090-0000-0001|杖")]
}

const other_remarks: List<Text> = [
  "緊急連絡先", "旧", "日中", "不明", "", "本人以外", "自宅・勤務先", "自宅）（長男",
  "自宅）長男（携帯",
]

// Whichever role a column had, one of these would be read from it.
const telling_cells: List<Text> = [
  "佐藤 花子", "2-3-4", "横浜市港北区日吉2-3-4", "5", "090-0000-0009", "×",
]

type Word = Int where 0 <= it < 12
type OtherRemark = Int where 0 <= it < 9
type Telling = Int where 0 <= it < 6
data Extra { word: Word, remark: OtherRemark, cell: Telling, is_first: Bool }

test "a column with an unknown remark changes nothing that's read" (
  extras: List<Extra>,
  is_address_guessed: Bool,
) {
  var headings = "氏名,{if is_address_guessed { "自宅" } else { "住所" }},人数,電話,要支援,同意"
  var cells = "林,1-1-2,2,111,杖,○"
  without = entries_in("{headings}\n{cells}")
  for extra in extras {
    heading = "{detail_headings[extra.word]}（{other_remarks[extra.remark]}）"
    cell = telling_cells[extra.cell]
    headings = if extra.is_first { "{heading},{headings}" } else { "{headings},{heading}" }
    cells = if extra.is_first { "{cell},{cells}" } else { "{cells},{cell}" }
  }

  expect entries_in("{headings}\n{cells}") == without
}
