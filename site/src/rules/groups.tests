import ./headings { Role }
import ./roster { Entry }
import ./rosters { entries_in }

// The group that each row gives, or 0 for none.
fn given_in(text: Str) -> List<Int> { entries_in(text).map(entry => Int(entry.group else 0)) }

test "a group's column is known by its heading, and never guessed" {
  for heading in ["班", "班名", "班番号", "Group", "班（新）"] {
    expect given_in("氏名,住所,{heading}\n林,1-1-1,3班") == [3]
  }

  expect given_in("氏名,住所,班長\n林,1-1-1,3班") == [0]
  expect given_in("林,1-1-1,3班\n森,1-1-2,4班") == [0, 0]
}

test "a group's heading helps to tell a list's headings from a household" {
  expect given_in("氏名,住所,同意\n森,1-1-2,○\n班,氏名,自宅\n3,林,1-1-1") == [0, 3]
}

test "only a list's leftmost group column is read, even where it's blank" {
  expect given_in("班,住所,班名\n1,1-1-1,2\n,1-1-2,2\n住所,班\n1-1-3,4") == [1, 0, 4]
}

test "a ditto repeats the group that the row above gives, and a blank doesn't" {
  expect given_in("班,住所\n同上,a\n3,b\n\u{3003},c\n同上,d\n,e\n同上,f\n4,g\n班,住所\n同上,h")
    == [0, 3, 3, 3, 0, 0, 4, 0]
}

test "a row with too many or too few cells gives no group, and passes none on" {
  expect given_in("班,住所,備考\n1,a,\n2,b\n同上,c,\n3,d,,\n同上,e,\n4,f,\n同上,g\n同上,h,")
    == [1, 0, 0, 0, 0, 4, 0, 0]
}

test "a no still counts in a group column whose heading is about consent" {
  expect entries_in("住所,同意,班（同意者のみ）\n1-1-1,○,×")[0].consent == :refused
}

const other_headings: [Str] = ["氏名", "住所", "部屋番号", "人数", "電話", "要支援", "同意", "備考"]
const other_cells: [Str] = ["健二", "1-2-3", "", "2", "111", "あり", "○", "入院中"]

// 区分 is a heading that the page doesn't know. Each row is followed by one of dittos.
test "a group's column changes nothing else that's read, wherever it is and whichever cell slips" {
  cell = each("3", "○", "×", "\u{3003}")
  for at in 0..=other_cells.size {
    var headings = other_headings.list(), whole = other_cells.list()
    headings.insert(at, "班")
    whole.insert(at, cell)
    var text = headings.join(",")
    for column in 0..whole.size {
      (before, after) = (whole[..column].list(), whole[column + 1..].list())
      for row in [
        whole,
        before,
        before + after,
        whole[..column + 1].list() + whole[column..].list(),
      ] {
        text.add("\n{row.join(",")}\n{whole.map(_ => "同上").join(",")}")
      }
    }

    expect entries_in(text).map(entry => Entry { ..entry, group: none })
      == entries_in(text.replace("班", "区分"))
  }
}

test "世帯主 in a group's column doesn't make a household's row into headings" {
  entries = entries_in("氏名,住所,同意,班\n山田,住所（転居予定）,同意,世帯主\n林,1-1-1,○,2")
  expect entries.map(entry => entry.name) == ["山田", "林"]
}

fn marked_in(text: Str) -> List<Int> {
  entries_in(text).filter(entry => entry.is_marked).map(entry => entry.line)
}

test "a leader's mark counts in any column with no role, and in no other" {
  for heading in ["備考", "役職", "班長", "同意日", "", "(不使用)"] {
    expect marked_in("班,住所,{heading},メモ\n1,1-1-1,,\n1,1-1-2,班長,入院中") == [3]
  }

  for role in Role.all {
    expect marked_in("班,住所,{role.heading}\n1,1-1-1,班長").is_empty() == (role is not :unused)
  }
}

test "neither a circle under 班長 nor a ditto below a leader's mark marks a leader" {
  expect marked_in("班,住所,班長\n1,1-1-1,○\n2,1-1-2,組長\n3,1-1-3,同上\n4,1-1-4,\u{3003}") == [3]
}
