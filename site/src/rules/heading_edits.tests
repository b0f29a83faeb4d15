import ./roster { Entry }
import ./rosters { entries_in }

test "choosing a column's role writes its heading" {
  text = "山田,1-2-3,○"
  headed = with_role(text, sections_of(text)[0], 2, :consent)
  expect headed == "氏名,住所,同意\n山田,1-2-3,○"
  unnamed = with_role(headed, sections_of(headed)[0], 0, :unused)
  expect entries_in(unnamed) == [Entry { line: 2, address: "1-2-3", consent: :everything }]
}

test "headings stay headings whichever role is chosen for a column" {
  for text in [
    "氏名,自宅住所,同意\n山田,1-2-3,○", "会員名,住所,会費\n山田,1-2-3,○", "氏名,同意\n山田,×",
  ] {
    section = sections_of(text)[0]
    for column in 0..section.columns.size {
      if not can_change(section, column) { continue }
      for role in Role.all {
        changed = sections_of(with_role(text, section, column, role))[0]
        expect changed.rows == section.rows and changed.columns[column].role == role
      }
    }
  }
}

test "a list keeps its headings and its rows, whichever role is chosen beside an unknown remark" {
  for headings in [
    "氏名（ふりがな）,住所（現在）,電話,同意",
    "氏名（漢字）,住所（現在）,電話（日中）,同意",
    "会員名,住所（自宅）,電話（日中）,同意",
  ] {
    text = "氏名,住所,電話,同意\n林,1-1-1,,○\n{headings}\n山田,1-2-3,111,○"
    section = sections_of(text)[1]
    for column in 0..section.columns.size {
      if not can_change(section, column) { continue }
      for role in Role.all {
        changed = with_role(text, section, column, role)
        expect entries_in(changed).map(entry => entry.line) == [2, 4]
        expect sections_of(changed)[1].columns[column].role == role
      }
    }
  }
}

test "a long row's last cell doesn't become its address when its list is given an address column" {
  text = "氏名,同意,住所（緊急連絡先）\n山田, 太郎,○,2-3-4"
  expect entries_in(with_address_column(text, sections_of(text)[0]))[0].address == ""
}
