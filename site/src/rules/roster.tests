import ./headings { Role }
import ./rosters { entries_in }

test "columns are found by their headings, in any order, and the others are ignored" {
  text = "同意\t班\tお名前\t電話（携帯）\t住所\t世帯人数\t要支援\t備考\n○\t3\t山田 花\t０９０－１\t1-2-3\t２\t杖\t会費未納"
  expect entries_in(text) == [
    Entry {
      line: 2,
      address: "1-2-3",
      name: "山田 花",
      people: "2",
      phone: "090-1",
      help: "杖",
      consent: :everything,
      group: 3,
    },
  ]
}

test "an address and a name can be spread over several columns" {
  entries = entries_in("姓,名,部屋番号,町名,丁目,番,号,建物名\n山田,花,5,桜台,1,2,3,梅荘")
  expect entries == [Entry { line: 2, address: "桜台 1 2 3 梅荘 5号室", name: "山田 花" }]
}

test "a second list brings its own columns" {
  entries = entries_in("氏名,住所,同意\n山田,1-2-3,○\nAddress\tName\tHelp\n4-5-6\t林\t○")
  expect entries == [
    Entry { line: 2, address: "1-2-3", name: "山田", consent: :everything },
    Entry { line: 4, address: "4-5-6", name: "林", help: "○" },
  ]
}

test "a heading that turns consent around isn't taken for consent" {
  for heading in ["不同意", "非公開", "同意しない", "同意（しない人は○）"] {
    expect entries_in("氏名,住所,{heading}\n山田,1-2-3,○")[0].consent == :unrecorded
  }
}

test "a household's row isn't taken for headings" {
  expect entries_in("氏名,住所\n山田,住所（不明）\n林,1-2-3").map(entry => entry.name)
    == ["山田", "林"]
  expect entries_in("氏名,住所,同意\n山田,住所（不明）,同意\n林,1-2-3,○").map(entry => entry.name)
    == ["山田", "林"]
}

test "a second list's circles aren't read as the first list's consent" {
  for headings in ["氏名,自宅住所,要支援", "会員名,住所,会費"] {
    entries = entries_in("氏名,住所,同意\n林,1-1-1,○\n{headings}\n山田,1-2-3,○")
    expect entries.map(entry => (entry.address, entry.consent))
      == [("1-1-1", :everything), ("1-2-3", :unrecorded)]
  }
}

test "a list is read the same below another, if its name or its address has a known heading" {
  (name, address) =
    each(("氏名", "住所"), ("氏名", "自宅住所"), ("会員名", "住所"), ("Name", "Home"))
  for third in ["同意", "要支援", "電話", "会費"] {
    // One known word among unknown ones might be a household's answer.
    if third == "会費" and address != "住所" { continue }
    for turn in 0..3 {
      list = [[name, address, third], ["山田", "1-2-3", "○"], ["森", "1-2-4", "×"]]
        .map(cells => (cells[turn..].list() + cells[..turn].list()).join(","))
        .join("\n")
      below = entries_in("氏名,住所,同意\n林,1-1-1,○\n{list}")[1..].list()
      expect below == entries_in("\n\n{list}")
      expect below.map(entry => entry.address) == ["1-2-3", "1-2-4"]
      expect below[0].consent == if third == "同意" { :everything } else { :unrecorded }
    }
  }
}

test "an address's heading may have a remark in a second list too" {
  for headings in [
    "氏名,住所（自宅）,電話,会費", "会員名,住所（自宅）,電話,会費", "氏名,住所（自宅）,電話,同意",
  ] {
    entries = entries_in("氏名,住所,電話,同意\n林,1-1-1,,○\n{headings}\n山田,1-2-3,,○")
    expect entries.map(entry => entry.consent)
      == [:everything, if headings.ends_with("同意") { :everything } else { :unrecorded }]
  }
}

test "a household is read, and so is the next, whichever of its answers are also headings" {
  address = each(
    "1-2-3",
    "2丁目",
    "",
    "公園の隣",
    "住所（不明）",
    "住所(確認中)",
    "番地（未定）",
    "住所（転居予定）",
  )
  for phone in ["", "携帯", "電話（なし）", "（不明）"] {
    for help in ["", "要支援"] {
      for remark in ["", "世帯主"] {
        entries = entries_in(
          "氏名,住所,電話,要支援,同意,備考\n山田,{address},{phone},{help},同意,{remark}\n林,1-1-1,,杖,○,"
        )
        expect entries.map(entry => (entry.name, entry.help))
          == [("山田", if help.is_empty() { none } else { some(Text(help)) }), ("林", "杖")]
      }
    }
  }
}

test "anything but a plain no asks for help" {
  entries = entries_in("住所,要支援\na,なし\nb,ー\nc,\nd,〇\ne,未確認")
  expect entries.map(entry => entry.help) == [none, none, none, "〇", "未確認"]
}

const plain_noes = "なし ない 無 無し 特になし 特にない 特に無し 不要 不要です いいえ 否"
  + " × ✕ ✖ ✖\u{fe0f} ☓ x Ｘ - ー / \u{ff0f} 0 ０ No none FALSE"

fn help_read_from(cell: Str) -> Text? { entries_in("住所,要支援\n1-1-1,{cell}")[0].help }

test "every plain no means no, with or without a full stop" {
  for no in plain_noes.split(' ') {
    for stop in ["", "。", "｡", ".", "．"] { expect help_read_from("{no}{stop}") is none }
  }
}

test "a no that's only part of the cell still asks for help" {
  for no in plain_noes.split(' ') {
    for cell in ["歩け{no}", "歩け{no}。", "{no}。杖", "{no}?", "{no}…", "。{no}"] {
      expect help_read_from(cell) == cell
    }
  }

  expect help_read_from("。") == "。"
}

test "every role's heading reads back as that role" {
  text = Role.all.map(role => Text(role.heading)).join(",")
  expect columns.sections_of(text)[0].roles() == Role.all.list()
}
