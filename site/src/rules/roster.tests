import ./rosters { entries_in }

test "columns are found by their headings, in any order, and the others are ignored" {
  text = "同意\t班\tお名前\t電話（携帯）\t住所\t世帯人数\t要支援\t備考\n○\t3\t山田 花\t０９０－１\t1-2-3\t２\t杖\t会費未納"
  expect entries_in(text) == [
    Entry {
      line: 2,
      address: "1-2-3",
      name: "山田 花",
      people: "2",
      phone: "090-1",
      help: "杖",
      consent: :everything,
      group: 3,
    },
  ]
}

test "an address and a name can be spread over several columns" {
  entries = entries_in("姓,名,部屋番号,町名,丁目,番,号,建物名\n山田,花,5,桜台,1,2,3,梅荘")
  expect entries == [Entry { line: 2, address: "桜台 1 2 3 梅荘 5号室", name: "山田 花" }]
}

test "anything but a plain no asks for help" {
  entries = entries_in("住所,要支援\na,なし\nb,ー\nc,\nd,〇\ne,未確認")
  expect entries.map(entry => entry.help) == [none, none, none, "〇", "未確認"]
}

const plain_noes = "なし ない 無 無し 特になし 特にない 特に無し 不要 不要です いいえ 否"
  + " × ✕ ✖ ✖\u{fe0f} ☓ x Ｘ - ー / \u{ff0f} 0 ０ No none FALSE"

fn help_read_from(cell: Str) -> Text? { entries_in("住所,要支援\n1-1-1,{cell}")[0].help }

test "every plain no means no, with or without a full stop" {
  for no in plain_noes.split(' ') {
    for stop in ["", "。", "｡", ".", "．"] { expect help_read_from("{no}{stop}") is none }
  }
}

test "a no that's only part of the cell still asks for help" {
  for no in plain_noes.split(' ') {
    for cell in ["歩け{no}", "歩け{no}。", "{no}。杖", "{no}?", "{no}…", "。{no}"] {
      expect help_read_from(cell) == cell
    }
  }

  expect help_read_from("。") == "。"
}
