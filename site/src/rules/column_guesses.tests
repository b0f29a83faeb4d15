import ./roster { Entry }
import ./rosters { entries_in }

test "without headings, consent is never guessed" {
  entries = entries_in("1,山田 花,1-2-3,03-0000-0001,○\n2,林 実,一丁目二番四号,,○")
  expect entries == [
    Entry { line: 1, address: "1-2-3", name: "山田 花", phone: "03-0000-0001" },
    Entry { line: 2, address: "一丁目二番四号", name: "林 実" },
  ]
}

test "a mark isn't taken for a name when the columns are guessed" {
  for text in ["班長,山田,1-1-1\n班長,佐藤,1-1-1", "林,1-1-1,班長\n山田,1-1-2,班長"] {
    expect entries_in(text).map(entry => Entry { ..entry, is_marked: false })
      == entries_in(text.replace("班長", ""))
  }
}
