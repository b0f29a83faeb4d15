import ./roster { Entry }
import ./rosters { doors_on, entries_in, nothing, papers_in }
import ./sharing { Shared }

test "a second list brings its own columns" {
  entries = entries_in("氏名,住所,同意\n山田,1-2-3,○\nAddress\tName\tHelp\n4-5-6\t林\t○")
  expect entries == [
    Entry { line: 2, address: "1-2-3", name: "山田", consent: :everything },
    Entry { line: 4, address: "4-5-6", name: "林", help: "○" },
  ]
}

test "like any column with no role, one with an unknown remark can object, or mark a leader" {
  entry = entries_in("氏名,住所,同意,電話（同意）,氏名（役職）\n林,1-1-1,○,×,班長")[0]
  expect entry.consent is :refused and entry.is_marked
}

test "a contact's address is no part of the household's, and isn't guessed to be it" {
  after = papers_in("氏名,住所,同意,住所（緊急連絡先）\n林,1-1-2,×,横浜市港北区日吉2-3-4")
  expect doors_on(after) == [("1-1-2", nothing)]

  before = papers_in("氏名,住所（緊急連絡先）,自宅,同意\n林,2-3-4,1-1-2,○")
  expect doors_on(before) == [("1-1-2", Shared { ..nothing, names: ["林"] })]
}
