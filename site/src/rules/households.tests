import ./rosters { brief_roster, households_in }

fn lines_in(rows: Str) -> List<List<Int>> {
  households_in(brief_roster(rows)).map(household => household.lines())
}

test "the same name at the same door is one household, however each is spelled" {
  expect lines_in("髙橋 一郎,1-2-3\n林,1-2-4\n高橋一郎様,一丁目二番三号") == [[2, 4], [3]]
  expect lines_in("林,1-2-3 梅荘101\n林,１ー２ー３ー１０１") == [[2, 3]]
}

test "another name, another door or no name is another household" {
  expect lines_in("高橋一郎,1-2-3\n高橋二郎,1-2-3") == [[2], [3]]
  expect lines_in("林,1-2-3-101\n林,1-2-3-102") == [[2], [3]]
  expect lines_in(",1-2-3\n,1-2-3") == [[2], [3]]
}

test "unclear rows are never combined, even if they say the same thing" {
  expect lines_in("林,2丁目\n林,２丁目\n林,3丁目\n林,\n林,") == [[2], [3], [4], [5], [6]]
}

test "rows with no name stay apart, whatever their line numbers" {
  entries = [Entry { line: 1, address: "1-2-3" }, Entry { line: 1, address: "4-5-6" }]
  expect combine(unify.place_all(entries)).size == 2
}

// The claims compare names by the same key as the code, so they can't tell if it's too coarse.
test "names that only look or sound alike are different households" {
  names = [
    "高橋", "高橋一", "高橋一郎", "高橋十郎", "高橋市郎", "一郎高橋", "高梁一郎", "殿村", "村",
    "林ハル", "林バル", "林ユウ", "林ユー", "Ann Lee", "Anna Lee",
  ]
  expect lines_in(names.map(name => "{name},1-2-3").join("\n")).size == names.size
}

test "a need for help on any row counts" {
  expect households_in(brief_roster("林,1-2-3,○\n林,1-2-3,×,,杖"))[0].needs_help()
  expect not households_in(brief_roster("林,1-2-3,○,,なし"))[0].needs_help()
}
