import ./corrections
import ./rosters { households_in }

const headings = "班,氏名,住所,備考"

fn leaders_in(text: Str) -> List<Text> {
  of(households_in(text)).map((number, household) => "{number} {household.name()}").sorted()
}

fn leading(rows: Str) -> List<Text> { leaders_in("{headings}\n{rows}") }

test leading {
  "1,林,1-1-1,\n1,森,1-1-2,班長\n2,岡,1-1-3,組長" => ["1 森", "2 岡"]
  // It's the first line that counts, and not the first household or door.
  "1,林,1-1-1,\n1,森,1-1-2,班長\n1,林,1-1-1,班長" => ["1 森"]
  // It's the marked row's own group, and not its household's or its door's.
  "1,林,1-1-1,\n2,林,1-1-1,班長"                  => ["2 林"]
  "1,林,1-1-1,\n,林,1-1-1,班長"                   => []
  "1,林,1-1-1,班長\n2,林,1-1-1,班長"              => ["1 林", "2 林"]
  "3,林,1-1-1,\n同上,森,2丁目,班長"               => ["3 森"]
  // A row with too many cells gives no group.
  "1,林,1-1-1,班長,\n1,森,1-1-2,班長"             => ["1 森"]
}

test "correcting a leader's address keeps them, and removing them leaves the next marked row" {
  text = "{headings}\n1,林,2丁目,班長\n1,森,1-1-2,班長"
  first = households_in(text)[0]
  expect leaders_in(corrections.readdress(text, first, "2-2-2")) == ["1 林"]
  expect corrections.remove(text, first).map(rest => leaders_in(rest)) == ["1 森"]
}

test "a short row doesn't become a leader when its address is corrected" {
  text = "{headings},メモ\n1,林,2丁目,班長"
  expect leaders_in(corrections.readdress(text, households_in(text)[0], "2-2-2")).is_empty()
}
