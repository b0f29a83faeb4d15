test "a corrected address replaces all the address cells of its row" {
  text = "氏名,住所,建物名,同意\n山田,1-2,梅荘,○\n林"
  expect with_address(text, 2, "1-2-3 梅荘5号")
    == "氏名,住所,建物名,同意\n山田,1-2-3 梅荘5号,,○\n林"

  // A line that has no separator yet is given tabs.
  expect with_address(text, 3, "4-5-6") == "氏名,住所,建物名,同意\n山田,1-2,梅荘,○\n林\t4-5-6\t\t"
}

test "correcting a short row's address neither gives it consent nor takes away its objection" {
  expect with_address("氏名,住所,電話,同意,要支援\n林,2丁目,×,あり", 2, "2-1-1").lines()[1]
    == "林,2-1-1,×,あり?,"
  expect with_address("氏名,住所,電話,同意\n林,×", 2, "2-1-1").lines()[1] == "林,2-1-1,,?"
}

test "a list that has no address column is given one" {
  text = "氏名,住所,同意\n林,1-1-1,○\n同意,氏名\n×,林\n○,森"
  expect with_address(text, 4, "1-1-1").lines()[2..] == ["同意,氏名,住所", "×,林,1-1-1", "○,森,"]
}

test "a ditto keeps its meaning when the row above it changes or goes" {
  text = "氏名,住所\n岡,1-1-1\n林,2丁目\n森,同上"
  expect without_line(text, 3) == "氏名,住所\n岡,1-1-1\n森,2丁目(同上)"
  expect with_address(text, 3, "2-2-2") == "氏名,住所\n岡,1-1-1\n林,2-2-2\n森,2丁目(同上)"
}

const pieces: List<Text> = [
  "氏名", "住所", "同意", "林", "1-1-1", "2丁目", "同上", "○", ",", ",", "\t", "、", "\"", "\n",
  "\n",
]

type Piece = Int where 0 <= it < 15

test "no jumble of a roster makes a correction panic" (jumble: List<Piece>, typed: List<Piece>) {
  text = jumble.map(piece => pieces[piece]).join("")
  address = typed.map(piece => pieces[piece]).join("").replace("\n", "")
  for household in households_of(text) {
    _ = place_with(text, household, address)
    _ = remove(text, household)
  }

  for section in columns.sections_of(text) {
    _ = columns.with_role(text, section, section.roles.size - 1, :help)
  }
}

// Line 4 is unclear, but without it nothing vouches for 桜台, and the no's address is unclear too.
test "a row isn't removed if a no's door depends on it" {
  text = """
    氏名,住所,電話,同意
    山田 太郎,1-2-3,111,○
    山田,桜台1-2-3,,×
    林,桜台1-2-5-101,,
    森,1-2-5 梅荘102,,
    岡,1-2-5 松荘102,,
    """
  all = households_of(text)
  expect all[0].shared(:phone).is_empty() and all[2].place is :unclear(_)
  expect remove(text, all[2]) is none
}
