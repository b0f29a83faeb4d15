import ./objectors { Filed }
import ./papers { Papers }
import ./rosters { households_in, papers_in, phones_on }

test "a corrected address replaces all the address cells of its row" {
  text = "氏名,住所,建物名,同意\n山田,1-2,梅荘,○\n林"
  expect with_address(text, 2, "1-2-3 梅荘5号")
    == "氏名,住所,建物名,同意\n山田,1-2-3 梅荘5号,,○\n林"

  // A line that has no separator yet is given tabs.
  expect with_address(text, 3, "4-5-6") == "氏名,住所,建物名,同意\n山田,1-2,梅荘,○\n林\t4-5-6\t\t"
}

test "correcting a short row's address neither gives it consent nor takes away its objection" {
  expect with_address("氏名,住所,電話,同意,要支援\n林,2丁目,×,あり", 2, "2-1-1").lines()[1]
    == "林,2-1-1,×,あり?,"
  expect with_address("氏名,住所,電話,同意\n林,×", 2, "2-1-1").lines()[1] == "林,2-1-1,,?"
}

test "a list that has no address column is given one" {
  text = "氏名,住所,同意\n林,1-1-1,○\n同意,氏名\n×,林\n○,森"
  expect with_address(text, 4, "1-1-1").lines()[2..] == ["同意,氏名,住所", "×,林,1-1-1", "○,森,"]
}

test "a ditto keeps its meaning when the row above it changes or goes" {
  text = "氏名,住所\n岡,1-1-1\n林,2丁目\n森,同上"
  expect without_line(text, 3) == "氏名,住所\n岡,1-1-1\n森,2丁目(同上)"
  expect with_address(text, 3, "2-2-2") == "氏名,住所\n岡,1-1-1\n林,2-2-2\n森,2丁目(同上)"
}

test "a ditto of a ditto that stands for nothing doesn't follow a correction" {
  expect with_address("氏名,住所\n林,同上\n森,同上", 2, "2-2-2") == "氏名,住所\n林,2-2-2\n森,同上?"
}

test "a short row's number doesn't become a group when its address is corrected" {
  expect with_address("氏名,住所,班,人数,同意\n佐藤,1丁目,7,×", 2, "1-1-2").lines()[1]
    == "佐藤,1-1-2,7?,×,?"
}

test "a ditto for the group is written out when the row above it goes" {
  expect without_line("班,住所\n1,1-1-1\n2班,2丁目\n同上,1-1-3", 3) == "班,住所\n1,1-1-1\n2班,1-1-3"
  expect without_line("班,住所\n1,1-1-1\n,2丁目\n同上,1-1-3", 3) == "班,住所\n1,1-1-1\n同上?,1-1-3"
}

table GroupCell | written: Str {
  first         | "1"
  second        | "第二班"
  blank         | ""
  words         | "桜"
  ditto         | "同上"
  mark          | "\u{3003}"
}

table Width | ending: Str {
  whole     | ","
  short     | ""
  long      | ",,"
}

data Member { group: GroupCell, width: Width, is_clear: Bool }
type FewMembers = List<Member> where it.size <= 6

fn groups_by_name(text: Str) -> Map<Text, Int?> {
  Map.of(households_in(text), household => {
    (Text(household.name()), household.entries[0].group.map(number => Int(number)))
  })
}

test "no correction or removal changes what any row's group cell gives" (members: FewMembers) {
  var text = "氏名,住所,班,備考"
  for at, one in members {
    address = if one.is_clear { "1-1-{at + 1}" } else { "2丁目" }
    text.add("\n住民{at},{address},{one.group.written}{one.width.ending}")
  }

  before = groups_by_name(text)
  for household in households_in(text) {
    if household.place is :clear(_) { continue }
    removed = remove(text, household) else panic("it holds nobody back")
    for changed in [removed, readdress(text, household, "2-2-2")] {
      for name, group in groups_by_name(changed) { expect group == before[name] }
    }
  }
}

// These are few, so that rows often say the same.
table Surname | written: Str {
  sato        | "佐藤"
  hayashi     | "林"
  repeated    | "同上"
}

table Home | written: Str {
  no_room  | "2-1-3 グリーンコート"
  spelled  | "２－１－３ グリーンコート"
  room     | "2-1-3 グリーンコート201"
  repeated | "同上"
}

type FewFamilies = List<(Surname, Home)> where it.size <= 6

// Each row has a phone of its own, by which it's known wherever its line moves.
fn doors_by_phone(text: Str) -> Map<Text, Text?> {
  var doors = Map<Text, Text?>()
  for household in households_in(text) {
    for entry in household.entries {
      doors[entry.phone] = household.place.address().map(door => door.label())
    }
  }

  doors
}

test "correcting or removing an unclear row moves or removes no other" (families: FewFamilies) {
  var text = "氏名,住所,電話"
  for at, (name, home) in families { text.add("\n{name.written},{home.written},{at}") }

  before = doors_by_phone(text)
  for household in households_in(text) {
    if household.place is :clear(_) { continue }
    phone = household.entries[0].phone
    var expected = copy before
    expected[phone] = "2-1-3 グリーンコート 101"
    expect doors_by_phone(readdress(text, household, "2-1-3 グリーンコート101")) == expected

    _ = expected.swap_remove(phone)
    expect doors_by_phone(remove(text, household) else panic("it holds nobody back")) == expected
  }
}

const pieces: List<Text> = [
  "氏名", "住所", "同意", "林", "1-1-1", "2丁目", "同上", "○", ",", ",", "\t", "、", "\"", "\n",
  "\n",
]

type Piece = Int where 0 <= it < 15

test "no jumble of a roster makes a correction panic" (jumble: List<Piece>, typed: List<Piece>) {
  text = jumble.map(piece => pieces[piece]).join("")
  address = typed.map(piece => pieces[piece]).join("").replace("\n", "")
  for household in households_in(text) {
    _ = place_with(text, household, address)
    _ = remove(text, household)
  }

  for section in columns.sections_of(text) {
    _ = heading_edits.with_role(text, section, section.columns.size - 1, :help)
  }
}

// Line 4 is unclear, but without it nothing vouches for 桜台, and the no's address is unclear too.
test "a row isn't removed if a no's door depends on it" {
  text = """
    氏名,住所,電話,同意
    山田 太郎,1-2-3,111,○
    山田,桜台1-2-3,,×
    林,桜台1-2-5-101,,
    森,1-2-5 梅荘102,,
    岡,1-2-5 松荘102,,
    """
  all = households_in(text)
  expect sharing.values_of(all[0], :phone).is_empty() and all[2].place is :unclear(_)
  expect remove(text, all[2]) is none
}

fn quotes_on(papers: Papers) -> Int { papers.unclear.count(line => not line.as_written.is_empty()) }

fn expect_no_more_after_removal(text: Str) {
  before = papers_in(text)
  for household in households_in(text) {
    if household.place is :clear(_) { continue }
    after = papers_in(remove(text, household) else continue)
    expect phones_on(after).all(phone => phones_on(before).has(phone))
    expect quotes_on(after) <= quotes_on(before)
  }
}

type FewFiled = List<Filed> where it.size <= 6

test "removing an unclear household never prints more of anyone else" (rows: FewFiled) {
  lines = List.filled_by(rows.size, at => {
    "{rows[at].name.written},{rows[at].home.written},{at},{rows[at].answer.cell}"
  })

  expect_no_more_after_removal("氏名,住所,電話,同意\n{lines.join("\n")}")
}

test "a removal prints no more of anyone else where other rows settle towns and buildings" {
  addresses = ["1-2-3", "桜台1-2-3", "練馬区桜台1-2-3", "大阪市桜台1-2-4", "桜台1-2-5-101", "3-1-1"]
  others =
    each("森,1-2-5 梅荘102,,\n岡,1-2-5 松荘102,,", "森,練馬区桜台1-2-6,,\n岡,大阪市桜台1-2-7,,")
  for (yes, no) in addresses.flat_map(a => addresses.map(b => (a, b))) {
    for third in addresses {
      expect_no_more_after_removal(
        "氏名,住所,電話,同意\n山田 太郎,{yes},111,○\n山田,{no},,×\n林,{third},,\n{others}"
      )
    }
  }
}
