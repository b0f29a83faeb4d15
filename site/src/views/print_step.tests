import test_tabs { BrowserTab, css }
import ../helpers {
  go, missing_groups, mixed_door, open_grouped, open_sample, open_with, set_teams, three_groups,
  usual_headings,
}

with test_tabs

// Everything that has no consent has "hush" in it. The stops take 10, 10, 3, 3 and 10 minutes, so
// two teams part after 1-1-5 101.
fn open_papers() -> BrowserTab {
  tab = open_with([
    "Eto,1-2-1,5,090-5,,name and people only",
    "hush-d,1-1-5 梅荘201,hush,hush,,",
    "Abe,1-1-2,1,090-1,cane,○",
    "Baba,1-1-5 梅荘101,hush,hush,hush,氏名のみ",
    "hush-f,1-2-9,hush,hush,,○",
    "hush-f,１－２－９,hush,hush,hush,×",
    "Goto,2丁目5番,2,090-7,,○",
    "hush-h,2-5-1 hush,hush,hush,hush,保留",
  ])
  set_teams(tab, 2)
  tab.click("Next: Print")
  tab
}

test "each sheet has its round's doors in order, and the details that were agreed to" {
  tab = open_papers()
  expect tab.texts(css(".sheet h2")) == ["Round A", "Round B"]
  expect tab.texts(css(".sheet .detail"))
    == ["2 households, 1-1-2 to 1-1-5 101", "3 households, 1-1-5 201 to 1-2-9"]
  expect tab.texts(css(".sheet .block-start"))
    == ["District 1, block 1", "District 1, block 1", "District 1, block 2"]
  expect tab.texts(css(".sheet .ending")) == ["End of round A", "End of round B"]
  expect tab.texts(css(".sheet td.stop")) == ["A1", "A2", "B1", "B2", "B3"]
  expect tab.texts(css(".sheet td.where"))
    == ["1-1-2", "1-1-5 101 梅荘", "1-1-5 201 梅荘", "1-2-1", "1-2-9"]
  expect tab.texts(css(".sheet .who"))
    == ["Abe 1 person · 090-1 Needs help cane", "Baba", "", "Eto 5 people", ""]
}

test "every need for help that was agreed to is on every paper that has the household" {
  tab = open_with([
    "Abe,1-1-2,,,cane,help only",
    "Abe,1-1-2,,,oxygen,○",
    "Goto,2丁目5番,,,deaf,help only",
  ])
  go(tab, "Print")
  expect tab.texts(css(".sheet .who")) == ["Needs help cane / oxygen"]
  expect tab.texts(css(".everyone .who")) == ["Needs help cane / oxygen"]
  expect tab.texts(css(".unclear .who")) == ["Needs help deaf"]
}

test "nothing without consent is on any paper, and nor is a round's time" {
  tab = open_papers()
  expect tab.has_text(css(".papers"), "Abe")
  expect not tab.has_text(css(".papers"), "hush")
  expect not tab.has_text(css(".papers"), " min")
}

test "someone who withdraws without giving their room is on no paper, but keeps their time" {
  tab = open_with(["山田 太郎,1-2-3 梅荘101,2,090-1111-2222,杖,○", "山田 太郎,1-2-3 梅荘,,,,×"])
  go(tab, "Print")
  expect tab.texts(css(".step-result"))
    == ["2 rows", "1 unclear", "2 households", "1 round, 10 min", "1 check sheet"]
  expect tab.texts(css(".papers td.stop")) == ["A1", "A1", "3"]
  expect tab.texts(css(".papers td.where b")) == ["1-2-3", "101", "1-2-3"]
  expect tab.texts(css(".papers .who")) == ["", "", ""]
}

const yamada = "山田 太郎,1-2-3,2,090-1111-2222,杖,○"
const all_four = "山田 太郎 2 people · 090-1111-2222 Needs help 杖"

// What the sheets show beside each door. The master list has the same, but spaced by its style.
fn details_in(tab: BrowserTab) -> List<Text> {
  go(tab, "Print")
  details = tab.texts(css(".sheet .who"))
  expect tab.texts(css(".everyone .who")).map(text => text.replace(" ", ""))
    == details.map(text => text.replace(" ", ""))
  details
}

test "a no under a surname, or under no name, holds back the household at that door" {
  for name in ["山田", ""] {
    tab = open_with([yamada, "{name},1-2-3,,,,×"])
    expect details_in(tab) == ["", ""]
    expect tab.is_visible("2 households") and tab.is_visible("1 round, 13 min")

    go(tab, "Households")
    expect tab.has_text(css(".notes:first-child p"), "held back for the others too")
    expect tab.texts(css(".notes:first-child li"))
      == [if name.is_empty() { "山田 太郎 Lines 2, 3" } else { "山田 太郎 and 山田 Lines 2, 3" }]
  }

  expect details_in(open_with([yamada, "山田,1-2-3,,,,氏名のみ"])) == ["山田 太郎", "山田"]
}

test "a relative's no, a blank, and a surname's no at the next room hold nothing back" {
  expect details_in(open_with([yamada, "山田 キヨ,1-2-3,,,,×"])) == [all_four, ""]
  expect details_in(open_with([yamada, "山田,1-2-3,,,,"])) == [all_four, ""]

  in_room = yamada.replace("1-2-3", "1-2-3 梅荘101")
  expect details_in(open_with([in_room, "山田,1-2-3 梅荘102,,,,×"])) == [all_four, ""]
}

const with_second_consent = "{usual_headings},同意（電話）"

test "a no or an only in a second consent column stops the whole row" {
  for answer in ["×", "氏名のみ"] {
    tab = open_with(["{yamada},{answer}"], headings: with_second_consent)
    expect details_in(tab) == [""]
    expect tab.is_visible("1 round, 10 min")

    go(tab, "Households")
    expect tab.has_text(css(".notes:first-child p"), "a column that can only object")
    expect tab.texts(css(".notes:first-child li")) == ["山田 太郎 Line 2"]
  }
}

test "anything else in a second consent column is ignored, even a yes" {
  expect details_in(open_with(["{yamada},○"], headings: with_second_consent)) == [all_four]
  expect details_in(open_with(["{yamada},"], headings: with_second_consent)) == [all_four]
  expect details_in(open_with([yamada.replace("○", ",○")], headings: with_second_consent)) == [""]

  dated = open_with(["{yamada},2026/4/1"], headings: "{usual_headings},同意日")
  expect details_in(dated) == [all_four]
  go(dated, "Households")
  expect dated.count(css(".notes")) == 0
}

test "two consent columns give an answer only if they mean the same" {
  tab = open_with(
    [
      "山田 太郎,1-2-3,090-1111-2222,○,可",
      "佐藤 花,1-2-4,090-3333-4444,○,",
      "鈴木 一,1-2-5,090-5555-6666,○,×",
      "林 直子,1-2-6,090-7777-8888,氏名のみ,名前だけ",
    ],
    headings: "氏名,住所,電話,同意,同意",
  )
  expect details_in(tab) == ["山田 太郎 090-1111-2222", "", "", "林 直子"]

  go(tab, "Households")
  expect tab.has_text(css(".notes p"), "The consent wasn’t understood")
  expect tab.texts(css(".notes li")) == ["佐藤 花 Line 3", "鈴木 一 Line 4"]
}

test "a no in the help column isn't printed as a need, and takes no extra time" {
  tab = open_with([
    "a,1-1-1,,,ない,○",
    "b,1-1-2,,,特に無し,○",
    "c,1-1-3,,,なし。,○",
    "d,1-1-4,,,✖,○",
    "e,1-1-5,,,\u{ff0f},○",
    "f,1-1-6,,,歩けない,○",
  ])
  set_teams(tab, 1)
  tab.click("Next: Print")
  expect tab.texts(css(".sheet .who")) == ["a", "b", "c", "d", "e", "f Needs help 歩けない"]
  expect tab.is_visible("1 round, 25 min")
}

test "a ditto is a need only below a need, and repeats no words, people or phone" {
  tab = open_with([
    "山田 太郎,1-2-3,2,090-1111-2222,なし,○",
    "佐藤 花,1-2-4,\u{3003},\u{3003},\u{3003},○",
    "鈴木 一,1-2-5,1,,人工透析,×",
    "林 直子,1-2-6,1,,同上,○",
    "森 正人,1-2-7,1,,\u{3003},○",
  ])
  set_teams(tab, 1)
  expect details_in(tab) == [
    "山田 太郎 2 people · 090-1111-2222",
    "佐藤 花",
    "",
    "林 直子 1 person Needs help",
    "森 正人 1 person Needs help",
  ]
  expect tab.is_visible("1 round, 36 min")
  for word in ["人工透析", "同上", "\u{3003}"] { expect not tab.has_text(css(".papers"), word) }
}

test "printing from another step doesn't print the secretary's view" {
  set_time_limit(120s)
  tab = open_papers()
  for step in ["Roster", "Addresses", "Households", "Rounds"] {
    go(tab, step)
    tab.set_printing(true)
    expect tab.screen().contains("This step is private.")
    expect not tab.is_visible(css("[role=tabpanel]"))
    tab.set_printing(false)
    expect tab.is_visible(css("[role=tabpanel]"))
  }

  go(tab, "Print")
  tab.set_printing(true)
  expect tab.is_visible("Round A") and not tab.is_visible("Print these")
}

test "the neighborhood and the meeting point are on every sheet" {
  tab = open_papers()
  tab.type("Neighborhood", "Sakura")
  tab.type("Meeting point", "the park")
  expect tab.count(css(".sheet .title p", text: "Sakura Safety check")) == 2
  expect tab.count(css(".sheet b", text: "Bring this sheet back to the park.")) == 2
}

test "the master list has every round, and every door under its sheet's number" {
  tab = open_papers()
  expect tab.texts(css(".master .detail"))
    == ["7 households: 5 on rounds, and 2 on the unclear address list"]
  expect tab.texts(css(".dispatch td:nth-child(-n+3)"))
    == ["A", "1-1-2 to 1-1-5 101", "2", "B", "1-1-5 201 to 1-2-9", "3"]
  expect tab.texts(css(".everyone td.stop")) == ["A1", "A2", "B1", "B2", "B3"]
  expect tab.texts(css(".everyone .where"))
    == ["1-1-2", "1-1-5 梅荘 101", "1-1-5 梅荘 201", "1-2-1", "1-2-9"]
  expect tab.texts(css(".everyone .name")) == ["Abe", "Baba", "Eto"]
}

test "the unclear list quotes an address only with consent" {
  tab = open_papers()
  expect tab.texts(css(".unclear .detail")) == ["2 households are on no round"]
  expect tab.texts(css(".unclear td.stop")) == ["8", "9"]
  expect tab.texts(css(".unclear .where b")) == ["2丁目5番", "2-5-1"]
  expect tab.texts(css(".unclear .who")) == ["Goto 2 people · 090-7", ""]
}

test "one round's sheet, or the meeting point's papers, can be printed alone" {
  tab = open_papers()
  expect tab.texts(css(".paper h2")) == ["Round A", "Round B", "Master list", "Unclear addresses"]
  tab.type("Papers", "Only round B")
  expect tab.texts(css(".paper h2")) == ["Round B"]
  tab.type("Papers", "Only the meeting point’s")
  expect tab.texts(css(".paper h2")) == ["Master list", "Unclear addresses"]
}

test "a room's floor is printed if its number doesn't give it" {
  tab = open_with(["林,1-2-3 梅荘1階5号室", "森,1-2-3 梅荘2階5号室", "岡,1-2-3 梅荘2階201"])
  go(tab, "Print")
  expect tab.texts(css(".sheet .room")) == ["1F-5", "2F-5", "201"]
}

test "a wing is printed with its 棟 only if a row writes that, and the bare one comes first" {
  tab = open_with(
    ["山田,1-2-4-2-101,○", "林,1-2-4 2棟102,○", "岡,1-2-4-3-101,○"],
    headings: "氏名,住所,同意",
  )
  set_teams(tab, 1)
  go(tab, "Print")
  expect tab.texts(css(".everyone .where")) == ["1-2-4 3 101", "1-2-4 2棟 101", "1-2-4 2棟 102"]
  expect tab.texts(css(".place-names li")) == ["2棟 Line 2", "3 Line 4"]
}

test "there's an unclear list only if someone is on it" {
  tab = open_with(["林,1-1-1"])
  go(tab, "Print")
  expect tab.texts(css(".paper h2")) == ["Round A", "Master list"]
  expect tab.texts(css(".sheet .detail")) == ["1 household, 1-1-1"]
}

test "a private word that passes for a building is pointed out, until it's taken out" {
  tab = open_with(["原 次郎,1-2-3-202,1,,,○", "山田 太郎,1-2-3 車椅子 201,2,,,×"])
  go(tab, "Print")
  expect tab.texts(css(".place-names li")) == ["車椅子 Line 3"]
  expect tab.has_text(css(".place-names"), "printed for everyone")
  expect tab.has_text(css(".place-names"), "take it out of the roster in step 1")
  expect not tab.is_disabled("Print these")

  go(tab, "Roster")
  tab.type(css("#roster"), tab.value(css("#roster")).replace("車椅子", ""))
  go(tab, "Print")
  expect tab.count(css(".place-names")) == 0
  expect tab.texts(css(".sheet td.where")) == ["1-2-3 201", "1-2-3 202"]
}

test "the sample's towns and buildings are listed, in either language, and never printed" {
  set_time_limit(120s)
  tab = open_sample()
  go(tab, "Print")
  expect tab.texts(css(".place-names li")) == [
    "桜ヶ丘 Line 2",
    "さくらハイツ Line 5",
    "グリーンコート Line 12",
    "第二梅荘 Line 33",
    "コーポ富士 Line 49",
  ]

  tab.set_printing(true)
  expect tab.is_visible("Round A") and not tab.is_visible(css(".place-names"))
  tab.set_printing(false)

  tab.click("日本語")
  go(tab, "印刷")
  expect tab.texts(css(".place-names li"))[0] == "桜ヶ丘 2行目"
  expect tab.has_text(css(".place-names"), "手順1")
}

// Each sheet's title, and then its rows: a group's name where it begins, and each door.
fn sheets_for(tab: BrowserTab, teams: Int) -> List<Text> {
  set_teams(tab, teams)
  go(tab, "Print")
  expect tab.texts(css(".dispatch :is(.outcome b, .group-name)"))
    == tab.texts(css(".sheet :is(.mark, .group-name)"))
  tab.texts(css(".sheet h2, .sheet .group-start .group-name, .sheet td.where"))
}

test "each sheet's title and the master list name the round's group" {
  tab = open_grouped(three_groups)
  expect sheets_for(tab, 3) == [
    "Round A Group 1", "Group 1", "1-1-2", "1-1-4",
    "Round B Group 2", "Group 2", "1-1-1", "1-1-3", "1-2-3", "1-2-4",
    "Round C Group 10", "Group 10", "1-2-1", "1-2-2", "1-2-5",
  ]
  expect not tab.has_text(css(".papers"), "林")
  expect sheets_for(tab, 4)[4..12].list() == [
    "Round B Group 2", "Group 2", "1-1-1", "1-1-3",
    "Round C Group 2", "Group 2", "1-2-3", "1-2-4",
  ]

  tab.click("日本語")
  go(tab, "印刷")
  expect tab.texts(css(".sheet h2"))
    == ["Aコース 1班", "Bコース 2班", "Cコース 2班", "Dコース 10班"]
}

test "a sheet with two groups marks where each begins, and names its block again" {
  tab = open_grouped(three_groups)
  expect sheets_for(tab, 2) == [
    "Round A Group 1 and Group 2", "Group 1", "1-1-2", "1-1-4",
    "Group 2", "1-1-1", "1-1-3", "1-2-3", "1-2-4",
    "Round B Group 10", "Group 10", "1-2-1", "1-2-2", "1-2-5",
  ]
  expect tab.texts(css(".group-start + .block-start + tr .stop")) == ["A1", "A3", "B1"]
}

test "with the switch off, no paper names a group" {
  tab = open_grouped(three_groups.list() + ["3,岡,1丁目5番,1,,○"])
  go(tab, "Rounds")
  tab.click("Follow the groups")
  expect sheets_for(tab, 2) == [
    "Round A", "1-1-1", "1-1-2", "1-1-3",
    "Round B", "1-1-4", "1-2-1", "1-2-2", "1-2-3", "1-2-4", "1-2-5",
  ]
  expect tab.count(css(".unclear")) == 1 and not tab.has_text(css(".papers"), "Group")
}

test "a door that gives no group is printed in its neighbor's, and without the cell's words" {
  tab = open_grouped(missing_groups)
  expect sheets_for(tab, 3) == [
    "Round A Group 3", "Group 3", "1-1-1", "1-1-2",
    "Round B Group 4", "Group 4", "1-1-3", "1-1-4",
    "Round C No group", "No group", "1-2-1",
  ]
  expect not tab.has_text(css(".papers"), "田中")
}

test "a door is in its first line's group, and a no counts from any group" {
  tab = open_grouped(mixed_door)
  expect sheets_for(tab, 2)
    == ["Round A Group 1", "Group 1", "1-1-2", "Round B Group 2", "Group 2", "1-1-1", "1-1-1"]
  expect tab.is_visible("3 households")
  expect details_in(tab) == ["佐藤 1 person", "", "山田 キヨ 1 person"]
}

test "a slipped number isn't a group, and an unclear household shows its own but adds none" {
  tab = open_with(
    ["山田,1-1-1,1,2,○", "佐藤,1-1-2,7,×", "鈴木,1丁目5番,3,1,×"],
    headings: "氏名,住所,班,人数,同意",
  )
  go(tab, "Rounds")
  expect tab.is_visible("There’s 1 group.")
  expect sheets_for(tab, 4)
    == ["Round A Group 1", "Group 1", "1-1-1", "Round B Group 1", "Group 1", "1-1-2"]
  expect not tab.has_text(css(".papers"), "Group 7")
  expect tab.texts(css(".unclear :is(td.stop, .where b, .group-names, .who)"))
    == ["4", "1-5-?", "Group 3", ""]
}

fn open_marked(rows: [Str]) -> BrowserTab {
  open_with(rows, headings: "班,氏名,住所,電話,同意,備考")
}

const roster_l: [Str] = [
  "1,山田,1-1-1,090-0000-0001,○,",
  "1,佐藤,1-1-2,090-0000-0002,○,班長",
  "2,鈴木,1-1-3,090-0000-0003,○,副班長",
  "2,林,1-1-4,090-0000-0004,○,組長",
  "3,森,1-2-1,090-0000-0005,○,",
]

// A blank reads as its label.
const sato = "Group 1 Leader 佐藤 090-0000-0002"
const hayashi = "Group 2 Leader 林 090-0000-0004"
const blanks = "Group 3 Leader Name Phone"

// Each group where it begins, and each door's number. The master list has the same for each round.
fn leaders_for(tab: BrowserTab, teams: Int) -> List<Text> {
  set_teams(tab, teams)
  go(tab, "Print")
  expect tab.texts(css(".dispatch :is(.outcome b, .group-and-leader)"))
    == tab.texts(css(".sheet :is(.mark, .group-start)"))
  expect tab.count(css(".dispatch .blank")) == tab.count(css(".group-start .blank"))
  tab.texts(css(".sheet :is(.group-start, td.stop)"))
}

test "each sheet and the master list say whom to call, in either language" {
  tab = open_marked(roster_l)
  expect leaders_for(tab, 3) == [sato, "A1", "A2", hayashi, "B1", "B2", blanks, "C1"]
  expect tab.texts(css(".group-start .blank")) == ["Name", "Phone"]
  expect tab.texts(css(".sheet .who"))[1] == "佐藤 090-0000-0002"
  expect not tab.has_text(css(".papers"), "副班長")

  go(tab, "Rounds")
  expect tab.texts(css(".minutes")) == ["6 min", "6 min", "3 min"]

  tab.click("日本語")
  go(tab, "印刷")
  expected: List<Text> = [
    "1班 班長 佐藤 090-0000-0002",
    "2班 班長 林 090-0000-0004",
    "3班 班長 氏名 電話",
  ]
  expect tab.texts(css(".group-start")) == expected
  expect tab.texts(css(".dispatch .group-and-leader")) == expected
}

test "a split group has its leader on each sheet, and a sheet has each of its groups' leaders" {
  tab = open_marked(roster_l)
  expect leaders_for(tab, 5) == [sato, "A1", sato, "B1", hayashi, "C1", hayashi, "D1", blanks, "E1"]
  expect leaders_for(tab, 1) == [sato, "A1", "A2", hayashi, "A3", "A4", blanks, "A5"]
}

fn expect_no_leaders(tab: BrowserTab) {
  go(tab, "Print")
  expect tab.count(css(".sheet")) == 4 and tab.count(css(".papers table .blank")) == 0
  expect not tab.has_text(css(".papers"), "Leader")
}

test "with the switch off, no paper has a leader or blanks for one" {
  tab = open_marked(roster_l)
  go(tab, "Rounds")
  tab.click("Follow the groups")
  expect_no_leaders(tab)
}

test "nor has the sample, which marks a row but gives no groups" {
  set_time_limit(120s)
  expect_no_leaders(open_sample())
}

test "of two marked rows, the first line leads, and not the first door" {
  tab = open_marked(["1,山田,1-1-2,090-0000-0001,○,班長", "1,佐藤,1-1-1,090-0000-0002,○,班長"])
  expect leaders_for(tab, 1) == ["Group 1 Leader 山田 090-0000-0001", "A1", "A2"]
  expect tab.texts(css(".sheet .name")) == ["佐藤", "山田"]
}

test "a leader has their household's first phone, or a blank for it" {
  tab = open_marked([
    "1,山田,1-1-1,,○,班長",
    "1,山田,1-1-1,090-0000-0001,○,",
    "1,山田,1-1-1,090-0000-0009,○,",
    "2,林,1-1-2,,○,班長",
  ])
  expect leaders_for(tab, 2)
    == ["Group 1 Leader 山田 090-0000-0001", "A1", "Group 2 Leader 林 Phone", "B1"]
}

test "a leader's address may be unclear, and a marked row that gives no group leads none" {
  tab = open_marked([
    "1,山田,1-1-1,090-0000-0001,○,",
    "1,佐藤,1丁目5番,090-0000-0002,○,班長",
    ",林,1-2-1,090-0000-0004,○,班長",
  ])
  expect leaders_for(tab, 2) == [sato, "A1", "No group", "B1"]
  expect tab.texts(css(".unclear .who")) == ["佐藤 090-0000-0002"]
  expect not tab.has_text(css(".unclear"), "Leader")
}

test "a leader leads their own row's group, though their door is in another" {
  tab = open_with(
    [
      ",1,山田,1-1-1,090-0000-0001,○", "Leader,2,佐藤,1-1-1,090-0000-0002,○",
      ",2,林,1-1-2,090-0000-0004,○",
    ],
    headings: "役職,班,氏名,住所,電話,同意",
  )
  expect leaders_for(tab, 2)
    == ["Group 1 Leader Name Phone", "A1", "A2", "Group 2 Leader 佐藤 090-0000-0002", "B1"]
  expect tab.texts(css(".sheet td.where")) == ["1-1-1", "1-1-1", "1-1-2"]
}

test "what a leader hasn't agreed to share is a blank" {
  tab = open_marked([
    "1,Abe,1-1-1,hush-1,氏名のみ,班長",
    "2,hush-b,1-1-2,090-2,電話のみ,班長",
    "3,hush-c,1-1-3,hush-3,○,班長",
    "3,hush-c,1丁目,,×,",
  ])
  expect leaders_for(tab, 1)
    == ["Group 1 Leader Abe Phone", "A1", "Group 2 Leader Name 090-2", "A2", blanks, "A3"]
  expect not tab.has_text(css(".papers"), "hush")
}

test "a leader who has withdrawn is a blank, and the next marked row doesn't step in" {
  tab = open_with(
    ["1,山田,1-1-1,090-0000-0001,○,済,班長", "1,林,1-1-2,090-0000-0002,○,,班長"],
    headings: "班,氏名,住所,電話,同意,撤回,役職",
  )
  expect leaders_for(tab, 1) == ["Group 1 Leader Name Phone", "A1", "A2"]
  expect tab.texts(css(".sheet :is(td.where, .who)")) == ["1-1-1", "", "1-1-2", "林 090-0000-0002"]
}

test "a household is on the unclear list if its address, or a remark, is 住所 with a note" {
  tab = open_with(
    ["山田,1-1-1,,○", "佐藤,住所（調査中）,要支援,未回答", "林,1-1-3,車椅子,○"],
    headings: "氏名,住所,要支援,同意",
  )
  expect details_in(tab) == ["山田", "林 Needs help 車椅子"]
  expect tab.is_visible("3 households")
  expect tab.texts(css(".unclear :is(td.stop, .who)")) == ["3", ""]

  remarked = open_with(
    ["佐藤,1丁目5番,要支援,○,住所（要確認）", "林,1-1-3,車椅子,○,"],
    headings: "氏名,住所,要支援,同意,備考",
  )
  expect details_in(remarked) == ["林 Needs help 車椅子"]
  expect remarked.texts(css(".sheet td.stop")) == ["A1"]
  expect remarked.texts(css(".unclear .who")) == ["佐藤 Needs help 要支援"]
}

test "an emergency contact isn't printed as part of the household" {
  tab = open_with(
    ["山田 太郎,1-1-1,,○,佐藤 花子,090-0000-0009", "佐藤 花子,1-1-3,090-0000-0009,×,,"],
    headings: "氏名,住所,電話,同意,氏名（緊急連絡先）,電話（緊急連絡先）",
  )
  expect details_in(tab) == ["山田 太郎", ""]
  expect tab.texts(css(".sheet td.where")) == ["1-1-1", "1-1-3"]
  for private in ["佐藤", "0009"] { expect not tab.has_text(css(".papers"), private) }
}

test "anything but a blank or なし under 同意撤回 stops its row" {
  tab = open_with(
    [
      "山田,1-1-1,090-0000-0001,○,あり",
      "林,1-1-2,090-0000-0002,○,なし",
      "森,1-1-3,090-0000-0003,○,2027/1/5",
      "岡,1-1-4,090-0000-0004,○,",
      "原,1-1-5,090-0000-0005,,なし",
      "谷,1-1-6,090-0000-0006,○,×",
    ],
    headings: "氏名,住所,電話,同意,同意撤回",
  )
  expect details_in(tab) == ["", "林 090-0000-0002", "", "岡 090-0000-0004", "", ""]

  go(tab, "Households")
  expect tab.texts(css(".notes li")) == ["山田 Line 2", "森 Line 4", "谷 Line 7"]
}
