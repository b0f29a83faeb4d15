// How the papers show the groups and their leaders.
import test_tabs { BrowserTab, css }
import ../helpers {
  details_in, go, missing_groups, mixed_door, open_grouped, open_sample, open_with, set_teams,
  three_groups,
}

with test_tabs

// Each sheet's title, and then its rows: a group's name where it begins, and each door.
fn sheets_for(tab: BrowserTab, teams: Int) -> List<Text> {
  set_teams(tab, teams)
  go(tab, "Print")
  expect tab.texts(css(".dispatch :is(.outcome b, .group-name)"))
    == tab.texts(css(".sheet :is(.mark, .group-name)"))
  tab.texts(css(".sheet h2, .sheet .group-start .group-name, .sheet td.where"))
}

test "each sheet's title and the master list name the round's group" {
  tab = open_grouped(three_groups)
  expect sheets_for(tab, 3) == [
    "Round A Group 1", "Group 1", "1-1-2", "1-1-4",
    "Round B Group 2", "Group 2", "1-1-1", "1-1-3", "1-2-3", "1-2-4",
    "Round C Group 10", "Group 10", "1-2-1", "1-2-2", "1-2-5",
  ]
  expect not tab.has_text(css(".papers"), "林")
  expect sheets_for(tab, 4)[4..12].list() == [
    "Round B Group 2", "Group 2", "1-1-1", "1-1-3",
    "Round C Group 2", "Group 2", "1-2-3", "1-2-4",
  ]

  tab.click("日本語")
  go(tab, "印刷")
  expect tab.texts(css(".sheet h2"))
    == ["Aコース 1班", "Bコース 2班", "Cコース 2班", "Dコース 10班"]
}

test "a sheet with two groups marks where each begins, and names its block again" {
  tab = open_grouped(three_groups)
  expect sheets_for(tab, 2) == [
    "Round A Group 1 and Group 2", "Group 1", "1-1-2", "1-1-4",
    "Group 2", "1-1-1", "1-1-3", "1-2-3", "1-2-4",
    "Round B Group 10", "Group 10", "1-2-1", "1-2-2", "1-2-5",
  ]
  expect tab.texts(css(".group-start + .block-start + tr .stop")) == ["A1", "A3", "B1"]
}

test "while groups aren't followed, no paper names one" {
  tab = open_grouped(three_groups.list() + ["3,岡,1丁目5番,1,,○"])
  go(tab, "Rounds")
  tab.click("Follow the groups")
  expect sheets_for(tab, 2) == [
    "Round A", "1-1-1", "1-1-2", "1-1-3",
    "Round B", "1-1-4", "1-2-1", "1-2-2", "1-2-3", "1-2-4", "1-2-5",
  ]
  expect tab.count(css(".unclear")) == 1 and not tab.has_text(css(".papers"), "Group")
}

test "a door that gives no group is printed in its neighbor's, and without the cell's words" {
  tab = open_grouped(missing_groups)
  expect sheets_for(tab, 3) == [
    "Round A Group 3", "Group 3", "1-1-1", "1-1-2",
    "Round B Group 4", "Group 4", "1-1-3", "1-1-4",
    "Round C No group", "No group", "1-2-1",
  ]
  expect not tab.has_text(css(".papers"), "田中")
}

test "a door is in its first line's group, and a no counts from any group" {
  tab = open_grouped(mixed_door)
  expect sheets_for(tab, 2)
    == ["Round A Group 1", "Group 1", "1-1-2", "Round B Group 2", "Group 2", "1-1-1", "1-1-1"]
  expect tab.is_visible("3 households")
  expect details_in(tab) == ["佐藤 1 person", "", "山田 キヨ 1 person"]
}

test "a slipped number isn't a group, and an unclear household shows its own but adds none" {
  tab = open_with(
    ["山田,1-1-1,1,2,○", "佐藤,1-1-2,7,×", "鈴木,1丁目5番,3,1,×"],
    headings: "氏名,住所,班,人数,同意",
  )
  go(tab, "Rounds")
  expect tab.is_visible("There’s 1 group.")
  expect sheets_for(tab, 4)
    == ["Round A Group 1", "Group 1", "1-1-1", "Round B Group 1", "Group 1", "1-1-2"]
  expect not tab.has_text(css(".papers"), "Group 7")
  expect tab.texts(css(".unclear :is(td.stop, .where b, .group-names, .who)"))
    == ["4", "1-5-?", "Group 3", ""]
}

fn open_marked(rows: [Str]) -> BrowserTab {
  open_with(rows, headings: "班,氏名,住所,電話,同意,備考")
}

const with_two_leaders: [Str] = [
  "1,山田,1-1-1,090-0000-0001,○,",
  "1,佐藤,1-1-2,090-0000-0002,○,班長",
  "2,鈴木,1-1-3,090-0000-0003,○,副班長",
  "2,林,1-1-4,090-0000-0004,○,組長",
  "3,森,1-2-1,090-0000-0005,○,",
]

// A blank reads as its label.
const sato = "Group 1 Leader 佐藤 090-0000-0002"
const hayashi = "Group 2 Leader 林 090-0000-0004"
const blanks = "Group 3 Leader Name Phone"

// Each group where it begins, and each door's number. The master list has the same for each round.
fn leaders_for(tab: BrowserTab, teams: Int) -> List<Text> {
  set_teams(tab, teams)
  go(tab, "Print")
  expect tab.texts(css(".dispatch :is(.outcome b, .group-and-leader)"))
    == tab.texts(css(".sheet :is(.mark, .group-start)"))
  expect tab.count(css(".dispatch .blank")) == tab.count(css(".group-start .blank"))
  tab.texts(css(".sheet :is(.group-start, td.stop)"))
}

test "each sheet and the master list say whom to call, in either language" {
  tab = open_marked(with_two_leaders)
  expect leaders_for(tab, 3) == [sato, "A1", "A2", hayashi, "B1", "B2", blanks, "C1"]
  expect tab.texts(css(".group-start .blank")) == ["Name", "Phone"]
  expect tab.texts(css(".sheet .who"))[1] == "佐藤 090-0000-0002"
  expect not tab.has_text(css(".papers"), "副班長")

  go(tab, "Rounds")
  expect tab.texts(css(".minutes")) == ["6 min", "6 min", "3 min"]

  tab.click("日本語")
  go(tab, "印刷")
  expected: List<Text> = [
    "1班 班長 佐藤 090-0000-0002",
    "2班 班長 林 090-0000-0004",
    "3班 班長 氏名 電話",
  ]
  expect tab.texts(css(".group-start")) == expected
  expect tab.texts(css(".dispatch .group-and-leader")) == expected
}

test "a split group has its leader on each sheet, and a sheet has each of its groups' leaders" {
  tab = open_marked(with_two_leaders)
  expect leaders_for(tab, 5) == [sato, "A1", sato, "B1", hayashi, "C1", hayashi, "D1", blanks, "E1"]
  expect leaders_for(tab, 1) == [sato, "A1", "A2", hayashi, "A3", "A4", blanks, "A5"]
}

fn expect_no_leaders(tab: BrowserTab) {
  go(tab, "Print")
  expect tab.count(css(".sheet")) == 4 and tab.count(css(".papers table .blank")) == 0
  expect not tab.has_text(css(".papers"), "Leader")
}

test "while groups aren't followed, no paper has a leader or blanks for one" {
  tab = open_marked(with_two_leaders)
  go(tab, "Rounds")
  tab.click("Follow the groups")
  expect_no_leaders(tab)
}

test "the sample's papers have no leader, since it marks a row but gives no groups" {
  set_time_limit(120s)
  expect_no_leaders(open_sample())
}

test "of two marked rows, the first line leads, and not the first door" {
  tab = open_marked(["1,山田,1-1-2,090-0000-0001,○,班長", "1,佐藤,1-1-1,090-0000-0002,○,班長"])
  expect leaders_for(tab, 1) == ["Group 1 Leader 山田 090-0000-0001", "A1", "A2"]
  expect tab.texts(css(".sheet .name")) == ["佐藤", "山田"]
}

test "a leader has their household's first phone, or a blank for it" {
  tab = open_marked([
    "1,山田,1-1-1,,○,班長",
    "1,山田,1-1-1,090-0000-0001,○,",
    "1,山田,1-1-1,090-0000-0009,○,",
    "2,林,1-1-2,,○,班長",
  ])
  expect leaders_for(tab, 2)
    == ["Group 1 Leader 山田 090-0000-0001", "A1", "Group 2 Leader 林 Phone", "B1"]
}

test "a leader's address may be unclear, and a marked row that gives no group leads none" {
  tab = open_marked([
    "1,山田,1-1-1,090-0000-0001,○,",
    "1,佐藤,1丁目5番,090-0000-0002,○,班長",
    ",林,1-2-1,090-0000-0004,○,班長",
  ])
  expect leaders_for(tab, 2) == [sato, "A1", "No group", "B1"]
  expect tab.texts(css(".unclear .who")) == ["佐藤 090-0000-0002"]
  expect not tab.has_text(css(".unclear"), "Leader")
}

test "a leader leads their own row's group, though their door is in another" {
  tab = open_with(
    [
      ",1,山田,1-1-1,090-0000-0001,○", "Leader,2,佐藤,1-1-1,090-0000-0002,○",
      ",2,林,1-1-2,090-0000-0004,○",
    ],
    headings: "役職,班,氏名,住所,電話,同意",
  )
  expect leaders_for(tab, 2)
    == ["Group 1 Leader Name Phone", "A1", "A2", "Group 2 Leader 佐藤 090-0000-0002", "B1"]
  expect tab.texts(css(".sheet td.where")) == ["1-1-1", "1-1-1", "1-1-2"]
}

test "what a leader hasn't agreed to share is a blank" {
  tab = open_marked([
    "1,Abe,1-1-1,hush-1,氏名のみ,班長",
    "2,hush-b,1-1-2,090-2,電話のみ,班長",
    "3,hush-c,1-1-3,hush-3,○,班長",
    "3,hush-c,1丁目,,×,",
  ])
  expect leaders_for(tab, 1)
    == ["Group 1 Leader Abe Phone", "A1", "Group 2 Leader Name 090-2", "A2", blanks, "A3"]
  expect not tab.has_text(css(".papers"), "hush")
}

test "a leader who has withdrawn is a blank, and the next marked row doesn't step in" {
  tab = open_with(
    ["1,山田,1-1-1,090-0000-0001,○,済,班長", "1,林,1-1-2,090-0000-0002,○,,班長"],
    headings: "班,氏名,住所,電話,同意,撤回,役職",
  )
  expect leaders_for(tab, 1) == ["Group 1 Leader Name Phone", "A1", "A2"]
  expect tab.texts(css(".sheet :is(td.where, .who)")) == ["1-1-1", "", "1-1-2", "林 090-0000-0002"]
}
