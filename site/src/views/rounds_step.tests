import test_tabs { BrowserTab, css }
import ../helpers {
  go, missing_groups, open_grouped, open_sample, open_with, set_teams, three_groups,
}

with test_tabs

// In walking order these take 10, 3, 3, 3, 3 and 3 minutes.
fn open_street() -> BrowserTab {
  tab = open_with([
    "e,1-2-1",
    "d,1-1-5 梅荘201",
    "a,1-1-2,,,杖,×",
    "c,1-1-5 梅荘102",
    "lost,どこか,,,杖",
    "b,1-1-5 梅荘101",
    "f,1-2-9",
    "f,1-2-9",
  ])
  set_teams(tab, 2)
  tab.click("Door")
  tab
}

test "each round shows its time and its households, and they all add up" {
  tab = open_street()
  expect tab.texts(css(".minutes")) == ["13 min", "12 min"]
  expect tab.texts(css(".size")) == ["2 households", "4 households"]
  expect tab.texts(css(".helped")) == ["1 needing help"]
  expect tab.attribute(css(".round:first-child .for-help"), "style") == "width: 53%;"
  expect tab.texts(css(".tally")) == ["6 on rounds + 1 unclear = 7 households"]
  expect tab.is_visible("2 rounds, ≤ 13 min")
}

test "the street has each door in its block, on its floor, and marked with its round" {
  tab = open_street()
  expect tab.texts(css(".block h3")) == ["District 1, block 1", "District 1, block 2"]
  expect tab.texts(css(".lot")) == ["2", "5", "1", "9"]
  expect tab.texts(css(".house .lot")) == ["2", "1", "9"]
  expect tab.texts(css(".door b")) == ["A", "A", "B", "B", "B", "B"]
  expect tab.count(css(".door.round-2")) == 4
  expect tab.attribute(css(".door:has(.help-mark)"), "aria-label")
    == "Round A: 1-1-2 a (Needs help)"

  top_of = ["101", "102", "201"].map(room => tab.bounding_box(css(".door small", text: room)).y)
  expect top_of[0] == top_of[1] and top_of[2] < top_of[0]
}

test "each setting moves the cut, and outlasts a reload" {
  tab = open_street()
  tab.click("Building")
  expect tab.texts(css(".minutes")) == ["10 min", "15 min"]
  tab.type("Extra minutes for help", "0")
  tab.type("Minutes for each household", "5")
  expect tab.texts(css(".minutes")) == ["20 min", "10 min"]
  expect tab.attribute(css(".round:last-child .bar > :first-child"), "style") == "width: 50%;"

  tab.reload()
  go(tab, "Rounds")
  expect tab.texts(css(".minutes")) == ["20 min", "10 min"]
}

test "spare teams are pointed out, and there's always at least one" {
  tab = open_street()
  tab.click("Block")
  tab.click("One more team")
  expect tab.has_text(css(".alert"), "1 team has no round")
  tab.click("One team fewer")
  tab.click("One team fewer")
  expect tab.texts(css(".minutes")) == ["25 min"] and tab.is_disabled("One team fewer")
  tab.type("Teams", "0")
  tab.press("enter")
  expect tab.texts(css(".minutes")) == ["25 min"]
}

test "picking a round fades the others, until that round is gone" {
  tab = open_street()
  tab.click(css(".round.round-2"))
  expect tab.texts(css(".door.faded b")) == ["A", "A"]
  tab.click("One team fewer")
  expect tab.count(css(".door.faded")) == 0
}

test "with no clear address there's no walk" {
  tab = open_with(["林,どこか"])
  go(tab, "Rounds")
  expect tab.is_visible("No address is clear yet, so there’s nothing to walk.")
  expect tab.texts(css(".tally")) == ["0 on rounds + 1 unclear = 1 household"]
}

test "with a team for each group, each group is a round, and is drawn by itself" {
  tab = open_grouped(three_groups)
  set_teams(tab, 3)
  expect tab.is_visible("There are 3 groups.") and tab.is_checked("Follow the groups")
  expect tab.texts(css(".group-names")) == ["Group 1", "Group 2", "Group 10"]
  expect tab.texts(css(".minutes")) == ["6 min", "19 min", "9 min"]
  expect tab.texts(css(".area, .block h3")) == [
    "Group 1", "District 1, block 1",
    "Group 2", "District 1, block 1", "District 1, block 2",
    "Group 10", "District 1, block 2",
  ]
  expect tab.texts(css(".lot")) == ["2", "4", "1", "3", "3", "4", "1", "2", "5"]
  expect tab.texts(css(".door b")).join("") == "AABBBBCCC"
}

test "spare teams split a group, and fewer teams take whole groups" {
  tab = open_grouped(three_groups)
  set_teams(tab, 4)
  expect tab.texts(css(".minutes")) == ["6 min", "13 min", "6 min", "9 min"]
  expect tab.texts(css(".group-names")) == ["Group 1", "Group 2", "Group 2", "Group 10"]
  set_teams(tab, 5)
  expect tab.texts(css(".minutes")) == ["6 min", "3 min", "10 min", "6 min", "9 min"]
  set_teams(tab, 2)
  expect tab.texts(css(".minutes")) == ["25 min", "9 min"]
  expect tab.texts(css(".group-names")) == ["Group 1 and Group 2", "Group 10"]
}

test "the switch turns the groups off, and outlasts a reload" {
  tab = open_grouped(three_groups)
  set_teams(tab, 2)
  tab.click("Follow the groups")
  tab.reload()
  go(tab, "Rounds")
  expect not tab.is_checked("Follow the groups")
  expect tab.texts(css(".minutes")) == ["16 min", "18 min"]
  expect tab.count(css(".group-names, .area")) == 0
  tab.click("Follow the groups")
  expect tab.texts(css(".minutes")) == ["25 min", "9 min"]
}

test "settings that were saved before there were groups are kept, with the switch on" {
  tab = open_grouped(three_groups)
  old_settings = `{"teams":3,"visit_minutes":5,"help_minutes":0,"kept_whole":"block"}`
  tab.store(:local, "settings", old_settings)
  tab.reload()
  go(tab, "Rounds")
  expect tab.is_checked("Follow the groups")
  expect tab.texts(css(".minutes")) == ["10 min", "20 min", "15 min"]
}

test "No group is counted, and walked last" {
  tab = open_grouped(missing_groups)
  set_teams(tab, 3)
  expect tab.is_visible("There are 3 groups.")
  expect tab.texts(css(".group-names")) == ["Group 3", "Group 4", "No group"]
}

test "there's no switch unless a clear address's row gives a group" {
  for tab in [open_sample(), open_grouped([",林,1-1-1,,,", "3,森,2丁目,,,"])] {
    go(tab, "Rounds")
    expect tab.count(css(".round")) > 0
    expect tab.count(css("[role=switch], .group-count, .group-names, .area")) == 0
  }
}

test "in Japanese, only a group is called 班, and a team isn't" {
  tab = open_grouped(missing_groups)
  tab.click("日本語")
  go(tab, "コース")
  tab.click("チームを一つ減らす")
  expect tab.is_checked("班に合わせる") and tab.is_visible("班の数：3")
  expect tab.texts(css(".group-names")) == ["3班", "4班", "班なし"]
}
