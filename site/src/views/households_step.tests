import test_tabs { css }
import ../helpers {
  go, missing_groups, mixed_door, open_grouped, open_with, set_teams, three_groups,
}

with test_tabs

test "repeats are shown with their rows, and each household with what it shares" {
  tab = open_with([
    "森,1-1-2,3,222,,○",
    "髙橋,1-1-1,2,111,杖,○",
    "岡,どこか,1,333,透析,",
    "高橋,一丁目一番一号,2,111,杖,氏名と支援のみ",
  ])
  go(tab, "Households")
  expect tab.is_visible("1 repeat row combined")
  expect tab.texts(css(".repeat .line")) == ["3", "5"]
  expect tab.texts(css(".repeat p")) == ["髙橋 1-1-1"]
  expect tab.texts(css(".notes li")) == ["髙橋 Lines 3, 5", "岡 Line 4"]
  expect tab.texts(css("tbody td:not(:has(.badge))")) == [
    "1-1-1", "髙橋", "杖", "3, 5",
    "1-1-2", "森", "", "2",
    "Unclear", "岡", "透析", "4",
  ]
  expect tab.texts(css("tbody .badge")) == ["Name", "Help", "Name", "People", "Phone", "Nothing"]
}

test "a detail that another household's row holds back is left out, and the lines are listed" {
  tab = open_with([
    "山田 太郎,1-2-3 梅荘101,2,090-1111-2222,杖,○",
    "森,1-1-2,,222,,○",
    "山田太郎,2001/2/3,,,,氏名のみ",
  ])
  go(tab, "Households")
  expect tab.texts(css("tbody .badge")) == ["Name", "Phone", "Name", "Name"]
  expect tab.has_text(css(".notes:first-child p"), "held back for the others too")
  expect tab.texts(css(".notes:first-child li")) == ["山田 太郎 and 山田太郎 Lines 2, 4"]
}

test "a withdrawal is listed by its own line, in either language" {
  tab = open_with(["林,1-1-1,,", "林,1-1-1,○,あり"], headings: "氏名,住所,同意,撤回")
  go(tab, "Households")
  expect tab.has_text(css(".notes p"), "in a column for withdrawals")
  expect tab.texts(css(".notes li")) == ["林 Line 3"]

  tab.click("日本語")
  go(tab, "世帯")
  expect tab.has_text(css(".notes p"), "撤回の列に")
}

test "an objection is listed by all its household's lines, and a withdrawal by just its own" {
  tab = open_with(
    ["林,1-1-1,○,,", "林,1-1-1,○,×,", "林,1-1-1,○,,あり"],
    headings: "氏名,住所,同意,同意（電話）,撤回",
  )
  set_teams(tab, 1)
  go(tab, "Households")
  expect tab.has_text(css(".notes:nth-child(1) p"), "disagree about consent")
  expect tab.has_text(css(".notes:nth-child(2) p"), "a column that can only object")
  expect tab.has_text(css(".notes:nth-child(3) p"), "a column for withdrawals")
  expect tab.texts(css(".notes li")) == ["林 Lines 2, 3, 4", "林 Lines 2, 3, 4", "林 Line 4"]

  go(tab, "Print")
  expect tab.texts(css(".sheet :is(td.where, .who)")) == ["1-1-1", ""]
}

test "a need that's only a ditto is shown as a need" {
  tab = open_with(["林,1-1-1,,,杖,×", "森,1-1-2,,,同上,○"])
  go(tab, "Households")
  expect tab.texts(css("tbody td:not(:has(.badge))"))[4..] == ["1-1-2", "森", "Needs help", "3"]
  expect tab.texts(css("tbody .badge")) == ["Nothing", "Name", "Help"]
}

test "a tidy roster has nothing to look at" {
  tab = open_with(["森,1-1-2,3,222,,○"])
  go(tab, "Households")
  expect tab.texts(css("h2")) == ["No repeat rows", "Households"]
}

test "the lines at a door that gives no group, or several, are listed" {
  complete = open_grouped(three_groups)
  go(complete, "Households")
  expect complete.count(css(".notes")) == 0

  missing = open_grouped(missing_groups)
  go(missing, "Households")
  expect missing.has_text(css(".notes p"), "No row at this door gives a group.")
  expect missing.texts(css(".notes li")) == ["山田 Line 2", "林 Line 5", "森 Line 6"]

  mixed = open_grouped(mixed_door)
  go(mixed, "Households")
  expect mixed.has_text(css(".notes:last-child p"), "give different groups")
  expect mixed.texts(css(".notes:last-child li")) == ["山田 太郎 and 山田 キヨ Lines 2, 3, 5"]
}
