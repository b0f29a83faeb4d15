import test_tabs { BrowserTab, css, open_tab }

with test_tabs

fn open_file(tab: BrowserTab, name: Str, bytes: [u8]) {
  tab.add_file(name, "text/csv", bytes)
  tab.type(css("input[type=file]"), name)
}

test "a file is read in whichever encoding Excel gave it" {
  tab = open_tab("/")
  open_file(tab, "utf8.csv", "\u{feff}林,1\r\n森,2".bytes)
  expect tab.value(css("#roster")) == "林,1\n森,2"
  open_file(tab, "sjis.csv", [0x97, 0xd1, ',', '3'])
  expect tab.value(css("#roster")) == "林,3"
  open_file(tab, "utf16.txt", [0xff, 0xfe, 0x97, 0x67, ',', 0, '4', 0])
  expect tab.value(css("#roster")) == "林,4"
}

test "a file whose lines end as they did on an old Mac has all its rows" {
  tab = open_tab("/")
  open_file(tab, "mac.csv", "氏名,住所\r林,1-1-1\r森,1-1-2\r".bytes)
  expect tab.texts(css(".step-result")).first() == "2 rows"
}

test "a workbook is refused, and opening the wrong file can be undone" {
  tab = open_tab("/")
  tab.type(css("#roster"), "林,1-1-1")
  open_file(tab, "book.xlsx", ['P', 'K', 3, 4, 0, 0])
  expect tab.has_text(css(".toast"), "book.xlsx isn’t a text or CSV file.")
  open_file(tab, "other.csv", "森".bytes)
  tab.click("Undo")
  expect tab.value(css("#roster")) == "林,1-1-1"
}

test "a copy has the roster as it stands" {
  tab = open_tab("/")
  tab.type(css("#roster"), "林,1-1-1")
  tab.click("Save a copy")
  expect tab.downloads().map(file => (file.name, file.text())) == [("roster.txt", "林,1-1-1")]
}
