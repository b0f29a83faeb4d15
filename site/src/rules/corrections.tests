test "a corrected address replaces all the address cells of its row" {
  text = "氏名,住所,建物名,同意\n山田,1-2,梅荘,○\n林"
  expect with_address(text, 2, "1-2-3 梅荘5号")
    == "氏名,住所,建物名,同意\n山田,1-2-3 梅荘5号,,○\n林"

  // A line that has no separator yet is given tabs.
  expect with_address(text, 3, "4-5-6") == "氏名,住所,建物名,同意\n山田,1-2,梅荘,○\n林\t4-5-6\t\t"
}

test "a ditto keeps its meaning when the row above it changes or goes" {
  text = "氏名,住所\n岡,1-1-1\n林,2丁目\n森,同上"
  expect without_line(text, 3) == "氏名,住所\n岡,1-1-1\n森,2丁目"
  expect with_address(text, 3, "2-2-2") == "氏名,住所\n岡,1-1-1\n林,2-2-2\n森,2丁目"
}
