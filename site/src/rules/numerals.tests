const kanji: List<Text> = ["〇", "一", "二", "三", "四", "五", "六", "七", "八", "九"]

// Writes 201 as 二〇一.
pub fn by_place(number: Int) -> Text {
  "{number}".char_list().map(c => kanji[c.to_digit(10) else 0]).join("")
}

// Writes 201 as 二百一.
pub fn spoken(number: Int) -> Text {
  var text = ""
  for (unit, name) in [(1000, "千"), (100, "百"), (10, "十")] {
    digit = number / unit % 10
    if digit > 1 { text.add(kanji[digit]) }
    if digit > 0 { text.add(name) }
  }

  if number % 10 > 0 { text.add(kanji[number % 10]) }
  text
}

fn value_of(text: Str) -> Int? { leading(text).map(found => found.0.value) }

test "every number up to 9999 reads the same in all three spellings" {
  for number in 1..=9999 {
    expect value_of("{number}号") == number
    expect value_of("{by_place(number)}号") == number
    expect value_of("{spoken(number)}号") == number
  }
}

expect value_of("二十三") == 23
expect value_of("壱丁目") == 1
expect value_of("03") == 3
expect trailing("さくら荘二〇一") == some(("さくら荘", Numeral { value: 201, is_kanji: true }))

test "what isn't one number is refused" {
  for text in ["", "丁目", "十十", "二三十", "十百", "090", "99999999999999999999"] {
    expect value_of(text) is none
  }
}
