// Reads the numbers in an address, whether they're in digits or in kanji. Wide digits have already
// become plain ones, in spelling.tidy.
import unicode

// No part of an address is longer than 九千九百九十九, and the limit keeps the sums below small.
const longest_numeral = 7

pub data Numeral { value: Int, is_kanji: Bool }

pub table kanji_digit(c: Char) -> Int? {
  '〇'         => 0
  '一' or '壱' => 1
  '二' or '弐' => 2
  '三' or '参' => 3
  '四'         => 4
  '五'         => 5
  '六'         => 6
  '七'         => 7
  '八'         => 8
  '九'         => 9
  else         => none
}

table kanji_unit(c: Char) -> Int? {
  '十' or '拾' => 10
  '百'         => 100
  '千'         => 1000
  else         => none
}

fn is_kanji_numeral(c: Char) -> Bool { kanji_digit(c) is not none or kanji_unit(c) is not none }

pub fn is_numeral(c: Char) -> Bool { c.is_digit() or is_kanji_numeral(c) }

// Returns the number that the text starts with, and what follows it.
pub fn leading(text: Str) -> (Numeral, Str)? {
  (digits, after_digits) = unicode.split_prefix_where(text, c => c.is_digit())
  if not digits.is_empty() { return (try from_digits(digits), after_digits) }

  (kanji, after_kanji) = unicode.split_prefix_where(text, is_kanji_numeral)
  (try from_kanji(kanji), after_kanji)
}

// Returns what comes before the number that the text ends with, and that number.
pub fn trailing(text: Str) -> (Str, Numeral)? {
  (before_digits, digits) = unicode.split_suffix_where(text, c => c.is_digit())
  if not digits.is_empty() { return (before_digits, try from_digits(digits)) }

  (before_kanji, kanji) = unicode.split_suffix_where(text, is_kanji_numeral)
  (before_kanji, try from_kanji(kanji))
}

fn from_digits(digits: Str) -> Numeral? {
  // A spreadsheet may pad 3 to 03, but 090 is the start of a phone number.
  if digits.size > longest_numeral or (digits.size > 2 and digits[0] == '0') { return none }
  Numeral { value: try digits.to_int(), is_kanji: false }
}

fn from_kanji(kanji: Str) -> Numeral? {
  chars = kanji.char_list()
  if chars.is_empty() or chars.size > longest_numeral { return none }

  has_units = chars.any(c => kanji_unit(c) is not none)
  value = if has_units { try read_with_units(chars) } else { try read_by_place(chars) }
  Numeral { value, is_kanji: true }
}

// Reads kanji that stand for one digit each, as in 二〇一.
fn read_by_place(chars: [Char]) -> Int? {
  var total = 0
  for c in chars { total = total * 10 + (try kanji_digit(c)) }
  total
}

// Reads kanji as they're spoken, as in 二百一. Each unit has to be smaller than the one before.
fn read_with_units(chars: [Char]) -> Int? {
  var total = 0, last_unit = 10_000
  var digit: Int? = none
  for c in chars {
    if kanji_unit(c) is some(unit) {
      if unit >= last_unit { return none }
      total += (digit else 1) * unit
      last_unit = unit
      digit = none
    } else {
      if digit is not none { return none }
      digit = kanji_digit(c)
    }
  }

  total + (digit else 0)
}
