// Irons out the ways in which people type the same thing.
import unicode
import ./numerals

pub const ditto_marks: [Str] = ["同上", "\u{3003}"]

pub fn is_ditto(cell: Str) -> Bool { ditto_marks.has(tidy(cell)) }

// Makes wide digits and letters plain, narrow kana wide, every dash a hyphen, and every gap one
// space.
pub fn tidy(text: Str) -> Text {
  var tidied = "", previous = ' '
  for c in unicode.nfkc(text).chars {
    if unicode.is_default_ignorable(c) or (c.is_space() and previous == ' ') { continue }
    previous = plain_form(c, previous)
    tidied.push_char(previous)
  }

  tidied.trim()
}

fn plain_form(c: Char, previous: Char) -> Char {
  match c {
    '‐' | '‒' | '–' | '—' | '―' | '−' | '─' | '━' => '-'
    // A Japanese keyboard gives the long vowel mark for a hyphen. After kana, as in タワー, it's
    // meant.
    'ー' if not is_kana(previous) => '-'
    // The zero in 二〇一 is often typed as a circle.
    '○' | '◯' if numerals.kanji_digit(previous) is not none => '〇'
    else => if c.is_space() { ' ' } else { c }
  }
}

fn is_kana(c: Char) -> Bool { c is 'ぁ'..='ゖ' | 'ァ'..='ヺ' }

// Two spellings have the same key if they differ only in width, case, spacing, the kind of kana,
// the kind of digit, or the old and new forms of a kanji. A key is for comparing, and never shown.
pub fn key_of(text: Str) -> Text {
  var folded = ""
  for c in tidy(text).chars {
    if c is not ' ' | '・' | '-' | '.' { folded.push_char(fold(c)) }
  }

  folded
}

// A person's name has the same key with or without a title after it.
pub fn name_key(name: Str) -> Text { key_of(without_suffix(name, ["様", "さん", "殿"]) else name) }

fn fold(c: Char) -> Char {
  if numerals.kanji_digit(c) is some(digit) { return shifted('0', digit) }
  if c is 'ぁ'..='ゖ' { return shifted(c, Int('ァ') - Int('ぁ')) }
  usual_form(c) else c.lower_ascii()
}

fn shifted(c: Char, distance: Int) -> Char {
  Char.of(u32(Int(c) + distance)) else panic("digits and kana are all characters")
}

table usual_form(c: Char) -> Char? {
  '髙'                 => '高'
  '﨑' or '嵜'         => '崎'
  '邊' or '邉'         => '辺'
  '齋' or '齊' or '斎' => '斉'
  '澤'                 => '沢'
  '濱' or '濵'         => '浜'
  '廣'                 => '広'
  '櫻'                 => '桜'
  '國'                 => '国'
  '嶋'                 => '島'
  '𠮷'                 => '吉'
  '德'                 => '徳'
  '惠'                 => '恵'
  '眞'                 => '真'
  '榮'                 => '栄'
  '龍'                 => '竜'
  '瀧'                 => '滝'
  '冨'                 => '富'
  '壽'                 => '寿'
  '實'                 => '実'
  '藏'                 => '蔵'
  '彌'                 => '弥'
  '靜'                 => '静'
  '瀨'                 => '瀬'
  '關'                 => '関'
  '條'                 => '条'
  '淺'                 => '浅'
  '澁'                 => '渋'
  '峯'                 => '峰'
  '舘'                 => '館'
  '渕'                 => '淵'
  '曾'                 => '曽'
  '栁'                 => '柳'
  '桒'                 => '桑'
  'ヶ' or 'ヵ'         => 'ケ'
  else                 => none
}

// Leaves out the blanks, and any text that's just another spelling of an earlier one.
pub fn distinct(texts: [Text]) -> List<Text> {
  filled = texts.filter(text => not text.is_empty())
  filled.group_by(text => key_of(text)).values().map(spellings => spellings[0])
}

// Returns the spelling that's used most, or the first of those that tie.
pub fn commonest(spellings: [Text]) -> Text {
  repeats = spellings.group_by(spelling => Text(spelling)).values()
  (repeats.min_by(same => -same.size) else return "")[0]
}

// Returns the text without the first of `prefixes` that it starts with.
pub fn without_prefix(text: Str, prefixes: [Str]) -> Str? {
  from text

  for prefix in prefixes {
    if text.strip_prefix(prefix) is some(rest) { return rest }
  }

  none
}

// Returns the text without the first of `suffixes` that it ends with.
pub fn without_suffix(text: Str, suffixes: [Str]) -> Str? {
  from text

  for suffix in suffixes {
    if text.strip_suffix(suffix) is some(rest) { return rest }
  }

  none
}

expect tidy("　１ー２−３\u{3000}　ｻｸﾗﾀﾜｰ２０１ ") == "1-2-3 サクラタワー201"
expect key_of("髙橋　一郎") == key_of("高橋一郎")
expect key_of("第二さくらハイツ") == key_of("第２ サクラ・ハイツ")
expect key_of("高橋一郎") != key_of("高橋二郎")
expect distinct(["髙橋 誠", "", "林", "高橋誠"]) == ["髙橋 誠", "林"]
