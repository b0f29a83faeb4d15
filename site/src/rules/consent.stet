// What a row of the roster says that its household agreed to share.
import unicode
import ./spelling

// The personal details. Nothing else in a row is read, apart from its address, its group and a
// leader's mark.
pub type Detail = name | people | phone | help

pub type Consent = unrecorded | everything | only(List<Detail>) | refused | unreadable

pub fn Consent.allows(self, detail: Detail) -> Bool {
  claim if self is :unrecorded | :refused | :unreadable { not result }
  claim if self is :only(details) { result == details.has(detail) }
  claim if self is :everything { result }

  match self {
    :everything => true
    :only(details) => details.has(detail)
    :unrecorded | :refused | :unreadable => false
  }
}

// A blank cell says nothing either way. Any other answer that doesn't allow a detail objects to it.
pub fn Consent.objects_to(self, detail: Detail) -> Bool {
  claim if self is :unrecorded | :everything { not result }
  claim if self is :only(details) { result == not details.has(detail) }
  claim if self is :refused | :unreadable { result }

  self is not :unrecorded and not @allows(detail)
}

// Whether it's a no, an "only" or an answer that isn't understood. Even an "only" that lists every
// detail withholds something, since it stops an unclear address being quoted.
pub fn Consent.withholds_anything(self) -> Bool { self is not :unrecorded | :everything }

const yes_words: [Str] = [
  "○", "〇", "◯", "◎", "✓", "✔", "可", "はい", "同意", "同意する", "同意済", "同意済み", "あり",
  "有", "すべて", "全て", "yes", "ok", "all",
]

const no_words: [Str] = [
  "×", "✕", "✖", "x", "不可", "否", "いいえ", "不同意", "同意しない", "拒否", "なし", "無",
  "非公開", "no",
]

const only_words: [Str] = ["のみ", "のみ可", "だけ", " only"]

table detail_named(word: Str) -> Detail? {
  "氏名" or "名前" or "name"                 => :name
  "人数" or "people"                         => :people
  "電話" or "電話番号" or "phone"            => :phone
  "支援" or "要支援" or "支援内容" or "help" => :help
  else                                       => none
}

// The whole cell has to be understood. Looking for 同意 or 電話 inside it would find consent in
// 同意しない (doesn't agree) and in 電話以外 (anything but the phone).
pub fn parse(cell: Str) -> Consent {
  text = spelling.tidy(cell).lower_ascii()
  if text.is_empty() { return :unrecorded }
  if yes_words.has(text) { return :everything }
  if no_words.has(text) { return :refused }
  :only(listed_details(text) else return :unreadable)
}

// A list has to end in "only", since 電話 alone may mean that they were asked by phone.
fn listed_details(text: Str) -> List<Detail>? {
  list = try spelling.without_suffix(text, only_words)
  var details = List<Detail>()
  for word in unicode.split_where(list, c => c is ' ' | '・' | '、' | ',' | '/' | '+' | 'と') {
    if word is not "" | "and" { details.push(try detail_named(word)) }
  }

  // Lists that mean the same are equal, whatever their order.
  if details.is_empty() { none } else { Detail.all.filter(detail => details.has(detail)) }
}

pub fn is_no_or_only(cell: Str) -> Bool { parse(cell) is :refused | :only(_) }

const not_withdrawn_words: [Str] = ["", "なし", "無し", "無"]

// Reads a cell under a heading such as 同意撤回. Even a × there may mean that consent is gone.
pub fn is_withdrawal(cell: Str) -> Bool { not not_withdrawn_words.has(spelling.tidy(cell)) }

// The two ways in which a column that gives no consent can still make its whole row a no. One
// headed 同意(電話) can only object, and one headed 同意撤回 is for withdrawals.
pub type Veto = objection | withdrawal

pub fn Veto.is_cast_by(self, cell: Str) -> Bool {
  match self {
    :objection => is_no_or_only(cell)
    :withdrawal => is_withdrawal(cell)
  }
}

test parse {
  " "                  => :unrecorded
  "○"                  => :everything
  "〇"                 => :everything
  "ＹＥＳ"             => :everything
  "×"                  => :refused
  "同意しない"         => :refused
  "氏名のみ"           => :only([:name])
  "名前と電話だけ"     => :only([:name, :phone])
  "Name and help only" => :only([:name, :help])
  "電話以外"           => :unreadable
  "電話"               => :unreadable
  "○（電話は不可）"    => :unreadable
  "家族のみ"           => :unreadable
  "のみ"               => :unreadable
  "確認中"             => :unreadable
  "0"                  => :unreadable
  "1"                  => :unreadable
  "同上"               => :unreadable
}

expect yes_words.all(word => not no_words.has(word))
