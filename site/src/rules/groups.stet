// The groups, 班, into which an association is divided.
import ./numerals
import ./spelling { without_prefix, without_suffix }

const largest_number = 99

pub type GroupNumber = Int where 1 <= it <= largest_number

// A door is in `no_group` if no row in its block gives one. That counts as one more group.
pub type Group = numbered(GroupNumber) | no_group

// Groups are walked in this order. While they aren't followed, every door's is none.
pub fn rank(group: Group?) -> Int {
  match group {
    none => 0
    some(:numbered(number)) => number
    some(:no_group) => largest_number + 1
  }
}

// The whole cell has to be understood, and only its number is kept. Its words may be a leader's
// name, and a group is printed without consent.
pub fn parse(cell: Str) -> GroupNumber? {
  text = spelling.tidy(cell)
  bare = without_suffix(text, ["班", "組"]) else text
  (numeral, rest) = try numerals.leading((without_prefix(bare, ["第"]) else bare).trim())
  if rest.is_empty() { GroupNumber.of(numeral.value) } else { none }
}

test parse {
  "1"            => 1
  "９９"         => 99
  "03"           => 3
  "③"            => 3
  "第1班"        => 1
  "第 ２ 組"     => 2
  "第三"         => 3
  "十二班"       => 12
  "二〇"         => 20
  ""             => none
  "班"           => none
  "0"            => none
  "100"          => none
  "百"           => none
  "-1"           => none
  "1.5"          => none
  "1 2"          => none
  "2組3班"       => none
  "3班班"        => none
  "3班長"        => none
  "3人"          => none
  "A"            => none
  "田中さんの班" => none
  "三田班"       => none
}

pub const leader_marks: [Str] = ["班長", "組長", "leader"]

// The whole cell has to be the word, since 副班長 is a deputy and 前班長 a former leader.
pub fn is_leader_mark(cell: Str) -> Bool { leader_marks.has(spelling.tidy(cell).lower_ascii()) }

test is_leader_mark {
  "班長"          => true
  "組長"          => true
  "Leader"        => true
  "ＬＥＡＤＥＲ"  => true
  "\u{3000}班長 " => true
  ""              => false
  "副班長"        => false
  "前班長"        => false
  "3班長"         => false
  "班長・会計"    => false
  "班長さん"      => false
  "班 長"         => false
  "leaders"       => false
  "○"             => false
  "同上"          => false
}
