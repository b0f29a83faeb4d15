// Reads one address, however it's spelled. 桜台一丁目二番三号 and 桜台１ー２ー３ come out the same.
import unicode
import ./numerals
import ./spelling { without_prefix, without_suffix }

// The three numbers that lead to a building: 丁目, 番 and 号.
pub data Lot { district: Int, block: Int, number: Int }

// A basement's floor is negative. No floor or room is 0, which the walk uses for a missing one.
pub type FloorNumber = Int where it != 0
pub type RoomNumber = Int where it > 0

// The town and the building's name are empty if they weren't written.
pub data Address {
  town: Text,
  lot: Lot,
  building: Text = "",
  floor: FloorNumber? = none,
  room: RoomNumber? = none,
}

pub type Problem =
  | blank
  | missing_number
  | turned_into_date
  | no_room
  | name_in_address
  | unknown_town
  | untrusted_town
  | which_town
  | which_building

// `numbers` has as many of the district, block and building numbers as could be read.
pub data Doubt { problem: Problem, numbers: List<Int> = [] }

pub type Place = clear(Address) | unclear(Doubt)

// A surname alone may well be part of a town's or a building's name, as in 山田荘.
const shortest_full_name = 4

const largest_district = 99
const largest_block = 9999
const largest_number = 999

// What may follow each number. A longer word comes before one that it starts with.
const after_district: [Str] = ["丁目", "丁", "-", "の", "ノ"]
const after_block: [Str] = ["番地の", "番地", "番の", "番", "-", "の", "ノ"]
const after_number: [Str] = ["号棟", "号"]
pub const after_wing: [Str] = ["号棟", "棟"]
const after_room: [Str] = ["号室", "号", "室"]
const after_floor: [Str] = ["階", "F", "f"]
const after_door_number: [Str] = ["号棟", "号室", "号", "室", "階", "F", "f"]
const before_basement: [Str] = ["地下", "B"]

const care_of_words: [Str] = ["様方", "さん方"]

pub fn Place.address(self) -> Address? {
  match self {
    :clear(address) => address
    :unclear(_) => none
  }
}

// As many of the district, block and building numbers as could be read.
pub fn Place.numbers(self) -> List<Int> {
  match self {
    :clear(address) => address.lot.numbers()
    :unclear(doubt) => doubt.numbers
  }
}

pub fn Lot.numbers(self) -> List<Int> { [@district, @block, @number] }

pub fn Lot.label(self) -> Text { "{@district}-{@block}-{@number}" }

// The room's number, and the floor unless that number gives it, as in 2F-5. A house has neither.
pub fn Address.door_label(self) -> Text {
  room = @room else return @floor.map(floor_label) else ""
  if @floor is some(floor) and @floor != floor_of(room) {
    "{floor_label(floor)}-{room}"
  } else {
    "{room}"
  }
}

pub fn floor_label(floor: Int) -> Text {
  if floor < 0 { "B{-floor}F" } else { "{floor}F" }
}

// The one spelling that the page uses, as in "桜台1-2-3 さくらハイツ 201".
pub fn Address.label(self) -> Text {
  parts: List<Text> = ["{@town}{@lot.label()}", @building, @door_label()]
  parts.filter(part => not part.is_empty()).join(" ")
}

// Whether printing the address would print this person's name.
pub fn Address.gives_away(self, name: Str) -> Bool {
  label = spelling.key_of(@label())
  keys = [spelling.key_of(name), spelling.name_key(name)]
  if keys.any(key => key.char_count() >= shortest_full_name and label.contains(key)) { return true }

  // A shorter name counts if it's all that the building is called.
  not keys[1].is_empty() and spelling.name_key(@building) == keys[1]
}

// What comes before an address's numbers, even if some of them are missing.
pub fn town_in(written: Str) -> Text? {
  reading = find_numbers(without_postcode(spelling.tidy(written)))
  if reading.numbers.is_empty() { none } else { reading.before }
}

// What may be a town's or a building's name in an address that's unclear. Other words may stand
// beside a name there, so each word counts by itself too.
pub fn possible_names(written: Str) -> List<Text> {
  text = plain_text(written)
  reading = find_numbers(text)
  rest = if reading.numbers.is_empty() { text[..] } else { without_care_of(reading.after) }
  words = reading.before.split(' ').list() + [rest] + rest.split(' ').list()
  names = [reading.before.replace(" ", "")].list()
    + words.map(word => with_plain_wing(split_door(word).0))
  names.filter(name => not name.is_empty())
}

// A town keeps any space that follows it, since that makes it more likely to be a stray word.
pub fn parse(written: Str) -> Place {
  text = plain_text(written)
  if text.is_empty() { return :unclear(Doubt { problem: :blank }) }
  if is_date(text) { return :unclear(Doubt { problem: :turned_into_date }) }

  reading = find_numbers(text)
  if may_be_phone(reading.numbers) and not text.contains("丁") {
    return :unclear(Doubt { problem: :missing_number })
  }

  [district, block, number] = reading.numbers[..]
    else return :unclear(Doubt { problem: :missing_number, numbers: reading.numbers })

  house = Address { town: reading.before, lot: Lot { district, block, number } }
  if with_door(house, without_care_of(reading.after)) is some(address)
      and not has_stray_word(address) {
    return :clear(address)
  }

  :unclear(Doubt { problem: :no_room, numbers: reading.numbers })
}

fn plain_text(written: Str) -> Text {
  tidied = spelling.tidy(written).replace("(", " ").replace(")", " ")
  without_postcode(tidied.trim())
}

fn without_postcode(text: Str) -> Str {
  rest = text.trim_prefix("〒").trim()
  (area, after_area) = unicode.split_prefix_where(rest, c => c.is_digit())
  (local, after) = unicode.split_prefix_where(after_area.trim_prefix("-"), c => c.is_digit())
  if area.size + local.size == 7 and area.size is 3 | 7 { after.trim() } else { rest }
}

// A spreadsheet takes 1-2-3 for a date, and rewrites it as 2001/2/3.
fn is_date(text: Str) -> Bool {
  parts = text.split('/').list()
  parts.size == 3 and parts.all(part => part.to_int() is not none)
}

// An unclear address's numbers are printed for everyone, and 03-1234-5678 starts like 3-1234.
fn may_be_phone(numbers: [Int]) -> Bool { numbers.size == 2 and numbers[1] >= 1000 }

data Reading { before: Text = "", numbers: List<Int> = [], after: Text = "" }

// Towns have numerals in their names, as 三軒茶屋 and 麻布十番 do. So this tries each numeral in
// turn, and keeps the first that leads furthest.
fn find_numbers(text: Str) -> Reading {
  var best = Reading {}, was_numeral = false
  for (at, c) in unicode.char_indices(text) {
    if numerals.is_numeral(c) and not was_numeral {
      (numbers, after) = read_numbers(text[at..])
      if numbers.size > best.numbers.size { best = Reading { before: text[..at], numbers, after } }
    }

    // A town's name has no digits and no district, so the numbers can't start any later.
    if c.is_digit() or ends_district(text[at..]) { break }

    // What looked like a district was part of a name, as in 八丁堀.
    if c == '丁' { best = Reading {} }
    was_numeral = numerals.is_numeral(c)
  }

  best
}

// Some cities write 三丁 for 三丁目.
fn ends_district(text: Str) -> Bool {
  rest = text.strip_prefix("丁") else return false
  next = rest.char_list().first() else return true
  next is '目' | ' ' or numerals.is_numeral(next)
}

// Returns up to three numbers, and what follows the last.
fn read_numbers(text: Str) -> (List<Int>, Str) {
  (district, at_block) = read_part(text, after_district, largest_district) else return ([], text)
  (block, at_number) =
    read_part(at_block, after_block, largest_block) else return ([district], at_block)

  // In 1-2-201 and 1-2-3号室 the last number is a room's, so the building's is missing.
  largest = if block < 100 { 99 } else { largest_number }
  (number, rest) = read_part(at_number, after_number, largest, may_run_on: true)
    else return ([district, block], at_number)

  if rest.starts_with("室") { return ([district, block], at_number) }
  ([district, block, number], rest)
}

// Reads a number and the word that ends it. With `may_run_on`, a name can follow at once, unless
// the number is in kanji and so might be the start of that name, as the 三 of 三井ハイツ is.
fn read_part(text: Str, endings: [Str], largest: Int, may_run_on: Bool = false) -> (Int, Str)? {
  from text

  (numeral, rest) = try numerals.leading(text)
  if not 1 <= numeral.value <= largest { return none }
  if without_prefix(rest.trim(), endings) is some(after) { return (numeral.value, after.trim()) }

  is_ended = rest.is_empty() or without_prefix(rest, [" ", "-", "の"]) is not none
  if is_ended or (may_run_on and not numeral.is_kanji) {
    (numeral.value, rest.trim())
  } else {
    none
  }
}

// "田中様方" means "care of Tanaka". It names a person and not a door, so it's left out. If it has
// a kanji numeral, that may be a room's or the 千 of 千葉, so it stays and makes the address
// unclear.
fn without_care_of(text: Str) -> Str {
  if not text.ends_with("方") { return text }
  (before, word) = unicode.split_suffix_where(text, c => c != ' ' and not c.is_digit())
  if word.char_list().any(numerals.is_numeral) { return text }

  // In 3階田中様方, the 階 goes with the number.
  host = if numerals.trailing(before) is none {
    word
  } else {
    without_prefix(word, after_door_number) else word
  }

  text[..text.size - host.size]
}

// A care-of anywhere but at the end leaves no telling where the host's name begins, and a ditto
// that wasn't written out stands for nothing.
fn has_stray_word(address: Address) -> Bool {
  words = "{address.town} {address.building}"
  care_of_words.any(word => words.contains(word))
    or spelling.ditto_marks.any(mark => words.contains(mark))
}

// Adds what follows the three numbers. Returns none unless that's a door in a building, since any
// other words there may be private, and an address is printed for everyone.
fn with_door(house: Address, written: Str) -> Address? {
  if trim_links(written).is_empty() { return house }

  (building, written_floor, room) = split_door(written)
  if room is none and written_floor is none { return none }

  // More digits than a wing's number has would be part of a phone number.
  if building.char_list().count(c => c.is_digit()) > 3 { return none }
  floor = if written_floor is none { floor_of(room) } else { written_floor }
  Address { ..house, building: with_plain_wing(building), floor, room }
}

// Writes 十一号棟 as 11号棟, so that it's one wing either way, and sorts by its number.
fn with_plain_wing(building: Str) -> Text {
  unmarked = without_suffix(building, after_wing) else return building
  (name, numeral) = numerals.trailing(unmarked) else return building
  "{name}{numeral.value}{building[unmarked.size..]}"
}

// Returns the building's name, and the floor and the room that are written after it.
fn split_door(written: Str) -> (Str, FloorNumber?, RoomNumber?) {
  (before_room, room) = split_room(trim_links(written))
  (before_floor, floor) = split_floor(trim_links(before_room))
  (trim_links(before_floor), floor, room)
}

fn trim_links(text: Str) -> Str {
  unicode.trim_where(text.trim_prefix("の"), c => c is ' ' | '-' | '、' | ',' | '#')
}

// A small number after a name is only a room if it says so, since コーポ田中2 is a building's name.
fn split_room(text: Str) -> (Str, RoomNumber?) {
  marked = without_suffix(text, after_room)
  (before, numeral) = numerals.trailing((marked else text).trim()) else return (text, none)
  is_sure = marked is not none or numeral.value >= 100 or before.is_empty() or before.ends_with("-")
  if is_sure and 1 <= numeral.value <= 9999 { (before, numeral.value) } else { (text, none) }
}

fn split_floor(text: Str) -> (Str, FloorNumber?) {
  unmarked = without_suffix(text, after_floor) else return (text, none)
  (before, numeral) = numerals.trailing(unmarked) else return (text, none)
  if not 1 <= numeral.value <= 99 { return (text, none) }
  if without_suffix(before, before_basement) is some(building) { return (building, -numeral.value) }
  (before, numeral.value)
}

// Room 1203 is on the twelfth floor. Room 5 could be on any.
fn floor_of(room: RoomNumber?) -> FloorNumber? {
  number = try room
  if number < 100 { none } else { number / 100 }
}
