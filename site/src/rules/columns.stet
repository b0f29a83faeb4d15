// Works out what each column of the roster holds.
import ./address
import ./cells { Row }
import ./column_guesses { guess_roles, is_address, is_phone, likeliest }
import ./consent
import ./spelling

// `heading` is what the page writes above a column when the secretary chooses its role.
pub table Role | heading: Str {
  full_name    | "氏名"
  address      | "住所"
  building     | "建物名"
  room         | "部屋番号"
  people       | "人数"
  phone        | "電話"
  help         | "要支援"
  consent      | "同意"
  group        | "班"
  unused       | "(不使用)"
}

// Rows that share their columns. Two lists that are pasted one after the other are two sections.
pub data Section {
  heading: Row?,
  roles: List<Role>,
  rows: List<Row>,
  // These have no detail, but a heading such as 同意(電話), so a no in one counts and a yes
  // doesn't.
  objecting_columns: List<Int> = [],
  // These have no role, but a heading such as 同意撤回, so nearly anything in one is a no.
  withdrawal_columns: List<Int> = [],
  // These have no role because of a remark, as in 電話(緊急連絡先). What they hold may be someone
  // else's.
  unread_columns: List<Int> = [],
}

pub fn sections_of(text: Str) -> List<Section> {
  var sections = List<Section>()
  for row in cells.rows_of(text) {
    if is_heading(row, sections.last()?.roles else [])
        and not (sections.last() is some(above) and above.could_hold(row)) {
      sections.push(Section {
        heading: row,
        roles: row.cells.map(cell => role_under(cell)),
        rows: [],
      })
    } else if edit sections.last() is some(section) {
      section.rows.push(row)
    } else {
      sections.push(Section { heading: none, roles: [], rows: [row] })
    }
  }

  for edit section in sections {
    section.unread_columns = section.columns_headed(has_unknown_remark)
    section.withdrawal_columns =
      section.columns_headed(is_about_withdrawal).filter(column => section.roles[column] is :unused)

    // A contact's address would pass for the household's, and so would a date such as 27-1-5.
    never_guessed = section.unread_columns + section.withdrawal_columns
    if section.heading is none {
      section.roles = guess_roles(section.rows)
    } else if not section.roles.has(:address)
        and likeliest(section.rows, section.roles, is_address, except: never_guessed)
          is some(column) {
      section.roles[column] = :address
    }

    section.objecting_columns = section.columns_headed(is_about_consent).filter(column => {
      section.roles[column] is :unused | :group and not section.withdrawal_columns.has(column)
    })
  }

  sections
}

fn Section.columns_headed(self, passes: fn(Str) -> Bool) -> List<Int> {
  heading = @heading else return []
  List.filled_by(@roles.size, column => column).filter(column => passes(heading.cell(column)))
}

fn is_about_consent(heading: Str) -> Bool {
  words = spelling.key_of(heading)
  words.contains("同意") or words.contains("consent")
}

fn is_about_withdrawal(heading: Str) -> Bool { spelling.key_of(heading).contains("撤回") }

// No household would give one of these as an answer, as it might 同意, 要支援 or 世帯主.
const sure_address_headings: [Str] = ["住所", "ご住所", "現住所", "所在地", "address"]
const sure_name_headings: [Str] = ["氏名", "名前", "お名前", "世帯主名", "世帯主氏名", "姓", "name"]

// With one of these after it, as in 住所(不明), a heading's word is a household's answer.
const answering_remarks: [Str] = ["不明)", "未定)", "確認中)", "未確認)", "なし)", "unknown)"]

// With one of these after it, a heading is still about the household's own address or detail.
const known_remarks: [Str] = [
  "自宅)", "携帯)", "固定)", "本人)", "世帯主)", "漢字)", "内容)", "有無)", "人)", "必須)", "任意)",
  "home)", "mobile)",
]

// Missing a row of headings would leave its list under the columns of the list above, where a ○ for
// something else may be read as consent.
fn is_heading(row: Row, above: [Role]) -> Bool {
  roles = row.cells.map(cell => role_named(cell))
  known = roles.count(role => role is not none)
  if known == 0 or row.cells.any(cell => is_address(cell) or is_phone(cell)) { return false }

  has_answer = any column in 0..roles.size {
    is_figure(row.cell(column))
      or (above.get(column) is some(:consent) and is_mark(row.cell(column)))
  }

  words = row.cells.map(cell => spelling.key_of(cell))
  has_second_heading = known > 1 or words.any(word => is_about_withdrawal(word))
  has_sure_word = words.any(word => {
    sure_address_headings.has(word) or (has_second_heading and sure_name_headings.has(word))
  })

  // Without a name's heading beside it, 住所(調査中) is a household's answer.
  has_name = any column in 0..roles.size {
    roles[column] is some(:full_name) and not marks_head_of_household(row, column, above)
  }

  has_address = any column in 0..roles.size {
    roles[column] is some(:address) and (has_name or not has_unknown_remark(row.cell(column)))
  }

  (has_address and known >= min(2, roles.size)) or (has_sure_word and not has_answer)
}

// What may stand between and after a household's numbers, as their keys.
const figure_words: [Str] = [
  "丁目", "番地", "番", "号", "棟", "室", "ノ", "/", "人", "名", "班", "組",
]

// Whether a cell is a household's number or the start of its address, as 2人 and 1丁目5番 are. A
// heading may begin with a numeral too, as 一人暮らし does, or be a year.
fn is_figure(cell: Str) -> Bool {
  var key = spelling.key_of(cell)
  if key.is_empty() or not key[0].is_digit() { return false }
  if spelling.tidy(cell).to_int() is some(2000..=2099) { return false }
  if address.parse(cell).numbers().size > 1 or key.contains("丁目") { return true }

  for word in figure_words { key = key.replace(word, "") }
  key.bytes.all(c => c.is_digit())
}

// A longer yes or no, such as 同意 or No, may be a heading.
fn is_mark(cell: Str) -> Bool {
  cell.char_count() == 1 and consent.parse(cell) is :everything | :refused
}

// 世帯主 heads a column of names, but it's also what a row says of the person that it names.
fn marks_head_of_household(row: Row, column: Int, roles: [Role]) -> Bool {
  row.cell(column) == "世帯主"
    and roles.get(column) is some(:unused | :group)
    and not (roles.find(:full_name) is some(at) and role_named(row.cell(at)) is not none)
}

// Whether a row that reads as headings may be one of this section's households, as
// "山田,住所(自宅),同意" is. If it's headings after all, the columns that matter are unchanged.
fn Section.could_hold(self, row: Row) -> Bool {
  if row.cells.size != @roles.size { return false }
  for column in 0..@roles.size {
    cell = row.cell(column)
    role = role_named(cell) else :unused
    if @roles[column] is :consent and consent.parse(cell) is :unreadable { return false }
    if cell == Role.unused.heading or is_about_withdrawal(cell) { return false }
    if role is :unused or marks_head_of_household(row, column, @roles) { continue }
    if role != @roles[column] or role is :full_name or has_unknown_remark(cell) { return false }
    if role is :address and not spelling.tidy(cell).has('(') { return false }
  }

  true
}

// Returns a heading's word, and all that follows its opening bracket.
fn word_and_remark(heading: Str) -> (Text, Text?) {
  text = spelling.tidy(heading).lower_ascii().replace(" ", "")
  (word, remark) = text.cut('(')
  (Text(word), remark.map(rest => Text(rest)))
}

fn has_unknown_remark(heading: Str) -> Bool {
  (word, some(remark)) = word_and_remark(heading) else return false
  role_of_word(word) is some(role)
    and role is not :consent | :group
    and not known_remarks.has(remark)
}

pub fn role_under(heading: Str) -> Role {
  if has_unknown_remark(heading) { :unused } else { role_named(heading) else :unused }
}

// Returns none unless the page knows the heading. Even with an unknown remark, a known word helps
// to tell headings from a household.
pub fn role_named(heading: Str) -> Role? {
  (word, remark) = word_and_remark(heading)
  rest = remark else return role_of_word(word)
  if answering_remarks.has(rest) { return none }
  if word.is_empty() { return :unused }

  // A remark can turn consent around, as in 同意(しない人は○), "circle if you don't agree".
  role = try role_of_word(word)
  if role is :consent { :unused } else { role }
}

table role_of_word(word: Str) -> Role? {
  "氏名" or "名前" or "お名前" or "世帯主" or "世帯主名" or "世帯主氏名" => :full_name
  "姓" or "名" or "name" or "household" => :full_name
  "住所" or "ご住所" or "現住所" or "番地" or "所在地" or "address" => :address
  "町名" or "丁目" or "番" or "号"      => :address
  "建物" or "建物名" or "マンション名" or "方書" or "building" => :building
  "部屋" or "部屋番号" or "号室" or "室番号" or "room" => :room
  "人数" or "世帯人数" or "家族数" or "世帯員数" or "people" => :people
  "電話" or "電話番号" or "携帯" or "携帯電話" or "連絡先" or "tel" or "phone" => :phone
  "要支援" or "支援" or "要支援者" or "要援護" or "要配慮" or "支援内容" => :help
  "help" or "needshelp"                 => :help
  "同意" or "同意欄" or "共有同意" or "情報共有" or "共有可否" or "consent" => :consent
  "班" or "班名" or "班番号" or "group" => :group
  else                                  => none
}

const remarks_headings: [Str] = ["備考", "メモ", "notes", "remarks"]

// Whether a column may be filled in with ○ or あり. Any that the page doesn't know may be, and so
// may a group's, whose words aren't read.
pub fn Section.may_hold_marks(self, column: Int) -> Bool {
  role = @roles.get(column) else return false
  is_remarks = @heading is some(row) and remarks_headings.has(spelling.key_of(row.cell(column)))
  role is :help | :consent | :group | :unused and not is_remarks
}

// If there are several, only the leftmost is read.
pub fn Section.group_column(self) -> Int? { @roles.find(:group) }
