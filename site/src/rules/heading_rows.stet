// Tells a row of headings from a household's row, and either mistake is costly. A household that's
// taken for headings is on no paper. Headings that are missed leave their list under the columns of
// the list above, where a ○ for something else may be read as consent.
import ./address
import ./cells { Row }
import ./column_guesses { is_address, is_phone }
import ./consent
import ./headings { Heading, Role }
import ./spelling

// `above` has the roles that the headings of the list above give its columns.
pub fn is_heading(row: Row, above: [Role]) -> Bool {
  if row.cells.all(cell => headings.parse(cell).looks_like is none) { return false }
  if row.cells.any(cell => is_address(cell) or is_phone(cell)) { return false }

  clues = List.filled_by(row.cells.size, column => clue_in(row, column, above))
  if clues.size == above.size and clues.all(clue => clue.fits_list_above()) { return false }

  has_address_and_another(clues)
    or (has_sure_word(clues) and not clues.any(clue => clue.is_figure_or_mark()))
}

// A cell, read as a heading. `looks_like` is the heading's, once the rest of the row is allowed
// for.
data Clue { cell: Str, heading: Heading, looks_like: Role?, role_above: Role? }

fn clue_in(row: Row, column: Int, above: [Role]) -> Clue {
  cell = row.cell(column)
  heading = headings.parse(cell)
  Clue {
    cell,
    heading,
    looks_like: if marks_head_of_household(row, column, above) {
      Role.unused
    } else {
      heading.looks_like
    },
    role_above: above.get(column),
  }
}

// 世帯主 heads a column of names, but it's also what a row says of the person that it names.
fn marks_head_of_household(row: Row, column: Int, above: [Role]) -> Bool {
  row.cell(column) == "世帯主"
    and above.get(column) is some(:unused | :group)
    and not (above.find(:full_name) is some(at)
      and headings.parse(row.cell(at)).looks_like is not none)
}

// Whether a household of the list above might have written this, as in "山田,住所(自宅),同意". If a
// row of such cells is headings after all, the columns that matter are unchanged.
fn Clue.fits_list_above(self) -> Bool {
  if @role_above is some(:consent) and consent.parse(@cell) is :unreadable { return false }
  if @cell == Role.unused.heading or @heading.is_about_withdrawal() { return false }

  is_read_the_same = @role_above == @looks_like and not @heading.has_unknown_remark
  match @looks_like else Role.unused {
    :unused => true
    :full_name => false
    :address => is_read_the_same and @heading.has_remark
    else => is_read_the_same
  }
}

// Whether there's an address's heading, and a second heading if there's a second cell.
fn has_address_and_another(clues: [Clue]) -> Bool {
  // Without a name's heading beside it, 住所(調査中) is a household's answer.
  has_name = clues.any(clue => clue.looks_like is some(:full_name))
  has_address = clues.any(clue => {
    clue.looks_like is some(:address) and (has_name or not clue.heading.has_unknown_remark)
  })

  has_address and known_among(clues) >= min(2, clues.size)
}

// 住所 is enough by itself. 氏名 needs a second heading, and one such as 撤回日 will do.
fn has_sure_word(clues: [Clue]) -> Bool {
  has_second = known_among(clues) > 1 or clues.any(clue => clue.heading.is_about_withdrawal())
  clues.any(
    clue => clue.heading.is_surely_address() or (has_second and clue.heading.is_surely_name())
  )
}

fn known_among(clues: [Clue]) -> Int { clues.count(clue => clue.looks_like is not none) }

fn Clue.is_figure_or_mark(self) -> Bool {
  is_figure(@cell) or (@role_above is some(:consent) and is_mark(@cell))
}

// What may stand between and after a household's numbers, as their keys.
const figure_words: [Str] = [
  "丁目", "番地", "番", "号", "棟", "室", "ノ", "/", "人", "名", "班", "組",
]

// Whether a cell is a household's number or the start of its address, as 2人 and 1丁目5番 are. A
// heading may begin with a numeral too, as 一人暮らし does, or be a year.
fn is_figure(cell: Str) -> Bool {
  var key = spelling.key_of(cell)
  if key.is_empty() or not key[0].is_digit() { return false }
  if spelling.tidy(cell).to_int() is some(2000..=2099) { return false }
  if address.parse(cell).numbers().size > 1 or key.contains("丁目") { return true }

  for word in figure_words { key = key.replace(word, "") }
  key.bytes.all(c => c.is_digit())
}

// A longer yes or no, such as 同意 or No, may be a heading.
fn is_mark(cell: Str) -> Bool {
  cell.char_count() == 1 and consent.parse(cell) is :everything | :refused
}
