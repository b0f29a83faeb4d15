// Guesses what a column holds from its cells, where no heading says.
import ./address
import ./cells { Row }
import ./groups
import ./headings { Role }
import ./spelling

pub fn is_address(cell: Str) -> Bool { address.parse(cell) is :clear(_) }

pub fn is_phone(cell: Str) -> Bool {
  digits = spelling.key_of(cell)
  digits.size is 10 | 11 and digits.starts_with("0") and digits.to_int() is not none
}

// Without headings, only the columns that give themselves away are read. Consent is never guessed:
// a column of circles might as well mean that the dues are paid.
pub fn roles_in(rows: [Row]) -> List<Role> {
  var roles = List.filled(rows.map(row => row.cells.size).max() else 1, Role.unused)
  if likeliest(unused_among(roles), rows, is_phone) is some(column) and roles.size > 1 {
    roles[column] = :phone
  }

  if address_among(unused_among(roles), rows) is some(column) {
    roles[column] = :address
  } else {
    roles[roles.size - 1] = :address
  }

  if likeliest(unused_among(roles), rows, is_wordy) is some(column) and column < 2 {
    roles[column] = :full_name
  }

  roles
}

pub fn address_among(columns: [Int], rows: [Row]) -> Int? { likeliest(columns, rows, is_address) }

fn unused_among(roles: [Role]) -> List<Int> {
  List.filled_by(roles.size, column => column).filter(column => roles[column] is :unused)
}

// Taken for a name, a leader's mark would change which rows are combined.
fn is_wordy(cell: Str) -> Bool {
  cell.char_count() > 1
    and not cell.char_list().any(c => c.is_digit())
    and not groups.is_leader_mark(cell)
}

// Returns the first of these columns in which the most cells pass, unless none does.
fn likeliest(columns: [Int], rows: [Row], passes: fn(Str) -> Bool) -> Int? {
  var best: Int? = none
  var most = 0
  for column in columns {
    count = rows.count(row => passes(row.cell(column)))
    if count > most { (best, most) = (column, count) }
  }

  best
}
