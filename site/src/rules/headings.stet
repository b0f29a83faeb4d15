// Reads one column's heading. No other module goes by how a heading is spelled.
import ./spelling

// `heading` is what the page writes above a column when the secretary chooses its role.
pub table Role | heading: Str {
  full_name    | "氏名"
  address      | "住所"
  building     | "建物名"
  room         | "部屋番号"
  people       | "人数"
  phone        | "電話"
  help         | "要支援"
  consent      | "同意"
  group        | "班"
  unused       | "(不使用)"
}

pub fn Role.is_part_of_address(self) -> Bool { self is :address | :building | :room }

table known_word(word: Str) -> Role? {
  "氏名" or "名前" or "お名前" or "世帯主" or "世帯主名" or "世帯主氏名" => :full_name
  "姓" or "名" or "name" or "household" => :full_name
  "住所" or "ご住所" or "現住所" or "番地" or "所在地" or "address" => :address
  "町名" or "丁目" or "番" or "号"      => :address
  "建物" or "建物名" or "マンション名" or "方書" or "building" => :building
  "部屋" or "部屋番号" or "号室" or "室番号" or "room" => :room
  "人数" or "世帯人数" or "家族数" or "世帯員数" or "people" => :people
  "電話" or "電話番号" or "携帯" or "携帯電話" or "連絡先" or "tel" or "phone" => :phone
  "要支援" or "支援" or "要支援者" or "要援護" or "要配慮" or "支援内容" => :help
  "help" or "needshelp"                 => :help
  "同意" or "同意欄" or "共有同意" or "情報共有" or "共有可否" or "consent" => :consent
  "班" or "班名" or "班番号" or "group" => :group
  else                                  => none
}

// A remark is what's in round brackets after a heading's word, as 自宅 is in 電話(自宅).
type Remark = own | answer | other

// After an `own` remark, a heading is still about the household's own address or detail. After an
// `answer`, as in 住所(不明), it's what a household has written, and no heading at all.
table remark_for(words: Str) -> Remark {
  "自宅" or "携帯" or "固定" or "本人" or "世帯主" or "漢字" or "home" or "mobile" => :own
  "内容" or "有無" or "人" or "必須" or "任意" => :own
  "不明" or "未定" or "確認中" or "未確認" or "なし" or "unknown" => :answer
  else                                         => :other
}

pub type Heading {
  written: Str,
  // The kind of heading that it looks like, which is none unless the page knows it. This helps to
  // tell headings from a household, even where the column won't be read.
  pub readonly looks_like: Role?,
  pub readonly has_remark: Bool,
  // As in 電話(緊急連絡先), whose column may be someone else's.
  pub readonly has_unknown_remark: Bool,
}

pub fn parse(cell: Str) -> Heading {
  text = spelling.tidy(cell).lower_ascii().replace(" ", "")
  (word, bracketed) = text.cut('(')
  role = known_word(word)
  rest = bracketed else return Heading {
    written: cell,
    looks_like: role,
    has_remark: false,
    has_unknown_remark: false,
  }

  // Only a remark that ends the heading is known, since 電話(自宅)長男 is a son's.
  remark = rest.strip_suffix(")").map(words => remark_for(words)) else Remark.other

  // Any remark can turn consent around, as in 同意(しない人は○), "circle if you don't agree". A
  // remark with no word, such as the page's own (不使用), has no role either.
  has_no_role = role is some(:consent) or word.is_empty()
  Heading {
    written: cell,
    looks_like: if remark is :answer { none } else if has_no_role { Role.unused } else { role },
    has_remark: true,
    has_unknown_remark: role is not none | some(:consent | :group) and remark is not :own,
  }
}

// The role that its column is read with.
pub fn Heading.read_as(self) -> Role {
  if @has_unknown_remark { :unused } else { @looks_like else :unused }
}

// The questions below are about the whole heading, remark and all, however it's punctuated.
fn Heading.key(self) -> Text { spelling.key_of(@written) }

pub fn Heading.is_about_consent(self) -> Bool {
  key = @key()
  key.contains("同意") or key.contains("consent")
}

pub fn Heading.is_about_withdrawal(self) -> Bool { @key().contains("撤回") }

pub fn Heading.is_for_notes(self) -> Bool { @key() is "備考" | "メモ" | "notes" | "remarks" }

// No household would give one of these as an answer, as it might 同意, 要支援 or 世帯主. A key has
// no hiragana, so ご住所 and お名前 aren't among them (see README.md's limits).
pub fn Heading.is_surely_address(self) -> Bool {
  @key() is "住所" | "現住所" | "所在地" | "address"
}

pub fn Heading.is_surely_name(self) -> Bool {
  @key() is "氏名" | "名前" | "世帯主名" | "世帯主氏名" | "姓" | "name"
}
