// What a heading looks like, and the role that its column is read with.
fn roles_for(cell: Str) -> (Role?, Role) {
  heading = parse(cell)
  (heading.looks_like, heading.read_as())
}

test roles_for {
  "電話"               => (:phone, :phone)
  "電 話（携帯）"      => (:phone, :phone)
  "電話（緊急連絡先）" => (:phone, :unused)
  "電話（自宅）長男"   => (:phone, :unused)
  "電話（自宅"         => (:phone, :unused)
  "電話（不明）"       => (none, :unused)
  "電話【自宅】"       => (none, :unused)
  "班（旧）"           => (:group, :group)
  "同意（本人）"       => (:unused, :unused)
  "(不使用)"           => (:unused, :unused)
  "会費"               => (none, :unused)
}
