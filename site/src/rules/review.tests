import ./rosters { brief_roster, grouped_roster, households_in }

fn outline(rows: Str) -> List<(Concern, List<Int>)> {
  notes_on(households_in(brief_roster(rows))).map(note => (note.concern, note.lines))
}

test outline {
  "林,1-1-1,○,,杖\n森,1-1-2\n林,1-1-1,○" => []
  "林,1-1-1,○\n林,1-1-1,×"               => [(:mixed_consent, [2, 3])]
  "林,1-1-1,保留"                        => [(:unreadable_consent, [2])]
  "林,1-1-1,氏名のみ,,杖"                => [(:silent_help, [2])]
  "林,1-1-1\n岡,1-1-2\n森,1-1-1"         => [(:same_door, [2, 4])]
  "林 実,1-1-1\n林実,2丁目"              => [(:same_name, [2, 3])]
  ",どこか\n,どこか"                     => []
}

fn held_back(rows: Str) -> List<List<Int>> {
  outline(rows).filter(note => note.0 is :held_back).map(note => note.1)
}

test held_back {
  "林,1-1-1,○\n森,1-1-2,×\n林,2丁目,×\n林,1-1-1"       => [[2, 4, 5]]
  "林,1-1-1,○\n林,1-1-2,○\n林,,×\n森,,○\n森,,保留"     => [[2, 3, 4], [5, 6]]
  "林,1-1-1,○\n林,1-1-1-101,×\n林,2-2-2,×\n林,2丁目"   => [[2, 3]]
  "林,1-1-1,○,111\n林,2丁目,氏名のみ"                  => [[2, 3]]
  // Only the quoting of the address is held back.
  "林,2丁目,○\n林,1-1-1,氏名のみ"                      => [[2, 3]]
  // These are at one door, under names that differ or are missing.
  "林 実,1-1-1,○\n森,1-1-1,○\n林,1-1-1,×\n林 花,1-1-1" => [[2, 4]]
  ",1-1-1,○,111\n,1-1-2,○,222\n,1-1-1,×\n,1-1-2,×"     => [[2, 4], [3, 5]]
  "林 実,1-1-1,○\n林,1-1-1,×\n林 実,2丁目,×"           => [[2, 4], [2, 3]]
  // In these, no other household's row changes what's printed.
  "林,1-1-1,○\n林,2丁目,氏名のみ"                      => []
  "林,1-1-1,○\n林,1-1-1,×"                             => []
  "林,1-1-1\n林,2丁目,×"                               => []
  ",1-1-1,○,111\n,2丁目,×"                             => []
}

fn about_groups(rows: Str) -> List<(Concern, List<Int>)> {
  notes_on(households_in(grouped_roster(rows)))
    .filter(note => note.concern is :mixed_groups | :without_group)
    .map(note => (note.concern, note.lines))
}

test about_groups {
  "1,林,1-1-1,\n第一班,森,1-1-1,\n,岡,1-1-1,"         => []
  "1,林,1-1-1,\n2,林,1-1-1,\n,森,1-1-1,"              => [(:mixed_groups, [2, 3, 4])]
  ",林,1-1-1,\n1,岡,1-1-2,\n桜,森,1-1-1,"             => [(:without_group, [2, 4])]
  // An unclear address is no door.
  "1,林,2丁目,\n2,林,2丁目,\n,森,3丁目,\n1,岡,1-1-1," => []
  "1,林,2丁目,\n,森,1-1-1,"                           => []
}
