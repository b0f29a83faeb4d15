fn outline(rows: Str) -> List<(Concern, List<Int>)> {
  notes_on(households.households_in(rows)).map(note => (note.concern, note.lines))
}

test outline {
  "林,1-1-1,○,,杖\n森,1-1-2\n林,1-1-1,○" => []
  "林,1-1-1,○\n林,1-1-1,×"               => [(:mixed_consent, [2, 3])]
  "林,1-1-1,保留"                        => [(:unreadable_consent, [2])]
  "林,1-1-1,氏名のみ,,杖"                => [(:silent_help, [2])]
  "林,1-1-1\n岡,1-1-2\n森,1-1-1"         => [(:same_door, [2, 4])]
  "林 実,1-1-1\n林実,2丁目"              => [(:same_name, [2, 3])]
  ",どこか\n,どこか"                     => []
}
