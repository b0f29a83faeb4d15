import ./rosters { brief_roster, full_roster, households_in, papers_in }

test "a no on one row outweighs a yes on another" {
  household = households_in(brief_roster("林,1-2-3,○,111\n林,1-2-3,×,222"))[0]
  expect Detail.all.all(detail => values_of(household, detail).is_empty())
  expect has_mixed_consent(household)
}

test "a limited yes narrows a full one" {
  household = households_in(brief_roster("林,1-2-3,○,111\n林,1-2-3,氏名のみ,222"))[0]
  expect values_of(household, :name) == ["林", "林"]
  expect values_of(household, :phone).is_empty()
}

test "a row with no answer neither objects nor borrows another row's yes" {
  household = households_in(brief_roster("林,1-2-3,○,111\n林,1-2-3,,222,透析"))[0]
  expect values_of(household, :phone) == ["111"]
  expect values_of(household, :help).is_empty()
  expect not has_mixed_consent(household)
}

test "an unclear address is quoted only with full consent" {
  unclear = papers_in(full_roster("林,1-1-1 車椅子,,,,○\n森,1-1-2 車椅子,,,,氏名のみ")).unclear
  expect unclear.map(line => line.as_written) == ["1-1-1 車椅子", ""]
  expect unclear[1].doubt.numbers == [1, 1, 2] and unclear[1].shared.names == ["森"]
}
