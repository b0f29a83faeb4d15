import ./rosters { brief_roster, households_in }

test "a no on one row outweighs a yes on another" {
  household = households_in(brief_roster("林,1-2-3,○,111\n林,1-2-3,×,222"))[0]
  expect Detail.all.all(detail => values_of(household, detail).is_empty())
  expect has_mixed_consent(household)
}

test "a limited yes narrows a full one" {
  household = households_in(brief_roster("林,1-2-3,○,111\n林,1-2-3,氏名のみ,222"))[0]
  expect values_of(household, :name) == ["林", "林"]
  expect values_of(household, :phone).is_empty()
}

test "a row with no answer neither objects nor borrows another row's yes" {
  household = households_in(brief_roster("林,1-2-3,○,111\n林,1-2-3,,222,透析"))[0]
  expect values_of(household, :phone) == ["111"]
  expect values_of(household, :help).is_empty()
  expect not has_mixed_consent(household)
}
