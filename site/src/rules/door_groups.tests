import ./rosters { grouped_roster, households_in }

// "No group" is 0 here.
pub fn number_of(group: Group) -> Int {
  if group is :numbered(number) { number } else { 0 }
}

// The doors' groups, in the order of their addresses.
fn settled(rows: Str) -> List<Int> {
  of(households_in(grouped_roster(rows))).values().map(number_of)
}

test settled {
  // It's the first line that counts, and not the first household.
  ",林,1-1-1,\n2,森,1-1-1,\n1,林,1-1-1,"                   => [2]
  "4,,1-1-9,\n,,1-1-8,\n,,1-1-1,\n3,,1-1-2,\n,,1-1-10,"    => [3, 3, 3, 4, 4]
  "1,,1-1-5 梅荘101,\n2,,1-1-5 梅荘102,\n,,1-1-5 梅荘201," => [1, 2, 2]
  // No group passes to another block, district or town.
  "1,,1-1-1,\n,,1-2-1,\n2,,2-2-1,"                         => [1, 0, 2]
  "1,,桜台1-1-1,\n,,緑町1-1-2,"                            => [1, 0]
  // An unclear address moves no door.
  "1,,1-1-1,\n2,林,1丁目2番,\n,林,1-2-1,"                  => [1, 0]
  "2,林,1丁目1番,\n,林,1-1-1,"                             => []
}

// These are in the order of their addresses.
pub table Home | written: Str    | block: Int | building: Int | floor: Int {
  house        | "1-1-1"         | 1          | 1             | 1
  room_101     | "1-1-2 梅荘101" | 1          | 2             | 2
  room_102     | "1-1-2 梅荘102" | 1          | 2             | 2
  room_201     | "1-1-2 梅荘201" | 1          | 2             | 3
  last_house   | "1-1-10"        | 1          | 3             | 4
  next_block   | "1-2-1"         | 2          | 4             | 5
  next_door    | "1-2-2"         | 2          | 5             | 6
  far_away     | "2-2-2"         | 3          | 6             | 7
  unclear      | "1丁目1番"      | 0          | 0             | 0
}

pub table Cell | written: Str | number: Int? {
  blank        | ""           | none
  one          | "一班"       | 1
  two          | "2"          | 2
  ten          | "１０"       | 10
}

type OneOrTwo = Int where 1 <= it <= 2
pub data Member { group: Cell, name: OneOrTwo, home: Home, needs_help: Bool }
pub type Members = List<Member> where it.size <= 12

pub fn households_for(members: [Member]) -> List<Household> {
  rows = members.map(
    one => "{one.group.written},住民{one.name},{one.home.written},{if one.needs_help { "杖" } else { "" }}"
  )
  households_in(grouped_roster(rows.join("\n")))
}

fn own_group(home: Home, members: [Member]) -> Int? {
  members.filter(one => one.home == home).filter_map(one => one.group.number).first()
}

// A door has its own rows' group, or else that of the nearest door before it in its block, or else
// the nearest after. "No group" is 0.
pub fn group_by_model(home: Home, members: [Member]) -> Int {
  in_block = Home.all.filter(other => other.block == home.block)
  before = in_block.filter(other => Int(other) < Int(home))
  after = in_block.filter(other => Int(other) > Int(home))
  own_group(home, members)
    else before.filter_map(other => own_group(other, members)).last()
    else after.filter_map(other => own_group(other, members)).first()
    else 0
}

test "every door has the group that a plain model gives it" (members: Members) {
  homes = Home.all.filter(home => home is not :unclear and members.any(one => one.home == home))
  expected = homes.map(home => group_by_model(home, members))
  expect of(households_for(members)).values().map(number_of)
    == if expected.all(number => number == 0) { [] } else { expected }
}
