// Puts the households in the order that a volunteer walks them. Building numbers run clockwise
// round a Japanese block, so counting upward is a lap of it.
import ./address { Address, Doubt, Lot }
import ./groups { Group, GroupNumber }
import ./households { Household }

part proofs/walk

// `group` is none in both of these unless the groups are followed.
pub data Stop { address: Address, group: Group?, household: Household }

pub type Unclear {
  pub readonly doubt: Doubt,
  pub readonly group: GroupNumber?,
  pub readonly household: Household,
}
  claim @household.place is :unclear(_)

// The order of the groups, said without the key that the sort uses.
spec fn is_earlier_group(a: Group?, b: Group?) -> Bool {
  match (a, b) {
    (some(:numbered(one)), some(:numbered(other))) => one < other
    (some(:numbered(_)), some(:no_group)) | (none, some(_)) => true
    else => false
  }
}

// The same for the walking order within a group.
pub spec fn comes_before(a: Address, b: Address) -> Bool {
  if a.town != b.town { return a.town < b.town }
  if a.lot.district != b.lot.district { return a.lot.district < b.lot.district }
  if a.lot.block != b.lot.block { return a.lot.block < b.lot.block }
  if a.lot.number != b.lot.number { return a.lot.number < b.lot.number }
  if a.building.size != b.building.size { return a.building.size < b.building.size }
  if a.building != b.building { return a.building < b.building }
  if a.floor != b.floor { return (a.floor else 0) < (b.floor else 0) }
  (a.room else 0) < (b.room else 0)
}

spec fn may_precede(a: Stop, b: Stop) -> Bool {
  if a.group != b.group { return is_earlier_group(a.group, b.group) }
  a.address == b.address or comes_before(a.address, b.address)
}

pub spec fn is_in_walking_order(stops: [Stop]) -> Bool {
  every later in 0..stops.size {
    every earlier in 0..later { may_precede(stops[earlier], stops[later]) }
  }
}

// The size of a building's name comes before the name, so that 2号棟 is visited before 10号棟.
pub fn position(address: Address) -> (Text, Int, Int, Int, (Int, Text), Int, Int) {
  lot = address.lot
  building = (address.building.size, address.building)
  (
    address.town,
    lot.district,
    lot.block,
    lot.number,
    building,
    address.floor else 0,
    address.room else 0,
  )
}

pub data Sorted { walk: List<Stop>, unclear: List<Unclear> }

// `group_at` has each door's group, or is empty if the groups aren't followed.
pub fn sort_out(all: [Household], group_at: Map<Address, Group>) -> Sorted {
  // Each household is on the walk or on the unclear list, and it's the address that decides which.
  claim every household: Household {
    result.walk.count(stop => stop.household == household)
        + result.unclear.count(lost => lost.household == household)
      == all.count(other => other == household)
  }

  claim every stop in result.walk { stop.household.place == :clear(stop.address) }
  claim every lost in result.unclear { lost.household.place == :unclear(lost.doubt) }
  claim is_in_walking_order(result.walk)
  claim every stop in result.walk { stop.group == group_at.get(stop.address) }
  claim every lost in result.unclear {
    lost.group == if group_at.is_empty() { none } else { lost.household.group() }
  }

  var walk = List<Stop>(), unclear = List<Unclear>()
  for household in all {
    match household.place {
      :clear(address) => walk.push(Stop { address, group: group_at.get(address), household })
      :unclear(doubt) => {
        group = if group_at.is_empty() { none } else { household.group() }
        unclear.push(Unclear { doubt, group, household })
      }
    }
  }

  walk.sort_by(stop => (groups.rank(stop.group), position(stop.address)))
  Sorted { walk, unclear }
}

// How much of an address two stops may have in common.
pub type Grain = door | floor | building | block

// What a cut may keep whole: a group, or as much of a door, floor, building or block as is in one.
pub type Unit = group | in_group(Grain)

pub spec fn are_together(a: Stop, b: Stop, unit: Unit) -> Bool {
  a.group == b.group and if unit is :in_group(grain) { are_alike(a.address, b.address, grain) }
}

// Whether two addresses have the same door, floor, building or block.
pub spec fn are_alike(a: Address, b: Address, grain: Grain) -> Bool {
  same_block = a.town == b.town and a.lot.district == b.lot.district and a.lot.block == b.lot.block
  same_building = same_block and a.lot.number == b.lot.number and a.building == b.building
  match grain {
    :door => same_building and a.floor == b.floor and a.room == b.room
    :floor => same_building and a.floor == b.floor
    :building => same_building
    :block => same_block
  }
}

// Returns the address with everything finer than `grain` wiped out.
pub fn coarsened(address: Address, grain: Grain) -> Address {
  match grain {
    :door => address
    :floor => Address { ..address, room: none }
    :building => Address { ..address, floor: none, room: none }
    :block => Address { town: address.town, lot: Lot { ..address.lot, number: 0 } }
  }
}

// Two stops are together if this is the same for both.
fn unit_of(stop: Stop, unit: Unit) -> (Group?, Address?) {
  (stop.group, if unit is :in_group(grain) { coarsened(stop.address, grain) } else { none })
}

// How many groups, doors, floors, buildings or blocks a walk goes through.
pub spec fn units_in(stops: [Stop], unit: Unit) -> Int {
  stops.chunks_by(stop => unit_of(stop, unit)).size
}

// While the groups aren't followed, a whole walk counts as one.
pub fn count_groups(stops: [Stop]) -> Int {
  claim result == units_in(stops, :group)
  claim if result <= 1 { is_one_piece(stops, :group) }

  stops.chunks_by(stop => unit_of(stop, :group)).size
}

pub spec fn end_to_end(parts: [List<Stop>]) -> [Stop] { parts.flat_map(part => part) }

// Whether no group, door, floor, building or block is split between two parts.
pub spec fn keeps_whole(parts: [List<Stop>], unit: Unit) -> Bool {
  every later in 0..parts.size {
    every earlier in 0..later { are_separate(parts[earlier], parts[later], unit) }
  }
}

pub spec fn are_separate(these: [Stop], those: [Stop], unit: Unit) -> Bool {
  every one in these {
    every other in those { not are_together(one, other, unit) }
  }
}

pub spec fn is_one_piece(stops: [Stop], unit: Unit) -> Bool {
  every stop in stops { are_together(stops[0], stop, unit) }
}

// Cuts the walk wherever it goes on to another group, door, floor, building or block.
pub fn stretches(stops: [Stop], unit: Unit) -> List<List<Stop>> {
  claim identical(end_to_end(result), stops)
  claim every stretch in result { not stretch.is_empty() }
  claim every stretch in result { is_one_piece(stretch, unit) }
  claim result.size == units_in(stops, unit)
  claim if is_in_walking_order(stops) { keeps_whole(result, unit) }
  claim if is_in_walking_order(stops) {
    every stretch in result { is_in_walking_order(stretch) }
  }

  proof runs_are_whole(stops, unit)
  stops.chunks_by(stop => unit_of(stop, unit)).map(stretch => stretch.list())
}
