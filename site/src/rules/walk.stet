// Puts the households in the order that a volunteer walks them. Building numbers run clockwise
// round a Japanese block, so counting upward is a lap of it.
import ./address { Address, Doubt, Lot }
import ./households { Household }

part proofs/walk

pub data Stop { address: Address, household: Household }
pub data Unclear { doubt: Doubt, household: Household }

// The walking order, said without the key that the sort uses.
pub spec fn comes_before(a: Address, b: Address) -> Bool {
  if a.town != b.town { return a.town < b.town }
  if a.lot.district != b.lot.district { return a.lot.district < b.lot.district }
  if a.lot.block != b.lot.block { return a.lot.block < b.lot.block }
  if a.lot.number != b.lot.number { return a.lot.number < b.lot.number }
  if a.building.size != b.building.size { return a.building.size < b.building.size }
  if a.building != b.building { return a.building < b.building }
  if a.floor != b.floor { return (a.floor else 0) < (b.floor else 0) }
  (a.room else 0) < (b.room else 0)
}

pub spec fn is_in_walking_order(stops: [Stop]) -> Bool {
  every later in 0..stops.size {
    every earlier in 0..later {
      stops[earlier].address == stops[later].address
        or comes_before(stops[earlier].address, stops[later].address)
    }
  }
}

// The size of a building's name comes before the name, so that 2号棟 is visited before 10号棟.
pub fn position(address: Address) -> (Text, Int, Int, Int, (Int, Text), Int, Int) {
  lot = address.lot
  building = (address.building.size, address.building)
  (
    address.town,
    lot.district,
    lot.block,
    lot.number,
    building,
    address.floor else 0,
    address.room else 0,
  )
}

pub data Sorted { walk: List<Stop>, unclear: List<Unclear> }

pub fn sort_out(all: [Household]) -> Sorted {
  // Each household is on the walk or on the unclear list, and it's the address that decides which.
  claim every household: Household {
    result.walk.count(stop => stop.household == household)
        + result.unclear.count(lost => lost.household == household)
      == all.count(other => other == household)
  }

  claim every stop in result.walk { stop.household.place == :clear(stop.address) }
  claim every lost in result.unclear { lost.household.place == :unclear(lost.doubt) }
  claim is_in_walking_order(result.walk)

  var walk = List<Stop>(), unclear = List<Unclear>()
  for household in all {
    match household.place {
      :clear(address) => walk.push(Stop { address, household })
      :unclear(doubt) => unclear.push(Unclear { doubt, household })
    }
  }

  walk.sort_by(stop => position(stop.address))
  Sorted { walk, unclear }
}

// How much of an address two stops may have in common.
pub type Grain = door | floor | building | block

// Whether two addresses have the same door, floor, building or block.
pub spec fn are_together(a: Address, b: Address, grain: Grain) -> Bool {
  same_block = a.town == b.town and a.lot.district == b.lot.district and a.lot.block == b.lot.block
  same_building = same_block and a.lot.number == b.lot.number and a.building == b.building
  match grain {
    :door => same_building and a.floor == b.floor and a.room == b.room
    :floor => same_building and a.floor == b.floor
    :building => same_building
    :block => same_block
  }
}

// Returns the address with everything finer than `grain` wiped out.
pub fn coarsened(address: Address, grain: Grain) -> Address {
  match grain {
    :door => address
    :floor => Address { ..address, room: none }
    :building => Address { ..address, floor: none, room: none }
    :block => Address { town: address.town, lot: Lot { ..address.lot, number: 0 } }
  }
}

pub spec fn end_to_end(parts: [List<Stop>]) -> [Stop] { parts.flat_map(part => part) }

// Whether no door, floor, building or block is split between two parts.
pub spec fn keeps_whole(parts: [List<Stop>], grain: Grain) -> Bool {
  every later in 0..parts.size {
    every earlier in 0..later { are_separate(parts[earlier], parts[later], grain) }
  }
}

pub spec fn are_separate(these: [Stop], those: [Stop], grain: Grain) -> Bool {
  every one in these {
    every other in those { not are_together(one.address, other.address, grain) }
  }
}

pub spec fn is_one_piece(stops: [Stop], grain: Grain) -> Bool {
  every stop in stops { are_together(stops[0].address, stop.address, grain) }
}

// Cuts the walk wherever it goes on to another door, floor, building or block.
pub fn stretches(stops: [Stop], grain: Grain) -> List<List<Stop>> {
  claim identical(end_to_end(result), stops)
  claim every stretch in result { not stretch.is_empty() }
  claim every stretch in result { is_one_piece(stretch, grain) }
  claim if is_in_walking_order(stops) { keeps_whole(result, grain) }

  proof runs_are_whole(stops, grain)
  stops.chunks_by(stop => coarsened(stop.address, grain)).map(stretch => stretch.list())
}
