// Arranges the rounds' stops by group, block, building and floor, for drawing.
import ./groups { Group }
import ./walk { Stop, coarsened }

// Rounds are numbered from 0.
pub data Door { round: Size, stop: Stop }

// The floors are in walking order, so the lowest is first.
pub data Building { number: Int, name: Text, is_house: Bool, floors: List<List<Door>> }

pub data Block { town: Text, district: Int, number: Int, buildings: List<Building> }

// One group's blocks. While the groups aren't followed, the whole walk is one area.
pub data Area { group: Group?, blocks: List<Block> }

pub fn areas_of(rounds: [List<Stop>]) -> List<Area> {
  var doors = List<Door>()
  for at, round in rounds {
    for stop in round { doors.push(Door { round: at, stop }) }
  }

  doors.chunks_by(door => door.stop.group).map(area => area_of(area))
}

fn area_of(doors: [Door]) -> Area {
  blocks = doors.chunks_by(door => coarsened(door.stop.address, :block))
  Area { group: doors[0].stop.group, blocks: blocks.map(block => block_of(block)) }
}

fn block_of(doors: [Door]) -> Block {
  address = doors[0].stop.address
  buildings = doors.chunks_by(door => coarsened(door.stop.address, :building))
  Block {
    town: address.town,
    district: address.lot.district,
    number: address.lot.block,
    buildings: buildings.map(building => building_of(building)),
  }
}

fn building_of(doors: [Door]) -> Building {
  address = doors[0].stop.address
  Building {
    number: address.lot.number,
    name: address.building,
    is_house: doors.all(door => door.stop.address.door_label().is_empty()),
    floors: doors.chunks_by(door => door.stop.address.floor).map(floor => floor.list()),
  }
}
