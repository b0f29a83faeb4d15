// Draws the walk as rows of buildings, one row to a block, with each door in its round's color.
import icons { Icon }
import messages
import ../rules/rounds { letter }
import ../rules/skyline { Block, Building, Door }
import ../rules/walk { Stop }
import ./group_names

table Say                                      | text: Literal? {
  block(town: Text, district: Int, block: Int) | `{town} District {district}, block {block}`
  door(round: Text, address: Text, name: Text) | `Round {round}: {address} {name}`
  needs_help                                   | `Needs help`
}

Say is translated

// style.css has this many colors. Neighboring rounds always differ, and each door has its letter.
const colors = 8

pub fn color_of(round: Int) -> Int { round % colors + 1 }

// If a round is `picked`, the others fade.
pub view Street(all: List<List<Stop>>, picked: Int? = none) {
  for area_at, area in skyline.areas_of(all) key area_at {
    if area.group is some(group) { <h3 class="area">{group_names.name_of(group)}</h3> }
    <div class="street">
      for at, block in area.blocks key at { <BlockView block={block} picked={picked}/> }
    </div>
  }
}

view BlockView(block: Block, picked: Int?) {
  <section class="block">
    <div class="buildings">
      for at, building in block.buildings key at {
        <BuildingView building={building} picked={picked}/>
      }
    </div>
    <h3>{say(:block(block.town, block.district, block.number)).trim()}</h3>
  </section>
}

view BuildingView(building: Building, picked: Int?) {
  <div class="building" class.house={building.is_house}>
    <div class="roof" lang="ja"><span>{building.name}</span></div>
    <div class="floors">
      for at, floor in building.floors key at {
        <div class="floor">
          for door in floor key door.stop.household.line() {
            <DoorView door={door} picked={picked}/>
          }
        </div>
      }
    </div>
    <div class="lot">"{building.number}"</div>
  </div>
}

view DoorView(door: Door, picked: Int?) {
  household = door.stop.household
  about = say(:door(letter(door.round), door.stop.address.label(), household.name())).trim()

  <div
    class="door round-{color_of(door.round)}"
    class.faded={picked is some(round) and round != door.round}
    role="img"
    aria-label={if household.needs_help() { "{about} ({say(:needs_help)})" } else { about }}
    data-tip={about}
  >
    <b>{letter(door.round)}</b>
    <small>{door.stop.address.door_label()}</small>
    if household.needs_help() { <HelpMark/> }
  </div>
}

pub view HelpMark() {
  <span class="help-mark"><Icon name={icons.heart}/></span>
}
