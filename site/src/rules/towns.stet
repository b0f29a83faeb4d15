// Settles which town each address is in. One row says 東京都練馬区桜ヶ丘, the next 桜が丘, and most
// leave the town out.
import ./address { Address, Lot, Problem }
import ./spelling

// `full_key` is the key of the town's longest spelling, and `name` is its shortest.
data Town { full_key: Text, name: Text, districts: List<Int> }

// `untrusted` has the full keys of the towns that no address is put in.
pub type Towns { known: List<Town>, untrusted: List<Text> }

const region_endings: [Str] = ["都", "道", "府", "県", "市", "区", "郡", "町", "村"]

pub fn town_key(town: Str) -> Text { spelling.key_of(town).replace("ガ", "ケ") }

pub fn Towns.new(addresses: [Address]) -> Towns {
  var by_key = addresses.group_by(found => town_key(found.town))
  is_left_out = by_key.has("")
  by_key.retain((key, _) => not key.is_empty())
  lots = Map.of(by_key.keys(), key => (Text(key), by_key[key].map(found => found.lot)))
  by_key.retain((_, naming_it) => looks_like_town(naming_it))
  keys = by_key.keys()
  full_keys = keys.filter(key => not keys.any(other => is_shortened(key, other)))
  trusted = if is_left_out { named_at_several_lots(full_keys, lots) } else { copy full_keys }
  by_meaning = keys.group_by(key => trusted.filter(full_key => may_mean(key, full_key)))
  Towns {
    known: trusted.map(full_key => gather(full_key, by_meaning[[Text(full_key)]], by_key)),
    untrusted: full_keys.filter(full_key => not trusted.has(full_key)),
  }
}

// A town that's named at just one lot may be a landlord's, or a slip, so it mustn't be given to the
// rows that leave theirs out.
//
// A short spelling that could mean several towns vouches for only one, so that a stray 大阪市桜台
// can't take 桜台 away from 練馬区桜台. That's a town which its longer spellings have already
// vouched for, or else the one that the roster names first.
fn named_at_several_lots(full_keys: [Text], lots: Map<Text, List<Lot>>) -> List<Text> {
  keys = lots.keys()
  first_named = full_keys.sorted_by(full_key => keys.map(key => not may_mean(key, full_key)))
  var named_at = Map.of(full_keys, full_key => (Text(full_key), Set<Lot>()))
  for key in keys.sorted_by(key => -key.size) {
    meant = first_named.filter(full_key => may_mean(key, full_key))
    for full_key in meant {
      if meant.any(other => named_at[other].size > 1) { break }
      named_at[full_key].extend(lots[key])
    }
  }

  full_keys.filter(full_key => named_at[full_key].size > 1)
}

// In "山田 1-2-3" the word before the numbers is a person. A town is written with no space after
// it, or else has more than one building.
fn looks_like_town(naming_it: [Address]) -> Bool {
  naming_it.any(found => not found.town.has(' ') or found.lot != naming_it[0].lot)
}

// Whether `key` is `longer` without its prefecture, city or ward.
fn is_shortened(key: Str, longer: Str) -> Bool {
  region = longer.strip_suffix(key) else return false
  spelling.without_suffix(region, region_endings) is not none
}

// Whether two keys are equal, or one is a shorter spelling of the other.
pub fn may_be_same(key: Str, other: Str) -> Bool {
  key == other or is_shortened(key, other) or is_shortened(other, key)
}

fn may_mean(key: Str, full_key: Str) -> Bool {
  key.is_empty() or key == full_key or is_shortened(key, full_key)
}

// Describes a town from the addresses that can mean no other, whose keys are `own_keys`.
fn gather(full_key: Str, own_keys: [Text], by_key: Map<Text, List<Address>>) -> Town {
  shortest = own_keys.min_by(key => key.size) else panic("a full key means only itself")
  Town {
    full_key,
    name: spelling.commonest(by_key[shortest].map(found => found.town.replace(" ", ""))),
    districts: own_keys.flat_map(key => by_key[key].map(found => found.lot.district)),
  }
}

// Returns the name to print for the address's town, or fails if that would be a guess.
pub fn Towns.name_for(self, found: Address) -> Text {
  key = town_key(found.town)
  if key.is_empty() and @known.is_empty() { return "" }

  candidates = @known.filter(town => may_mean(key, town.full_key))
  if candidates.is_empty() {
    if @untrusted.any(full_key => may_mean(key, full_key)) { fail Problem.untrusted_town }
    fail Problem.unknown_town
  }

  if candidates.size == 1 { return candidates[0].name }

  with_district = candidates.filter(town => town.districts.has(found.lot.district))
  if with_district.size != 1 { fail Problem.which_town }
  with_district[0].name
}
