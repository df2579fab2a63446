// Finds trade sizes, which are really names: nobody shops for a 140 cm television or a 12.7 mm
// drive.
import ./codes { is_extent_word }
import ./departments { Department }
import ./sentences { Item }
import ./spellings { is_unit_word }
import ./units { Unit }

pub table Trade | label: Str                    | example: Str       | unit: Unit {
  screen        | "Screen size"                 | `55" TV`           | :inch
  wheel         | "Wheel size"                  | `26" wheels`       | :inch
  pipe          | "Pipe size"                   | `1/2" NPT`         | :inch
  tool          | "Tool or fastener size"       | `3/8" drive`       | :inch
  lumber        | "Lumber size"                 | "2 in x 4 in stud" | :inch
  format        | "Disc, drive or speaker size" | `12" vinyl`        | :inch
  garment       | "Garment size"                | `32" waist`        | :inch
  print         | "Photo or paper size"         | "8 x 10 in photo"  | :inch
  paper         | "Paper weight"                | "20 lb bond"       | :pound
  cloth         | "Fabric weight"               | "14 oz denim"      | :ounce
  gear          | "Glove or hammer size"        | "16 oz hammer"     | :ounce
  bullion       | "Bullion weight"              | "1 oz silver"      | :ounce
  cooling       | "Cooling size"                | "3 ton condenser"  | :ton
}

table nouns_of(trade: Trade) -> Str {
  :screen  => "tv television monitor screen display touchscreen laptop tablet diagonal"
  :wheel   => "wheel rim tire tyre bike bicycle"
  :pipe    => "pipe npt bsp mip fip pvc pex fitting valve conduit coupling elbow thread hose"
  :tool    => "drive socket wrench ratchet shank chuck collet arbor sae bit saw bolt screw nut"
  :lumber  => "lumber stud joist plywood timber board"
  :format  => "vinyl record lp woofer subwoofer speaker drive bay hdd ssd rack jack cymbal snare"
  :garment => "waist inseam collar jeans"
  :print   => "photo picture print paper"
  :paper   => "bond paper cardstock"
  :cloth   => "denim canvas fleece leather cotton"
  :gear    => "glove hammer"
  :bullion => "troy gold silver platinum bullion"
  :cooling => "ac conditioner condenser cooling"
}

// In these departments the noun is enough. Elsewhere, a 12" wheel may be a cheese.
pub table is_at_home(trade: Trade, department: Department) -> Bool {
  :screen          | :electronics or :furniture or :office => true
  :wheel           | :vehicles or :sports or :baby         => true
  :pipe            | :hardware or :appliances              => true
  :tool            | :hardware or :vehicles                => true
  :lumber          | :hardware                             => true
  :format          | :electronics                          => true
  :garment         | :clothing                             => true
  :print or :paper | :office                               => true
  :cloth           | :clothing or :sports                  => true
  :gear            | :hardware or :sports                  => true
  :bullion         | :jewelry                              => true
  :cooling         | :appliances or :hardware              => true
  _                | _                                     => false
}

const trades_by_noun: Map<Text, List<Trade>> = list_trades()

fn list_trades() -> Map<Text, List<Trade>> {
  var all = Map<Text, List<Trade>>()
  for trade in Trade.all {
    for noun in nouns_of(trade).words() {
      plural = if noun.ends_with("ch") or noun.ends_with("s") { "{noun}es" } else { "{noun}s" }
      for form in [noun, plural] { all.get_or_insert(form, []).push(trade) }
    }
  }

  all
}

pub data Sighting { trade: Trade, noun: Text, is_sure: Bool }

// A noun among this many words after a size is taken to be that size's, whatever follows it.
const nearness = 4

// Looks for a trade's noun later in an amount's phrase, as in `55" 4K UHD Smart LED TV`, or just
// before the amount, as in `TVs up to 55"`. `trades` are those that the amount could be a size of.
// A noun past the token `clause_end` may be about something else, so it's never sure.
pub fn find_trade(
  before: [Item],
  after: [Item],
  trades: [Trade],
  department: Department,
  clause_end: Int = Int.max_value(),
) -> Sighting? {
  if is_extent_word(after.first()?.word() else "") { return none }
  following = words_after(after)
  near = following[..min(following.size, nearness)]
  var found = List<Sighting>()
  for at, noun in near {
    // A `58" TV stand` is 58 inches wide, or else it's for a TV of that size.
    is_accessory =
      near.get(at + 1)?.word() is some("stand" | "cabinet" | "console" | "cable" | "case")
    is_plain = noun.token < clause_end and not is_accessory
    found.append(sightings_of(noun.word(), trades, department, is_plain))
  }

  found.append(sightings_of(word_before(before), trades, department, true))
  if not found.is_empty() { return surest(found) }

  // Further off, a noun has to end the phrase, or it may be like the one in "laptop desk".
  for at in reverse near.size..following.size {
    is_plain = following[at].token < clause_end and at == following.size - 1
    found.append(sightings_of(following[at].word(), trades, department, is_plain))
  }

  surest(found)
}

// Looks for a trade's noun that introduces a list, as in `Socket set: 3/8", 7/16" and 5/8"`.
pub fn find_trade_of_list(
  before: [Item],
  trades: [Trade],
  department: Department,
  is_plain: Bool,
) -> Sighting? {
  at = try before.find_last_where(item => not introduces_list(item))
  if at == before.size - 1 { return none }
  surest(sightings_of(before[at].word(), trades, department, is_plain))
}

// Looks for a trade's noun in a column's label, as in "Screen Size (in)" or "Fits TVs".
pub fn find_trade_of_label(
  label: [Item],
  trades: [Trade],
  department: Department,
  is_plain: Bool,
) -> Sighting? {
  if label.is_empty() { return none }

  // "Height with Wheels" gives no wheel size.
  words = label.map(item => item.word()).filter(word => not is_unit_word(word))
  if words.any(word => word is "length" | "width" | "height" | "depth") { return none }
  var found = List<Sighting>()
  for at, noun in words {
    match words.get(at + 1)?.trim_suffix("s") {
      none | some("" | "size" | "set" | "max" | "min" | "class") =>
        found.append(sightings_of(noun, trades, department, is_plain))
      some("diameter" | "dia" | "weight" | "type" | "measurement" | "compatibility") =>
        found.append(sightings_of(noun, trades, department, false))
      else => {}
    }
  }

  surest(found)
}

fn introduces_list(item: Item) -> Bool {
  item.part == :colon or item.word().trim_suffix("s") is "set" | "size" | "include"
}

pub fn is_trade_noun(word: Str) -> Bool { trades_by_noun.has(word) }

pub fn trades_in(unit: Unit) -> List<Trade> { Trade.all.filter(trade => trade.unit == unit) }

// `is_plain` says that the wording leaves no doubt about what the size belongs to.
fn sightings_of(
  noun: Str,
  trades: [Trade],
  department: Department,
  is_plain: Bool,
) -> List<Sighting> {
  named = trades_by_noun.get(noun) else return []
  named
    .filter(trade => trades.has(trade))
    .map(trade => Sighting { trade, noun, is_sure: is_plain and is_at_home(trade, department) })
}

pub fn surest(found: [Sighting]) -> Sighting? {
  claim (result is none) == found.is_empty()
  claim if result is some(it) {
    found.has(it) and it.is_sure == found.any(other => other.is_sure)
  }

  found.first_where(sighting => sighting.is_sure) else found.first()
}

fn words_after(after: [Item]) -> List<Item> {
  var words = List<Item>()
  for item in after {
    // The slashes of `3/8" 50 / 80 ft-lb wrench` mustn't cost the 3/8" its noun.
    if item.is_light { continue }
    if item.part is :pause | :colon or ends_noun_phrase(item.word()) { break }
    if item.part is :word(_) { words.push(item) }
  }

  words
}

pub fn ends_noun_phrase(word: Str) -> Bool {
  is_extent_word(word)
    or word is "of" | "for" | "with" | "from" | "in" | "on" | "at" | "behind" | "above" | "below"
    or word is "between" | "around" | "away" | "the" | "a" | "is" | "that" | "clearance" | "gap"
}

fn word_before(before: [Item]) -> Text {
  for item in reverse before {
    if item.part == :colon or item.word() is "up" | "to" | "from" | "size" | "sizes" { continue }
    return item.word()
  }

  ""
}
