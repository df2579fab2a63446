import ./amounts { find_amounts }
import ./helpers { answered, metric, one_of, verdicts_of }
import ./marks { Format }
import ./rewriting { Rules, rewrite }
import ./sentences { find_sentences }
import ./tokens { tokenize }
import ./wares { Ware, adjectives, as_measurement, ware_of }

// The trade of a text's first amount, with a question mark if it isn't certain.
fn trade_in(text: Str, department: Department) -> Text {
  tokens = tokenize(text)
  amounts = find_amounts(text, tokens, [])
  items = find_sentences(text, tokens, amounts)[0].items
  at = items.find_where(item => item.part is :amount(_)) else panic("the text has an amount")
  unit = amounts.filter_map(amount => amount.unit())[0]
  sighting =
    find_trade(items[..at], items[at + 1..], trades_in(unit), department) else return "none"
  if sighting.is_sure { sighting.trade.name } else { "{sighting.trade.name}?" }
}

test "each trade's example is found at home, and is only suspected among the groceries" {
  for trade in Trade.all {
    home = Department.all.first_where(it => is_at_home(trade, it)) else panic("it has a home")
    expect trade_in(trade.example, home) == trade.name
    expect trade_in(trade.example, :grocery).ends_with("?")
  }
}

test "the noun can come a few words later, or just before" {
  expect trade_in(
    each(`55" Class 4K smart TV`, `Fits TVs up to 55"`, "Screen size: 15.6 in"),
    :electronics,
  ) == "screen"
}

test "the category chooses between trades that share a noun" {
  expect trade_in(`3.5" drive`, :electronics) == "format"
  expect trade_in(`3/8" drive`, :hardware) == "tool"
}

test "a measurement near a trade's noun is still a measurement" {
  expect trade_in(
    each(`TV 48" wide`, `4" behind the TV`, "6 ft monitor", `48", TV sold apart`),
    :electronics,
  ) == "none"
  expect trade_in(`58" TV stand`, :furniture) == "screen?"
}

test "every noun of every trade is known in the plural too" {
  irregular = Map.of([("wrench", "wrenches"), ("canvas", "canvases"), ("jeans", "jeans")], it => it)
  for noun in nouns_of(each(Trade.all)).words() {
    // A noun that's added with such an ending needs its plural written out above.
    expect irregular.has(noun)
      or not ["s", "x", "ch", "sh"].any(it => noun.ends_with(it))
      or noun == "pex"
    expect is_trade_noun(irregular.get(noun) else "{noun}s")
  }
}

test "a trade size is kept however long its title is, and the measurements beside it are converted" {
  expect metric(`55" 4K UHD Smart LED TV, 48.4" wide.`, category: "Electronics")
    == `55" 4K UHD Smart LED TV, 123 cm wide.`
  expect verdicts_of(`55" 4K UHD Smart LED TV, 48.4" wide.`, "Electronics")[0]
    == :locked(:trade_size)

  lumber = "2 in x 6 in x 12 ft kiln-dried southern yellow pine lumber"
  expect metric(lumber, category: "Hardware")
    == "2 in x 6 in x 3.66 m kiln-dried southern yellow pine lumber"
  expect verdicts_of(lumber, "Hardware")[0] == :locked(:trade_size)
  expect verdicts_of("2 x 6 x 12 ft kiln-dried southern yellow pine lumber", "Hardware")
    == [:locked(:trade_size)]
}

test "a size is asked about if more words follow a distant noun" {
  text = `36" solid oak mid-century standing laptop desk`
  expect verdicts_of(text, "Furniture") == [:held(:trade_size)]
  expect metric(text, category: "Furniture", rules: answered(text, "Furniture", [:measurement]))
    == "91 cm solid oak mid-century standing laptop desk"
}

test "a title is asked about if a point may have ended its sentence" {
  expect verdicts_of(
    each("Samsung 55 in. 4K Smart TV", "55 in. 4K UHD Smart LED TV"),
    "Electronics",
  ) == [:held(:trade_size)]
  expect verdicts_of("2 in. x 6 in. x 12 ft. Kiln-Dried Southern Yellow Pine Lumber", "Hardware")[0]
    == :held(:trade_size)
  expect metric("Depth 12 in. 4 screws included", category: "Hardware")
    == "Depth 30.5 cm. 4 screws included"
}

test "a distant noun doesn't change what a near one has settled" {
  expect verdicts_of(`58" solid oak modern TV stand`, "Furniture") == [:locked(:trade_size)]
  expect verdicts_of(`12" wheel shaped novelty smart LED display`, "Electronics")
    == [:held(:trade_size)]
}

fn title_of(ware: Ware, chosen: [u8]) -> Text {
  "Acme {ware.size} {chosen.map(it => "{one_of(adjectives, it)} ").join("")}{ware.noun}"
}

test "no words in a title can cost a shopper its trade size" (
  trade: Trade,
  chosen: List<u8>,
  format: Format,
) {
  ware = ware_of(trade)
  title = title_of(ware, chosen)
  expect verdicts_of(title, ware.home) == [:locked(:trade_size)]
  expect verdicts_of(title, "Grocery") == [:held(:trade_size)]
  if chosen.size > 3 {
    expect verdicts_of("{title} organizer", ware.home) == [:held(:trade_size)]
  }

  beside = rewrite("{title}, 48\" wide", ware.home, Rules { format })
  expect beside.text.starts_with(title) and beside.marks[1].verdict is :convert(_)
}

test "a noun past the end of a phrase makes no trade size" (trade: Trade, chosen: List<u8>) {
  ware = ware_of(trade)
  ending = each(",", " with", " for", ".", ":")
  text = title_of(Ware { ..ware, noun: "crate{ending} {ware.noun.upper_ascii()}" }, chosen)
  expect rewrite(text, ware.home, Rules {}).marks[0].finding.sighting is none
}

test "a trade size isn't converted for being the least that will do" {
  (category, text) = each(
    ("Electronics", `Minimum TV size: 32"`),
    ("Electronics", `Fits TVs 32" or larger`),
    ("Electronics", `Fits TVs 32"-55" from all brands`),
    ("Electronics", "Requirements:\nScreen size: 32\""),
    ("Plumbing", `Required pipe size: 1/2"`),
  )
  expect verdicts_of(text, category) == [:held(:trade_size)]
  expect metric(`Needs 4" of clearance, TV size 55"`, category: "TVs")
    == `Needs 10.2 cm of clearance, TV size 55"`
  expect as_measurement(`Keep TV 36" min`, "TVs") == "Keep TV 92 cm min"
}

test "a trade's noun counts in the plural, whichever way that's spelled" {
  text = each(`3/8" combination wrenches`, `Wrenches: 3/8", 1/2"`)
  expect metric(text, category: "Tools") == text
}

// The words before a trade's noun and after its size. None makes a distance of it.
const bounds: List<(Text, Text)> = [
  ("Minimum", ""), ("Maximum", ""), ("Required", ""), ("Requires the", ""), ("Fits", " or larger"),
  ("Fits your", " or smaller"), ("For the", " min"), ("Fits", " and over"), ("Fits", " and up"),
  ("Fits", " from any maker"), ("Requirements:\n", ""), ("Leave 4 ft free, for", ""),
  ("Holds at least 5 psi, for", ""),
]

test "no word of a limit can cost a shopper a trade size" {
  (ware, (opening, ending)) = (ware_of(each(Trade.all)), each(bounds))
  text = "{opening} {ware.noun}{each(" ", " size ", " size: ")}{ware.size}{ending}"
  expect verdicts_of(text, each(ware.home, "Grocery")).last()
    is some(:locked(:trade_size) | :held(:trade_size))
}
