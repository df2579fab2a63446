import ./amounts { find_amounts }
import ./sentences { find_sentences }
import ./tokens { tokenize }

// The trade of a text's first amount, with a question mark if it isn't certain.
fn trade_in(text: Str, department: Department) -> Text {
  tokens = tokenize(text)
  amounts = find_amounts(text, tokens, [])
  items = find_sentences(text, tokens, amounts)[0].items
  at = items.find_where(item => item.part is :amount(_)) else panic("the text has an amount")
  unit = amounts.filter_map(amount => amount.unit())[0]
  sighting =
    find_trade(items[..at], items[at + 1..], trades_in(unit), department) else return "none"
  if sighting.is_sure { sighting.trade.name } else { "{sighting.trade.name}?" }
}

test "each trade's example is found at home, and is only suspected among the groceries" {
  for trade in Trade.all {
    home = Department.all.first_where(it => is_at_home(trade, it)) else panic("it has a home")
    expect trade_in(trade.example, home) == trade.name
    expect trade_in(trade.example, :grocery).ends_with("?")
  }
}

test "the noun can come a few words later, or just before" {
  expect trade_in(
    each(`55" Class 4K smart TV`, `Fits TVs up to 55"`, "Screen size: 15.6 in"),
    :electronics,
  ) == "screen"
}

test "the category chooses between trades that share a noun" {
  expect trade_in(`3.5" drive`, :electronics) == "format"
  expect trade_in(`3/8" drive`, :hardware) == "tool"
}

test "a measurement near a trade's noun is still a measurement" {
  expect trade_in(
    each(`TV 48" wide`, `4" behind the TV`, "6 ft monitor", `48", TV sold apart`),
    :electronics,
  ) == "none"
  expect trade_in(`58" TV stand`, :furniture) == "screen?"
}

test "every noun of every trade is known in the plural too" {
  irregular = Map.of([("wrench", "wrenches"), ("canvas", "canvases"), ("jeans", "jeans")], it => it)
  for noun in nouns_of(each(Trade.all)).words() {
    // A noun that's added with such an ending needs its plural written out above.
    expect irregular.has(noun)
      or not ["s", "x", "ch", "sh"].any(it => noun.ends_with(it))
      or noun == "pex"
    expect is_trade_noun(irregular.get(noun) else "{noun}s")
  }
}
