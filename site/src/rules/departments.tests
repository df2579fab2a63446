import ./helpers { one_of, ready, verdicts_of }

test "a weight that nothing explains rounds down if any word of the category bears loads" {
  category =
    each("Storage > Shoe Racks", "Shoe Racks", "Furniture > Jewelry Armoires", "Clothing hanger")
  expect ready("Each tier: 22 lb", category) == "Each tier: 9.9 kg"
}

test "it rounds to the nearest figure elsewhere, or if it's explained" {
  expect ready("Flour, 5 lb bag", each("Grocery", "Grocery > Crackers")) == "Flour, 2.27 kg bag"
  expect ready("Weighs 22 lb", "Shoe Racks") == "Weighs 10 kg"
}

test "ounces and trade sizes still go by the last word" {
  expect ready("Just 12 oz", "Storage > Shoe Racks") == "Just 340 g"
  expect verdicts_of(`32" waist`, "Storage > Shoe Racks") == [:locked(:trade_size)]
  expect verdicts_of(`55" TV`, "Furniture > Jewelry Armoires") == [:held(:trade_size)]
}

// Words of a category, and whether each may name something that bears a load.
const words: List<(Text, Bool)> = [
  ("Storage", true), ("TOOLS", true), ("Kitchen", true), ("Baby", true), ("Rack", true),
  ("racks", true), ("Hanger", true), ("Hangers", true), ("Shoes", false), ("Jewelry", false),
  ("Coffee", false), ("Beauty", false),
]

test "no other word of a category, before it or after it, lets a possible load round up" (
  first: u8,
  others: List<u8>,
  joint: u8,
) {
  chosen = ([first].list() + others[..min(others.size, 3)]).map(it => Int(it) % words.size)
  category = chosen.map(at => copy words[at].0).join(one_of([" > ", " ", "/", " & ", "-"], joint))
  expect ready("Each tier: 220 lb", "{category} Sets")
    == if chosen.any(at => words[at].1) { "Each tier: 99.7 kg" } else { "Each tier: 100 kg" }
}
