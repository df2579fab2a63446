import ./verdicts { Answer, decide }

// What becomes of each group when nothing has been answered.
fn fates(text: Str, category: Str = "", protections: Protections = Protections {}) -> List<Text> {
  find(text, category, protections).map(finding => match decide(finding.facts, Answer {}) {
    :convert(plan) => if plan.is_fluid { "fluid" } else { plan.role.name }
    :locked(lock) => lock.name
    :held(question) => "{question.name}?"
    :shortened => "shortened"
    :spared => "spared"
  })
}

test "ounces are held unless the words or the category say which they are" {
  expect fates("A 12 oz jar of honey", category: "Grocery") == ["ounces?"]
  expect fates("A 12 oz bottle of honey", category: "Grocery") == ["ounces?"]
  expect fates(each("Net wt. 12 oz", "2 lb 4 oz", "8 oz to 2 lb", "12 fl oz"), category: "Grocery")
    == ["measurement"]
  expect fates("A 12 oz travel mug", category: "Kitchen") == ["fluid"]
  expect fates("Light weight 12 oz mug", category: "Kitchen") == ["ounces?"]
  expect fates("Just 12 oz", category: "Clothing") == ["measurement"]
}

test "a weight that isn't explained is taken for a load where products bear loads" {
  expect fates("Sturdy enough at 250 lb", category: each("Furniture", "")) == ["maximum"]
  expect fates("A 5 lb bag", category: "Pantry") == ["measurement"]
  expect fates("Oak, weight: 12 lb. Adult weight: 250 lb", category: "Furniture")
    == ["measurement", "maximum"]
}

test "a range to stay inside is a window, and a safe temperature lies toward the mild" {
  expect fates("For children 22-48 lb. Adjusts 28-48 in.") == ["window", "measurement"]
  expect fates("Oven safe to 450°F. Rated to 20°F.") == ["maximum", "minimum"]
}

test "a trade size is kept at home, and asked about elsewhere or on request" {
  expect fates(`26" wheels`, category: "Bikes") == ["trade_size"]
  expect fates(`12" wheel`, category: "Food") == ["trade_size?"]
  expect fates(`26" wheels`, category: "Bikes", protections: Protections { asked_trades: [:wheel] })
    == ["trade_size?"]
  expect fates("2 in x 4 in x 8 ft stud", category: "Lumber") == ["trade_size", "measurement"]
  expect fates("2 x 4 x 8 ft stud", category: "Lumber") == ["trade_size"]
  expect fates("Keep the TV 4 in from the wall", category: "TVs") == ["minimum"]
  expect fates("3/4 in. x 10 ft. PVC pipe", category: "Plumbing") == ["trade_size?", "measurement"]
  expect fates("10-Inch Table Saw", category: "Tools") == ["trade_size"]
  expect fates("a new 55 in. TV for you", category: "TVs") == ["trade_size?"]
}

test "a group that touches a protected name is kept whole" {
  expect fates("Big 12 x 14 in", protections: Protections { phrases: [Phrase("big 12")] })
    == ["phrase"]
  expect fates(`XR-12in has a 1/4"-20 mount`) == ["model_number", "thread"]
}

test "an amount that already has its metric twin is kept" {
  expect fates(each("12 in (30 cm)", "30 cm (12 in)", "5 lb/2.3 kg", "4 x 8 in (10 x 20 cm)"))
    == ["already_metric"]
  expect fates(each("12 in (3 kg)", "12 in (20 cm when folded)")) == ["measurement"]
  expect fates("12 in (30 cm when folded)") == ["already_metric"]
}

test "an inch that may be a word, or a quotation mark, is held or passed over" {
  expect fates(each("A 3-in-1 tool", "Only 5 in stock", "A set of 4 in black")) == []
  expect fates(each("Seats 6 in comfort", `The "Route 66" sign`, "Stands on 4 feet", "The 450F"))
    == ["no_unit?"]
  expect fates(
    each("12 in wide", "12 in. pan", "12-in pan", "12.5 in pan", `The "Route" sign, 12"`)
  ) == ["measurement"]
}
