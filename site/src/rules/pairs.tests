import ./codes { Phrase }

fn pairs_in(text: Str, category: Str = "Home") -> List<Finding> {
  protections = Protections { phrases: [Phrase("Ultra 30 cm"), Phrase("1.5 m")] }
  pair_up(text, category, protections, Place {}, find(text, category, protections))
}

fn shortened(text: Str, style: Style = :english) -> List<Text?> {
  pairs_in(text).map(finding => finding.pair.map(pair => pair.shortened(text, style)))
}

fn obstacles(text: Str, category: Str = "Home") -> List<Obstacle?> {
  pairs_in(text, category: category).map(finding => finding.obstacle)
}

test "a pair is one finding, however many imperial amounts it has" {
  expect shortened("Net Wt 16 oz (1 lb) 454 g, 3 ft long") == ["454 g", none]
  expect shortened("Tape 2 in x 60 yd (50 mm x 55 m)") == ["50 mm x 55 m"]
}

test "only the digits of the metric half are restyled" {
  (text, german) = each(
    ("4 ft (1.20 Metres)", "1,20 Metres"),
    ("48 in (1220&nbsp;MM)", "1.220&nbsp;MM"),
    ("48 x 1 in (1,219.2x25.4\u{a0}mm)", "1.219,2x25,4\u{a0}mm"),
    ("20 in (.5m)", "0,5m"),
    ("5 ft (1 1/2 m)", "1 1/2 m"),
    ("0°F (-17.8°C)", "-17,8°C"),
    (`24"x36" (60cmx90cm)`, "60cmx90cm"),
  )
  expect shortened(text, style: :german) == [some(german)]
}

test "the seller's figure won't do if it's on the wrong side of a limit" {
  (text, limit) = each(
    ("Max load 220 lb (100 kg)", Limit.maximum),
    ("100 kg (220 lb) max", Limit.maximum),
    ("Holds 12 oz | 355 ml", Limit.maximum),
    ("Oven safe to 450°F (235°C)", Limit.maximum),
    ("Rated to -4°F (-22°C)", Limit.minimum),
    ("Leave 28 in (71 cm) of clearance", Limit.minimum),
    ("Ceiling ≥ 71 cm (28 in)", Limit.minimum),
    (`Mount 28" (71 cm) above the hob`, Limit.minimum),
    (`Fits 28"-48" (71cm-121cm)`, Limit.window),
    (`Fits 28"-48" (72cm-122cm)`, Limit.window),
    ("Not for users over 220 lb (99 kg)", Limit.unclear),
    ("Dumbbell 22 lb (10 kg)", Limit.unstated),
  )
  expect obstacles(text) == [some(:unsafe(limit))]
}

test "it does if it's on the safe side, or the amount is no limit" {
  text = each(
    "Max load 220 lb (99 kg)",
    "Leave 28 in (72 cm) of clearance",
    "Rated to -4°F (-20°C)",
    `Fits 28"-48" (72cm-121cm)`,
    "Keep within 10 in (25.4 cm) of the wall",
    "Dumbbell 22 lb (9.9 kg)",
    "Weighs 22 lb (10 kg)",
    "Weighs 10 kg (22 lb)",
    "Bottle 12 oz (355 ml)",
    "Bake at 180°C/350F",
    "A 48 in (122 cm) shelf",
    "Cord 10FT/3M",
  )
  expect obstacles(text) == [none]
}

test "a limit holds for a second imperial equal too" {
  expect obstacles("Max 18 oz (1.1 lb) 500 g") == [some(:unsafe(:maximum)), some(:unsafe(:maximum))]
}

test "the ends of a safe range are shortened together or not at all" {
  expect shortened(`Fits 28" (72 cm) to 48" (121 cm)`) == ["72 cm", "121 cm"]
  expect obstacles(`Fits 28" (71 cm) to 48" (121 cm)`)
    == [some(:unsafe(:window)), some(:other_part)]
  expect obstacles(`Fits 28" (72 cm) to 48" (122 cm)`)
    == [some(:other_part), some(:unsafe(:window))]
}

test "a trade size is found though its twin stands between it and its noun" {
  expect obstacles(`TV 140 cm (55")`, category: "TVs") == [some(:trade_size)]
  expect obstacles(`TVs 43" (109 cm), 55" (140 cm)`, category: "TVs") == [none, some(:trade_size)]
  expect obstacles(`Pipes 1/2" (15 mm), 1" (25 mm)`, category: "Tools") == [none, some(:trade_size)]
  expect obstacles(`Stud 2" (5 cm) x 4" (10 cm)`, category: "Tools") == [none, some(:trade_size)]
  expect obstacles(`A 12" (30 cm) wheel of brie`) == [some(:trade_size)]
}

test "any other pair that stays says why" {
  (text, obstacle) = each(
    ("Cord 6 ft (2 m)", Obstacle.unequal),
    ("1 inch = 2.54 cm", Obstacle.says_more),
    ("Hose 50, 100 ft (30 m)", Obstacle.says_more),
    ("The Ultra 30 cm (12 in)", Obstacle.protected),
    ("Pole 5 ft (1.5 m)", Obstacle.protected),
    ("<b>Model:</b> 500LB (226 kg)", Obstacle.protected),
    (`24"x36" (60.9cmx90cm)`, Obstacle.protected),
    (`The "Route 66" (168 cm)`, Obstacle.in_doubt),
    ("3M 10 ft tape", Obstacle.in_doubt),
    ("Tiles 10 cm | 4 in each box", Obstacle.in_doubt),
    (`Mat 24" (61 cm) x 36`, Obstacle.in_doubt),
    ("Hose 25/50/100 ft (30 m)", Obstacle.in_doubt),
  )
  expect obstacles(text) == [some(obstacle)]
}
