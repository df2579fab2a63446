// Two numbers side by side, which may be one amount or two.
import ./helpers { metric, ready, verdicts_of }

test "a thickness or a trade size isn't added to the length before it" {
  expect verdicts_of(each(`50 ft 5/8" hose`, `100' ⅜" rope`), "Garden") == [:held(:unreadable)]
  expect verdicts_of("10 ft 2 in PVC pipe", "Plumbing") == [:held(:trade_size)]
  expect ready("10 ft 2 in PVC pipe", "Plumbing", choices: [:measurement]) == "3.1 m PVC pipe"
  expect ready(each(`6'-1/2"`, `6' 0 1/2"`), "Plumbing") == "1.84 m"
}

test "a count isn't added to the fraction after it, and a fraction is no count" {
  text = each(`Pack of 4 1/2" washers`, "Set of 2 ½ lb weights", "Box of 8.5 x 11 in sheets")
  expect verdicts_of(text, "Tools") == [:held(:unreadable)]
  expect ready(`Pack of 4-1/2" washers`, "Tools") == "Pack of 11.4 cm washers"
}

test "no length before it can cost a shopper a trade size in inches" (feet: u8, inches: u8) {
  noun = each("pipe", "garden hose", "lumber", "jack cable", "shank", "wheels")
  size = each("{inches % 24 + 1}", "{inches % 8 * 2 + 1}/16", "{inches % 12} 1/2", "{inches}.5")
  text = "{feet}{each(" ft ", " ft. ", "' ", " feet ")}{size}\" {noun}"
  expect metric(text, category: "Hardware").ends_with(" {size}\" {noun}")
}

test "no count of things is lost in the fraction after it" (count: u8, sixteenths: u8) {
  opening = "{each("Pack of", "set of", "Box of", "Case of", "Lot of", "Qty", "Qty:")} {count} "
  text = "{opening}{each("{sixteenths % 8 * 2 + 1}/16", "½")}{each(`"`, " lb", " x 2 in")}"
  expect metric(text, category: "Toys") == text
}
