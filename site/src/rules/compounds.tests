// Two numbers side by side, which may be one amount or two.
import ./helpers { ready, verdicts_of }

test "a thickness or a trade size isn't added to the length before it" {
  expect verdicts_of(each(`50 ft 5/8" hose`, `100' ⅜" rope`), "Garden") == [:held(:unreadable)]
  expect verdicts_of("10 ft 2 in PVC pipe", "Plumbing") == [:held(:trade_size)]
  expect ready("10 ft 2 in PVC pipe", "Plumbing", choices: [:measurement]) == "3.1 m PVC pipe"
  expect ready(each(`6'-1/2"`, `6' 0 1/2"`), "Plumbing") == "1.84 m"
}

test "a count isn't added to the fraction after it, and a fraction is no count" {
  text = each(`Pack of 4 1/2" washers`, "Set of 2 ½ lb weights", "Box of 8.5 x 11 in sheets")
  expect verdicts_of(text, "Tools") == [:held(:unreadable)]
  expect ready(`Pack of 4-1/2" washers`, "Tools") == "Pack of 11.4 cm washers"
}
