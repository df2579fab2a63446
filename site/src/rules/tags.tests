// What each kind of tag does to the words on either side of it.
import ./helpers { metric, ready, shortened, verdicts_of }

test "a tag between a size and its metric equal may stay in their pair, keep it whole or part it" {
  (text, off, on) = each(
    ("48 in <span>122 cm</span>", "48 in <span>122 cm</span>", "122 cm<span></span>"),
    ("48 in <u>122 cm</u>", "48 in <u>122 cm</u>", "48 in <u>122 cm</u>"),
    ("48 in<hr>122 cm", "122 cm<hr>122 cm", "122\u{a0}cm<hr>122 cm"),
  )
  expect ready("Shelf {text}", "Home") == "Shelf {off}"
  expect shortened("Shelf {text}") == "Shelf {on}"
}

test "a dash after a colon may be a minus sign, unless a tag puts it on a new line" {
  text = "Low: <i>– 4°F</i>"
  expect metric(text, category: "Home") == text
    and verdicts_of(text, "Home") == [:held(:unreadable)]
  expect ready("Low:<br>- 104°F", "Home") == "Low:<br>- 40 °C"
}

test "a plain weight follows a limit across a span, but not past the end of a div" {
  expect ready("<div>Max load 220 lb</div><div>Weight: 22 lb</div>", "Home")
    == "<div>Max load 99.7 kg</div><div>Weight: 10 kg</div>"
  expect ready("<span>Max load 220 lb</span> <span>Weight: 22 lb</span>", "Home")
    == "<span>Max load 99.7 kg</span> <span>Weight: 9.9 kg</span>"
}
