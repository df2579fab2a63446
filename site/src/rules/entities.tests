// Descriptions whose characters are written as HTML's entities.
import ./helpers { ready, verdicts_of }

test "an entity goes with the number or the unit that it's part of" {
  (category, text, shown) = each(
    ("Furniture", "Oak &amp; steel, 36&nbsp;in wide", "Oak &amp; steel, 91 cm wide"),
    ("Furniture", "Holds 220&nbsp;lb", "Holds 99.7 kg"),
    ("Furniture", "5&#39; 3&quot; tall", "1.6 m tall"),
    ("Furniture", "5&prime;3&Prime; tall", "1.6 m tall"),
    ("Furniture", "8&frac12; in wide", "21.6 cm wide"),
    ("Furniture", "Holds &#50;2&#x30; lb", "Holds 99.7 kg"),
    ("Furniture", "Covers 100 ft&#178;", "Covers 9.3 m²"),
    ("Kitchen", "Freezer safe to &minus;40°F", "Freezer safe to −40 °C"),
    ("Kitchen", "Freezer safe to &#150;40°F", "Freezer safe to −40 °C"),
    ("Kitchen", "Oven safe to 450&deg;F", "Oven safe to 232 °C"),
  )
  expect ready(text, category) == shown
}

test "any other entity stays as the seller spelled it" {
  (text, shown) = each(
    ("24 &times; 36 in", "61 &times; 91 cm"),
    (`24"&times;36"`, "61 cm &times; 91 cm"),
    ("24&nbsp;x&#160;36&nbsp;in&nbsp;rug", "61&nbsp;x&#160;91 cm&nbsp;rug"),
    ("Ceiling &ge; 9 ft", "Ceiling &ge; 2.75 m"),
    ("50 &plusmn;9&deg;F", "10 &plusmn;5 °C"),
    ("50&ndash;68°F", "10&ndash;20 °C"),
    ("14&deg;&nbsp;to&#xA0;50&deg;F", "−10&nbsp;to&#xA0;10 °C"),
  )
  expect ready(text, "Furniture") == shown
}

test "a range that falls below zero is written with a word, however its dash is spelled" {
  expect ready(each("14&ndash;50°F", "14 &#8212; 50°F"), "Kitchen") == "−10 to 10 °C"
}

test "a trade size is kept with its entities" {
  text = each(`55"&nbsp;TV`, "55&rdquo; TV", "55&#x22; TV")
  expect verdicts_of(text, "Electronics") == [:locked(:trade_size)]
  expect ready(text, "Electronics") == text
}

test "no entity begins a tag or ends one" {
  expect ready("&#60;b 36 in&#62; or &#x3C;b 36 in>", "") == "&#60;b 91 cm&#62; or &#x3C;b 91 cm>"
  expect verdicts_of(`<a title="&#62; 36 in">`, "") == []
}

test "what only looks like one of those entities isn't read as it" {
  opening =
    each("&amp;minus;", "&ndash", "&#;", "&#x;", "&#0;", "&#xD800;", "&#99999999999999999999;")
  expect ready("{opening} 50°F", "") == "{opening} 10 °C"
}
