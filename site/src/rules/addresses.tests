// Web addresses, style sheets and scripts, none of which is prose.
import ./helpers { metric, one_of, ready, verdicts_of }

test "an address stays whole, and the amounts round it are converted" {
  address =
    each("https://shop.example/ladder?size=6ft", "HTTP://a.example/6ft", "www.a.example/(6ft)")
  expect ready("Manual: {address} for the 6 ft ladder", "Furniture")
    == "Manual: {address} for the 1.83 m ladder"
}

test "an address ends at a space, a line break, a double quote or a <" {
  ending = each(" ", "\t", "&nbsp;", "\n", "\"", "&quot;", "<", "<br>")
  expect metric("See www.a.example/6ft{ending}6.5 ft") == "See www.a.example/6ft{ending}1.98 m"
  expect metric(`36"www.a.example`) == "91 cm www.a.example"
}

test "a style sheet or a script stays whole" {
  element = each(
    "<style>p \{ margin: 1in; }</style>",
    "<STYLE\n  media=\"print\">p \{ max-width: 8in }</Style >",
    `<script>if (a <b) { show("</style> 12 oz") }</script>`,
  )
  expect ready("{element}<p>Width 36 in</p>", "Furniture") == "{element}<p>Width 91 cm</p>"
}

test "as in a browser, an element that isn't closed takes in the rest" {
  expect metric("36 in<style>p \{ margin: 1in }") == "91 cm<style>p \{ margin: 1in }"
}

test "what only looks like an address or such an element is prose" {
  opening = each("Awww. ", "<styles>", "<style-guide>", "&#60;style>", "A <style of ")
  expect metric("{opening}36 in") == "{opening}91 cm"
}

test "nothing in an address raises a question" {
  expect verdicts_of("https://a.example/12oz/lbs/1/2/3in", "Grocery") == []
  expect ready(`Shelf 36" www.a.example/tv`, "Toys") == "Shelf 91 cm www.a.example/tv"
  expect ready("Ref: https://a.example 6ft", "Toys") == "Ref: https://a.example 1.83 m"
  expect ready("Poles 10-12 ft https://a.example", "Toys") == "Poles 3.05-3.66 m https://a.example"
}

test "the point after an address still ends its sentence, and its line is no heading" {
  expect metric("Minimum order at www.a.example. Bench 220 lb")
    == "Minimum order at www.a.example. Bench 99.7 kg"
  line = each("See https://a.example/manual", "See: https://a.example/manual")
  expect metric("Clearances:\nSides 6 in\n{line}\nTop 36 in").ends_with("Top 92 cm")
}

// Amounts, and words that would sway one, with none of the signs that end an address.
const scraps: List<Text> = [
  "6ft", "12oz", "1/2in", "220", "lb", "5'", "°F", "max", "min", "over", "tv", "model", "cans", "/",
  "-", ".", ",", ";", "=", "?", "(", "#", "&amp;", "&#39;", "é",
]

// What comes before the scraps, what may part them, and what comes after.
const wrappings: List<(Text, Text, Text)> = [
  ("https://", "", "/"), ("http:&#x2F;&#x2F;", "", "/"), ("WWW.", "", "/"),
  ("<style>", " ", "</style>"), ("<script defer>", "\n", "</script>"),
  ("<script>", "\"<", "</script>"),
]

// Each has a # for the address or the element.
const settings: List<Text> = [
  "#", "See# 36 in wide", `Shelf 36" #`, "Shelf 36 in #", "Guide: # 6 ft", "Bench # 220 lb",
  "Poles 10-12 ft #", "# 12 oz jar", "Leave # 36 in", `# 55" TV`,
]

test "whatever an address or an element holds, it stays, and sways no amount outside it" (
  chosen: List<u8>,
) {
  ((opening, gap, closing), setting) = (each(wrappings), each(settings))
  inner = "{opening}{chosen.map(it => one_of(scraps, it)).join(gap)}{closing}"
  (text, without) = (setting.replace("#", inner), setting.replace("#", ""))
  expect metric(text, category: "TVs").replace(inner, "") == metric(without, category: "TVs")
  expect verdicts_of(text, "TVs") == verdicts_of(without, "TVs")
}
