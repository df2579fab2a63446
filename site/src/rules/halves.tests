import ./helpers { read_pairs }

// The words of each pair's halves.
fn halves_in(text: Str) -> List<List<Text>> {
  (reader, pairs) = read_pairs(text)
  pairs.map(halves => halves.runs.map(run => {
    (first, last) = (reader.terms[run.first].amount, reader.terms[run.next - 1].amount)
    Text(text[first.span(reader.tokens).start..last.span(reader.tokens).end])
  }))
}

test "a pair has its halves in the seller's order, with any second imperial equal" {
  expect halves_in("Shelf 122 cm (about 48 in)") == [["122 cm", "48 in"]]
  expect halves_in("Net Wt 16 oz (1 lb) 454 g") == [["16 oz", "1 lb", "454 g"]]
  expect halves_in("6 ft (1.83 m) / 72 in") == [["6 ft", "1.83 m", "72 in"]]
  expect halves_in("2 in x 60 yd (~50 mm x 55 m)") == [["2 in x 60 yd", "50 mm x 55 m"]]
}

test "an aside is a half even if it isn't equal, and says so" {
  text = each("6 ft (2 m)", "6 ft / 3.5 mm", "24 x 36 in (91 x 61 cm)")
  expect read_pairs(text).1.map(halves => halves.is_equal) == [false]
  expect halves_in("2 in x 60 yd / 55 m x 48 mm") == [["2 in x 60 yd", "55 m x 48 mm"]]
  expect halves_in("2 m / 4 ft / 1.2 m") == [["4 ft", "1.2 m"]]
}

test "an amount that equals two neighbors goes with the one that it's bound to" {
  expect halves_in(`10" x 10" (25 cm x 25 cm)`) == [[`10" x 10"`, "25 cm x 25 cm"]]
  expect halves_in(`25 cm or 10" (26 cm)`) == [[`10"`, "26 cm"]]
  expect halves_in(each(`10" (25 cm) or 10.2" (26 cm)`, `10" | 25 cm | 10.2" | 26 cm`))
    == [[`10"`, "25 cm"], [`10.2"`, "26 cm"]]
}
