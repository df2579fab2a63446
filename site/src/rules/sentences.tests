import ./amounts { find_amounts }
import ./tokens { tokenize }

fn outlines(text: Str) -> List<Text> {
  tokens = tokenize(text)
  sentences = find_sentences(text, tokens, find_amounts(text, tokens, []))
  sentences.filter(it => not it.items.is_empty()).map(it => {
    if it.headings.nearest.is_empty() { return outline_of(it.items) }
    "{outline_of(it.headings.nearest)} > {outline_of(it.items)}"
  })
}

test "a point ends a sentence, unless it ends an abbreviation" {
  expect outlines("Max. Load approx. 50 lb. Needs 4 in. of air.")
    == ["max load approx #", "needs # of air"]
  expect outlines("For 50 lb max. Folds flat") == ["for # max", "folds flat"]
}

test "a sentence goes on over a line that was wrapped" {
  expect outlines("It has a load\nlimit of\n50 lb\nFolds flat.")
    == ["it has a load limit of #", "folds flat"]
}

test "a heading covers the lines below it, up to a blank one" {
  expect outlines("Maximum load:\n\n- Top 5 lb\n- Base 9 lb\n\nSteel, 3 lb") == [
    "max load",
    "max load > top #",
    "max load > base #",
    "steel #",
  ]
  expect outlines("<h3>Clearances</h3><li>Top 5 in</li>") == ["clearances", "clearances > top #"]
}

test "a sentence has the same outline once it's converted" {
  expect outlines(`Fits 24"W x 18"D, 5 ft 3 in. tall, at 10-20°F`)
    == outlines("Fits 61 cm W x 46 cm D, 1,6 m tall, at −12 to −7 °C")
}

expect outlines("Boils 2 gal/min in 10 min, 2 gal min") == ["boils # minutes in minutes # min"]
