import ./amounts { find_amounts }
import ./sentences { find_sentences }
import ./tokens { tokenize }

// What each amount that has a unit is read as.
fn limits(text: Str) -> List<Limit> {
  tokens = tokenize(text)
  var found = List<Limit>()
  for sentence in find_sentences(text, tokens, find_amounts(text, tokens, [])) {
    for at, hints in find_hints(sentence) {
      if sentence.items[at].part is :amount(_) { found.push(read_limit(hints, false, false).limit) }
    }
  }

  found
}

test "a load is a maximum, however it's put" {
  text = each(
    "Max. load 250 lb",
    "Holds up to 250 lb",
    "250 lb capacity",
    "A 250-lb weight limit",
    "250 lb (max)",
    "Safely supports over 250 lb",
    "Do not exceed 250 lb",
    "250 lb or less",
    "Weight capacity:\n250 lb",
    "What is the limit? 250 lb.",
    "Maximum user weight: 250 lb",
    "250 lb on a wall with studs, maximum",
    "Holds anything that weighs 250 lb",
    "Capacity, when it is bolted to a brick wall, 250 lb",
    "Do not load more than 250 lb",
  )
  expect limits(text) == [:maximum]
}

test "a clearance is a minimum, however it's put" {
  text = each(
    "Requires 4 in",
    "Leave 4 in behind it",
    "4 in of clearance",
    "Min. clearance: 4 in",
    "Keep at least 4 in",
    "Mount 4 in from the wall",
    "No closer than 4 in",
    "Recommended distance: 4 in",
    "The doorway must be 4 in wide",
    "4 in or more",
    "For maximum airflow leave 4 in",
    "4 in behind the whole of the unit is required",
    "Minimum distance to walls, floors and ceilings: 4 in",
    "Do not mount it less than 4 in away",
  )
  expect limits(text) == [:minimum]
}

test "each word goes to its own amount" {
  expect limits("Max load 300 lb, weighs 12 lb") == [:maximum, :plain]
  expect limits("Max load 300 lb min clearance 4 in") == [:maximum, :minimum]
  expect limits(each("min 22 lb max 48 lb", "22 lb min, 48 lb max")) == [:minimum, :maximum]
  expect limits("Holds up to 50 lb and is 30 in wide") == [:maximum, :unstated]
  expect limits("Max load for the 10 in shelf is 50 lb") == [:unstated, :maximum]
  expect limits("Holds up to 6 bottles and is 30 in wide") == [:unstated]
  expect limits("Holds 50 lb. The frame is 12 lb.") == [:maximum, :unstated]
}

test "a limit covers the amounts that are listed with it" {
  expect limits("Max 50 lb for 10 in shelves, 30 lb for 12 in ones")
    == [:maximum, :unstated, :maximum, :unstated]
  expect limits("50 lb per shelf, 200 lb total capacity") == [:maximum, :maximum]
  expect limits("4 in behind and 6 in above for ventilation") == [:minimum, :minimum]
  expect limits("Clearances:\n- Top 6 in\n- Sides 2 in\n- Cord 1 lb")
    == [:minimum, :minimum, :unstated]
}

test "words that disagree, or that could point either way, are left to the editor" {
  text = each(
    "Needs up to 4 in of clearance",
    "Not for users over 250 lb",
    "The ceiling must be 8 ft high",
    "Minimum breaking strength 250 lb",
    "Don't use it at 250 lb or more",
    "Never mount it within 4 in of a wall",
    "For maximum heat we suggest a spot 4 in up",
    "Minimum assembly and it's good to go at 250 lb",
  )
  expect limits(text) == [:unclear]
}

test "a word that only looks like a cue isn't one" {
  expect limits(
    each(
      "Clearance sale on 12 in pans",
      "Maximum comfort from 3 in foam",
      "Dries in 10 min on 2 ft racks",
    )
  ) == [:unstated]
  expect limits("8 in of ground clearance") == [:maximum]
}

test "a range that something has to stay inside is a window" {
  hints = [Hint { cue: :fits, sense: :window, phrase: "fits" }]
  expect read_limit(hints, true, false)
    == Reading { limit: :window, cues: [:fits], phrases: ["fits"] }
  expect read_limit(hints, false, false) == Reading { limit: :unstated }
}
