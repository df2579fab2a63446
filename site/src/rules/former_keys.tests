// Answers that were saved when the page read a text in another way. These are the very keys under
// which browsers hold them.
import ./helpers { metric, verdicts_of }
import ./rewriting { Rules, rewrite }
import ./verdicts { Choice }

test "an answer that was saved for a list without its last size applies to all of it" {
  text = `TVs 32", 43" and 55" up to 88 lb`
  key = `toys / : tvs [32", 43"] # # and # up to #`
  expect verdicts_of(text, "Toys")[0] == :held(:trade_size)
  expect metric(text, category: "Toys", rules: Rules {}.after(key, :measurement))
    == "TVs 81 cm, 110 cm and 140 cm up to 39.9 kg"
  kept = rewrite(text, "Toys", Rules {}.after(key, :keep))
  expect kept.marks[..3].all(mark => mark.verdict == :spared)

  // A last size with a noun of its own had its own question, which is still open.
  named = Rules {}.after("{key} tvs", :measurement)
  expect metric("{text} TVs", category: "Toys", rules: named)
    == `TVs 81 cm, 110 cm and 55" up to 39.9 kg TVs`
}

test "a last size and its limit are still kept, if they were kept as a range" {
  text = `Pipes 1/2" and 1" up to 10 ft`
  rules = Rules {}.after(`hardware / : pipes # and [1" up to 10 ft] # up to #`, :keep)
  expect metric(text, category: "Hardware", rules: rules) == text
}

// These are the very keys under which browsers hold such answers.
test "a run is still kept, or still a measurement, if that was said of its last size" {
  (text, key) = each(
    ("Hose in 25 / 50 / 100 ft", "garden / : hose in [100 ft] #"),
    ("Hose in 25 | 50 or 100 ft", "garden / : hose in [50 or 100 ft] or #"),
    ("Width 36 in thru 48 in", "garden / : width [36 in] # thru #"),
  )
  expect metric(text, category: "Garden", rules: Rules {}.after(key, :keep)) == text

  rules = Rules {}.after(`toys / : fits [55"] # tvs`, :measurement)
  expect metric(`Fits 43 / 50 / 55" TVs`, category: "Toys", rules: rules)
    == "Fits 110 / 127 / 140 cm TVs"
}

test "ounces that were corrected for a sentence are asked about, and don't just change back" {
  text = "Dye. Size: 12 oz."
  corrected = Rules {}.after("clothing / : size [12 oz] #", :fluid)
  mark = rewrite(text, "Clothing", corrected).marks[0]
  expect mark.verdict == :held(:ounces)
  rules = corrected.after(mark.finding.key_for(:weight), :weight)
  expect metric(text, category: "Clothing", rules: rules) == "Dye. Size: 340 g."

  agreed = Rules {}.after("clothing / : size [12 oz] #", :weight)
  expect metric(text, category: "Clothing", rules: agreed) == "Dye. Size: 340 g."
}

test "an answer that was saved before entities, addresses and weak commas were read still applies" {
  (text, key, choice, shown) = each(
    ("Levi&rsquo;s 12 in Classic", "levi rsquo s [12 in] # classic", Choice.keep, ""),
    (`The 12" Classic www.a.example/12`, `the [12"] # classic www a example`, Choice.keep, ""),
    (`<style>p \{ color: red }</style>The 12"`, `p color red the [12"] #`, Choice.keep, ""),
    ("Size 24 &times; 36 in", "size times [36 in] #", Choice.keep, ""),
    ("Capacity 250; 300 lb", "capacity [300 lb] #", Choice.keep, ""),
    ("Side&nbsp;at 36 in", "side nbsp at [36 in] #", Choice.role(:minimum), "Side&nbsp;at 92 cm"),
    ("A&nbsp;2, 10 ft", "a nbsp [2, 10 ft] #", Choice.count, "A&nbsp;2, 3.05 m"),
    (
      `New&nbsp;3/8" and 1/2" sockets`,
      `new nbsp [3/8", 1/2"] # and # sockets`,
      Choice.measurement,
      "New&nbsp;9.5 mm and 12.7 mm sockets",
    ),
  )
  rewritten = rewrite(text, "Toys", Rules {}.after("toys / : {key}", choice))
  expect rewritten.text.replace("\u{a0}", " ") == if choice == :keep { text } else { shown }
  expect rewritten.marks.all(mark => mark.verdict is not :held(_))
}

test "a run that a weak comma has lengthened keeps its rounding, but is asked about afresh" {
  (text, key) = ("Side 4; 2, 36 in", "toys / : side [2, 36 in] #")
  saved = Rules {}.after(key, :count).after(key, :role(:minimum))
  mark = rewrite(text, "Toys", saved).marks[0]
  expect mark.verdict == :held(:count)
  rules = saved.after(mark.finding.key, :last_only)
  expect metric(text, category: "Toys", rules: rules) == "Side 4; 2, 92 cm"
  expect metric(text, category: "Toys", rules: rules.after(mark.finding.key, :role(:measurement)))
    == "Side 4; 2, 91 cm"
}

// README.md lists this.
test "such an older \"Keep\" holds its description, if the entity beside it is converted away" {
  text = `The 12" Classic, 14&nbsp;in wide`
  rules = Rules {}.after(`toys / : the [12"] # classic nbsp in wide`, :keep)
  expect rewrite(text, "Toys", rules).marks.map(mark => mark.verdict) == [:spared, :held(:unsteady)]
}
