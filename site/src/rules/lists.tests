// Lists of trade sizes, which are kept or asked about whole, and the limits that follow them.
import ./helpers { answered, metric, one_of, verdicts_of }
import ./marks { Format }
import ./rewriting { Rules, rewrite }
import ./verdicts { Choice, Verdict }
import ./wares { Sizes, list_of }

test "a list of trade sizes is kept whole, with its noun after it or before it" {
  expect metric(`3/8", 7/16" and 5/8" sockets in a 14" long case.`, category: "Hardware")
    == `3/8", 7/16" and 5/8" sockets in a 35.6 cm long case.`

  text = each(
    `3/8", 7/16" and 5/8" sockets`,
    `Socket sizes: 3/8", 7/16" and 5/8".`,
    `1/2" drive socket set: 3/8", 7/16" and 5/8".`,
    `Socket sizes include 3/8"/7/16"/5/8"`,
    `3/8", 10 mm, and 5/8" sockets`,
    `3/8", 7/16, 5/8 sockets`,
    `1/4", 3/8 in. & 1/2" sockets`,
    `1/4" x 2", 3/8" x 3" bolts`,
    `Bolts: 1", 2" and 3" long`,
    "Socket set:\n3/8\", 7/16\" and 5/8\"",
    "Socket sizes:\n- 3/8\"\n- 7/16\"\n- 5/8\"\nLifetime warranty",
    `<h3>Socket sizes</h3><ul><li>3/8"</li><li>7/16"</li></ul>`,
  )
  expect verdicts_of(text, "Hardware").all(verdict => verdict == :locked(:trade_size))
}

test "a list that may be of something else is asked about whole" {
  expect verdicts_of(`TV includes 60" and 72" cables`, "TVs")
    == [:held(:trade_size), :held(:trade_size)]
  expect verdicts_of("3/8 in., 7/16 in. and 5/8 in. Sockets", "Hardware")
    .all(it => it == :held(:trade_size))
}

test "a measurement beside a trade size isn't taken into its list" {
  text = each(
    `Socket sizes: 3/8", 7/16", 14" long`,
    `Socket sizes: 3/8" and 7/16", 14" case`,
    `Socket set: 3/8", 7/16" and 14" long case`,
    `Socket size: 3/8", 14" handle`,
    `Socket size 3/8" and 14" long`,
    `Socket sizes: 3/8", 7/16"; 14"`,
    `Length: 14", 3/8" drive`,
    `Case 14", 10 sockets`,
    `Wrench set includes 14" case`,
    "Socket sizes:\n- 3/8\"\n- 7/16\"\n- 14\" case",
    `Saw 10", 14" x 14"`,
  )
  expect metric(text, category: "Hardware") == text.replace(`14"`, "35.6 cm")
}

test "a list of measurements is still converted" {
  expect metric(`Shelves 12", 14" and 16" wide, with screws`, category: "Hardware")
    == "Shelves 30.5 cm, 35.6 cm and 41 cm wide, with screws"
  expect metric(`Keep the TV 12" or 36" from the wall`, category: "TVs")
    == "Keep the TV 30.5 cm or 92 cm from the wall"
}

// Each frame has a # where its list goes.
const frames: List<Text> = [
  "# sockets",
  "Chrome # heavy-duty six-point impact sockets",
  "Sockets: #",
  "Socket sizes #",
  "Socket set: #",
  "This socket set includes #",
  "Wrench set sizes:\n#",
]

test "no size in a list of trade sizes is converted, or treated otherwise than the rest" (
  sizes: Sizes,
  frame: u8,
  format: Format,
) {
  listed = one_of(frames, frame).replace("#", list_of(sizes))
  (category, verdict) =
    each(("Hardware", Verdict.locked(:trade_size)), ("Toys", Verdict.held(:trade_size)))
  rewritten = rewrite("{listed}, 14\" long", category, Rules { format })
  (marks, length) = (rewritten.marks[..rewritten.marks.size - 1], rewritten.marks.last())
  expect rewritten.text.starts_with(listed)
  expect marks.all(mark => mark.verdict == verdict) and length?.verdict is some(:convert(_))
}

test "one answer keeps or converts a whole list, and a second run changes nothing" (
  sizes: Sizes,
  frame: u8,
  format: Format,
) {
  text = one_of(frames, frame).replace("#", list_of(sizes))
  choice = each(Choice.keep, Choice.measurement)
  rules = Rules { ..answered(text, "Toys", [choice]), format }
  once = rewrite(text, "Toys", rules)
  expect once.marks.all(mark => mark.verdict is not :held(:trade_size | :unsteady))
  expect once.marks.all(mark => (mark.verdict == :spared) == (choice == :keep))
  expect rewrite(once.text, "Toys", rules).text == once.text
}

test "an answer that was saved for one size of a list still applies to it" {
  text = each(`3/8", 7/16" and 5/8" sockets`, "3/8 in., 7/16 in. and 5/8 in. Sockets")
  marks = rewrite(text, "Toys", Rules {}).marks
  rules = Rules {}.after(marks[1].finding.key, :keep).after(marks[2].finding.key, :measurement)
  [first, second, third] = rewrite(text, "Toys", rules).marks else panic("the list has three sizes")
  expect first.verdict == :held(:trade_size) and second.verdict == :spared
  expect third.shown == "16\u{a0}mm"
}

test "a list of trade sizes stays whole when a limit follows it" {
  (tvs, pipes, lengths) = (
    `Fits TVs 32", 43", 50" and 55" up to 88 lb.`,
    `Fits pipes 1/2", 3/4", 1" up to 100 psi.`,
    `Fits pipes 1/2", 3/4" and 1" up to 10 ft long.`,
  )
  expect metric(tvs, category: "Electronics") == `Fits TVs 32", 43", 50" and 55" up to 39.9 kg.`
  expect metric(pipes, category: "Hardware") == `Fits pipes 1/2", 3/4", 1" up to 6.89 bar.`
  expect metric(lengths, category: "Hardware") == `Fits pipes 1/2", 3/4" and 1" up to 3.04 m long.`
  expect verdicts_of(tvs, "Electronics").all(verdict => verdict is not :held(_))
  expect verdicts_of(each(pipes, lengths), "Hardware").all(verdict => verdict is not :held(_))
}

const limits_after: List<Text> = [
  "up to 88 lb", "to 100 psi", "- 88 lb max", "up to 180°F", "up to 80-100 ft-lb", "up to 40 kg",
  "up to 10 ft", "up to 600 x 400 mm", "up to 600x400", "(up to 88 lb)", "max 88 lb", "up to 10°F",
]

test "a limit after a list is converted as it is by itself, and the list fares as it does alone" (
  sizes: Sizes,
  frame: u8,
  limit: u8,
  format: Format,
) {
  listed = one_of(frames[2..], frame).replace("#", list_of(sizes))
  (ending, rules) = (one_of(limits_after, limit), Rules { format })
  category = each("Hardware", "Toys")
  alone = verdicts_of(listed, category)
  once = rewrite("{listed} {ending}", category, rules)
  expect once.text == "{listed} {rewrite(ending, category, rules).text}"

  // A set is asked about if other words follow it.
  if not listed.contains("set") or not ending.starts_with("(") and not ending.contains("max") {
    expect once.marks.map(mark => mark.verdict) == alone + verdicts_of(ending, category)
  }
}

test "one answer covers a list that a limit follows, and still does when it's pasted back" (
  sizes: Sizes,
  frame: u8,
  limit: u8,
  format: Format,
) {
  listed = one_of(frames[2..], frame).replace("#", list_of(sizes))
  text = "{listed} {one_of(limits_after, limit)}"
  choice = each(Choice.keep, Choice.measurement)

  // Sizes that all share one unit, as `1.5, 1/4"` do, are then asked about like any others.
  has_one_unit = rewrite(text, "Toys", Rules {}).marks[0].finding.list_key is none
  choices = if has_one_unit { [Choice.no_count, choice].list() } else { [choice].list() }
  rules = Rules { ..answered(text, "Toys", choices), format }
  once = rewrite(text, "Toys", rules)
  twice = rewrite(once.text, "Toys", rules)
  expect (once.marks + twice.marks).all(mark => mark.verdict is not :held(:trade_size | :unsteady))
  expect once.text.starts_with(listed) == (choice == :keep)
  expect twice.text == once.text
}

test "a limit doesn't part the last size from a list of any layout" {
  listed = each(
    `Fits TV 50", 55"`,
    `Fits TVs 32" and 43", 55"`,
    `Fits TVs 32"-43" and 50"-55"`,
    `Fits TVs 32, 43 and 55"`,
    "TV sizes:\n- 32\"\n- 43\"\n- 55\"",
  )
  ending = each(limits_after + ["up to 6 ft wide"])
  expect metric("{listed} {ending}", category: "TVs") == "{listed} {metric(ending)}"
  expect verdicts_of("{listed} {ending}", "TVs").all(verdict => verdict is not :held(_))
}

test "a limit isn't taken into the list before it, and a list of measurements is still converted" {
  expect metric(`Fits paper 8", 11" and 14" up to 50 lb`, category: "Office")
    == `Fits paper 8", 11" and 14" up to 22.6 kg`
  expect metric(`Fits TVs 32" up to 40 lb and 55" up to 88 lb`, category: "TVs")
    == `Fits TVs 32" up to 18 kg and 55" up to 39.9 kg`
  expect metric(`Cords 6", 12" and 18" up to 10 ft`, category: "Hardware")
    == "Cords 15.2 cm, 30.5 cm and 45.7 cm up to 3.04 m"
  expect metric(`Screen 55", 18" to 3 ft tall`, category: "TVs")
    == `Screen 55", 46 cm to 91 cm tall`
}

test "a last size and a limit that are in doubt together are still asked about" {
  expect verdicts_of(`Never use pipes 1/2" and 1" up to 10 ft`, "Hardware")
    == [:locked(:trade_size), :held(:limit)]
}

test "a clearance word past the limit doesn't cost a list its sizes" {
  text = "Socket set:\n- 3/8\"\n- 7/16\"\n- 5/8\" up to 100 ft-lb, needs little clearance"
  expect verdicts_of(text, "Hardware")[..3].all(verdict => verdict == :locked(:trade_size))
}
