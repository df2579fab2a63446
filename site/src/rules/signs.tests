// A temperature's sign, which is easy to take for a bullet, a pause or a range's dash.
import ./helpers { answered, metric, ready, shortened, verdicts_of }
import ./rewriting { Rules, rewrite }

test "a temperature isn't shown without a sign that the seller gave it" {
  text = each("Rated to negative 4°F", "Rated to neg. 4°F", "Rated to − 4°F", "Rated to 4°F below.")
  expect verdicts_of(text, each("Sports", "Home")) == [:held(:unreadable)] and metric(text) == text
}

test "a temperature is held if the dash before it may be its minus sign" {
  text = "Operating temperature: {each("−", "-")} 40°F to 140°F"
  expect metric(text) == text and verdicts_of(text, "Home") == [:held(:unreadable)]
}

test "a pair stays whole if it has such a dash" {
  text = each("Store at 28°F (− 2°C)", "Store at 28°F (- 2°C)")
  expect shortened(text) == text
  expect shortened("Store at 28°F (-2°C)") == "Store at -2°C"
}

test "a dash that's a pause, a bullet or part of a range needs no question" {
  (text, shown) = each(
    ("Oven safe - 450°F", "Oven safe - 232 °C"),
    ("Operating temperature: 32°F - 104°F", "Operating temperature: 0 °C - 40 °C"),
    ("Operating temperature: 32° − 104°F", "Operating temperature: 0° − 40 °C"),
    ("Range: 0°C − 104°F", "Range: 0°C − 40 °C"),
    ("Settings:\n- 104°F", "Settings:\n- 40 °C"),
    ("Accuracy: +/− 9°F", "Accuracy: +/− 5 °C"),
    ("Width: - 28 in", "Width: - 71 cm"),
  )
  expect ready(text, "Home") == shown
}

// Each has a # for a temperature, and a dash before it that may be its minus sign.
const loose_signs: List<Text> = [
  "Keep − #", "− #", "Low &minus;&nbsp;#", "Low:- #", "Low: – #", "<b>Low:</b> &mdash; #",
  "Low (- #)", "Low [ - #]", "Low: approx. - #", "Low: - <b>#</b>", "Low −<b>#</b>", "Low －#",
  "For 4 people − #", "Low -50°F − − #",
]

test "a temperature that may be below zero is never shown as one above it" (degrees: u8) {
  amount = each("{degrees}°F", "{degrees} degrees F", "{degrees} to 300°F")
  text = each(loose_signs).replace("#", amount)
  expect metric(text) == text
  expect verdicts_of(text, "Home").last() == :held(:unreadable)
}

test "nor is it after a count, or once the number before its minus sign is said to be a name" {
  expect verdicts_of("Seats 4 − 20°F", "Home") == [:held(:unreadable)]
  text = "Hardy in zone 5 − 20°F"
  expect metric(text, rules: answered(text, "", [:count])) == text
}

test "a pair never comes out without a minus sign that either half may have" (degrees: u8) {
  celsius = Int(degrees % 30) + 1
  fahrenheit = 32 - celsius * 9 / 5
  text = each(
    "At #F (− #C)",
    "At #F [- #C]",
    "At #F (approx. – #C)",
    "At #F − #C",
    "At #F | − #C",
    "At #F to 86°F (- #C to 30°C)",
    "At: - #C (#F)",
    "At − #C / #F",
  )
    .replace("#F", "{fahrenheit}°F")
    .replace("#C", "{celsius}°C")
  expect shortened(text) == text
}

test "a dash in a pair only goes if nothing else joins its halves" {
  text = each("At 28°F / - 2°C", "At 28°F or - 2°C", "At -2°C (− 28°F)", "At: − 28°F (-2°C)")
  expect shortened(text) == text
  expect shortened("At 350°F - 180°C") == "At 180°C"
  expect shortened("From 32°F (0°C) − 104°F (40°C)") == "From 0°C − 40°C"
}

test "a plus sign goes if its temperature falls below zero, and a saved answer still applies" {
  expect metric("From +10°F to +50°F, or (+14°F), or +50°F")
    == "From −12 °C to 10 °C, or (−10 °C), or +10 °C"
  expect metric("At +10°F", rules: Rules {}.after(" / : at [10°F] #", :keep)) == "At +10°F"
}

test "a code that ends in \"minus\" doesn't share that word with the temperature after it" {
  text = each("XR5in-minus 10°F", "Model 5lb-minus 10°F")
  rewritten = rewrite(text, "", Rules {})
  [code, temperature] = rewritten.marks else panic("there are two marks")
  expect code.finding.span.end <= temperature.finding.span.start
  expect rewritten.text == text and temperature.verdict == :held(:unreadable)
}
