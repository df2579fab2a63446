// Temperatures, whose signs, ranges and changes are each easy to misread.
import ./helpers { answered, metric, metric_only, ready, shortened, verdicts_of }

test "a change in temperature isn't shown as a temperature, or the other way round" {
  text = each(
    "Accuracy: 2°F",
    "Adjusts in increments of 5°F",
    "Cools 40°F below ambient",
    "A 35°F temperature rise",
    "Adds up to 25°F of warmth",
    "Powered by 400°F heat",
  )
  expect verdicts_of(text, "Kitchen") == [:held(:unreadable)]
}

test "a temperature isn't shown without a sign that the seller gave it" {
  text = each("Rated to negative 4°F", "Rated to neg. 4°F", "Rated to − 4°F", "Rated to 4°F below.")
  expect verdicts_of(text, each("Sports", "Home")) == [:held(:unreadable)] and metric(text) == text
}

test "other temperatures near those words need no question" {
  expect ready("Accurate from -4°F to 140°F", "Kitchen") == "Accurate from −20 °C to 60 °C"
  expect ready("Accuracy ±2°F. Drops to 50°F.", "Kitchen") == "Accuracy ±1.1 °C. Drops to 10 °C."
  expect ready("Keep at 50°F or below", "Kitchen") == "Keep at 10 °C or below"
  expect ready("Adds warmth. 50°F", "Kitchen") == "Adds warmth. 10 °C"
}

test "a tolerance isn't shown as a range" {
  sign = each(" +-", " + / - ")
  expect ready("20{sign}5°F", "Kitchen") == "−7{sign}2.8 °C"
}

// Each has a # for a change in temperature.
const changes: List<Text> = [
  "Accuracy #", "Accurate to #", "Resolution: #", "Tolerance of #", "In steps of #",
  "In increments of #", "Temperature rise of #", "A difference of about #", "Adds #",
  "Raises the temperature #", "Drops the water #", "Lowers it by #", "# above ambient",
  "# below room temperature", "# below the outside air", "# temperature drop", "# warmer",
]

test "a change in temperature is never given the 32 degrees of a temperature" (fifths: u8) {
  // Nine degrees Fahrenheit are five of Celsius.
  count = Int(fifths % 10) + 1
  wording = each(changes)
  text = wording.replace("#", "{count * 9}°F")
  expect [text, wording.replace("#", "{count * 5} °C")].has(metric(text))
}

test "a range of temperatures with no spaces is no model number" {
  expect ready("Operating 32°F-104°F", "Kitchen") == "Operating 0 °C-40 °C"
  expect ready("Operating -4°F–140°F", "Kitchen") == "Operating −20 °C to 60 °C"
  expect verdicts_of("Bake at 350°F/177°C", "Kitchen") == [:locked(:already_metric)]
  code = each("Turns 360° F-150IN", "The 90°F2", "A 10 sq ft200")
  expect verdicts_of(code, "Kitchen").last() == :locked(:model_number)
}

test "a temperature is held if the dash before it may be its minus sign" {
  text = "Operating temperature: {each("−", "-")} 40°F to 140°F"
  expect metric(text) == text and verdicts_of(text, "Home") == [:held(:unreadable)]
}

test "a pair stays whole if it has such a dash, or is a change in temperature" {
  text = each("Store at 28°F (− 2°C)", "Store at 28°F (- 2°C)", "Stays 20°F (-7°C) cooler")
  expect shortened(text) == text
  expect shortened("Store at 28°F (-2°C)") == "Store at -2°C"
}

test "a dash that's a pause, a bullet or part of a range needs no question" {
  (text, shown) = each(
    ("Oven safe - 450°F", "Oven safe - 232 °C"),
    ("Operating temperature: 32°F - 104°F", "Operating temperature: 0 °C - 40 °C"),
    ("Operating temperature: 32° − 104°F", "Operating temperature: 0° − 40 °C"),
    ("Range: 0°C − 104°F", "Range: 0°C − 40 °C"),
    ("Settings:\n- 104°F", "Settings:\n- 40 °C"),
    ("Accuracy: +/− 9°F", "Accuracy: +/− 5 °C"),
    ("Width: - 28 in", "Width: - 71 cm"),
  )
  expect ready(text, "Home") == shown
}

// Each has a # for a temperature, and a dash before it that may be its minus sign.
const loose_signs: List<Text> = [
  "Keep − #", "− #", "Low &minus;&nbsp;#", "Low:- #", "Low: – #", "<b>Low:</b> &mdash; #",
  "Low (- #)", "Low [ - #]", "Low: approx. - #", "Low: - <b>#</b>", "Low −<b>#</b>", "Low －#",
  "For 4 people − #", "Low -50°F − − #",
]

test "a temperature that may be below zero is never shown as one above it" (degrees: u8) {
  amount = each("{degrees}°F", "{degrees} degrees F", "{degrees} to 300°F")
  text = each(loose_signs).replace("#", amount)
  expect metric(text) == text
  expect verdicts_of(text, "Home").last() == :held(:unreadable)
}

test "nor is it after a count, or once the number before its minus sign is said to be a name" {
  expect verdicts_of("Seats 4 − 20°F", "Home") == [:held(:unreadable)]
  text = "Hardy in zone 5 − 20°F"
  expect metric(text, rules: answered(text, "", [:count])) == text
}

test "a pair never comes out without a minus sign that either half may have" (degrees: u8) {
  celsius = Int(degrees % 30) + 1
  fahrenheit = 32 - celsius * 9 / 5
  text = each(
    "At #F (− #C)",
    "At #F [- #C]",
    "At #F (approx. – #C)",
    "At #F − #C",
    "At #F | − #C",
    "At #F to 86°F (- #C to 30°C)",
    "At: - #C (#F)",
    "At − #C / #F",
  )
    .replace("#F", "{fahrenheit}°F")
    .replace("#C", "{celsius}°C")
  expect shortened(text) == text
}

test "a dash in a pair only goes if nothing else joins its halves" {
  text = each("At 28°F / - 2°C", "At 28°F or - 2°C", "At -2°C (− 28°F)", "At: − 28°F (-2°C)")
  expect shortened(text) == text
  expect shortened("At 350°F - 180°C") == "At 180°C"
  expect shortened("From 32°F (0°C) − 104°F (40°C)") == "From 0°C − 40°C"
}

test "a pair for a change in temperature never comes out as a temperature" (fifths: u8) {
  count = Int(fifths % 10) + 1
  (change, temperature) = ("{count * 9}°F", "{(count * 9 - 32) * 5 / 9}°C")
  pair = each("{change} ({temperature})", "{temperature} ({change})", "{change} / {temperature}")
  text = each(changes).replace("#", pair)
  expect metric(text, rules: metric_only) == text
}
