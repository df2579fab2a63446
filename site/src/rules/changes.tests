// Changes in temperature, which are easy to take for temperatures.
import ./helpers { metric, metric_only, ready, shortened, verdicts_of }

test "a change in temperature isn't shown as a temperature, or the other way round" {
  text = each(
    "Accuracy: 2°F",
    "Adjusts in increments of 5°F",
    "Cools 40°F below ambient",
    "A 35°F temperature rise",
    "Adds up to 25°F of warmth",
    "Powered by 400°F heat",
  )
  expect verdicts_of(text, "Kitchen") == [:held(:unreadable)]
}

test "other temperatures near those words need no question" {
  expect ready("Accurate from -4°F to 140°F", "Kitchen") == "Accurate from −20 °C to 60 °C"
  expect ready("Accuracy ±2°F. Drops to 50°F.", "Kitchen") == "Accuracy ±1.1 °C. Drops to 10 °C."
  expect ready("Keep at 50°F or below", "Kitchen") == "Keep at 10 °C or below"
  expect ready("Adds warmth. 50°F", "Kitchen") == "Adds warmth. 10 °C"
}

test "a tolerance isn't shown as a range" {
  sign = each(" +-", " + / - ")
  expect ready("20{sign}5°F", "Kitchen") == "−7{sign}2.8 °C"
}

// Each has a # for a change in temperature.
const changes: List<Text> = [
  "Accuracy #", "Accurate to #", "Resolution: #", "Tolerance of #", "In steps of #",
  "In increments of #", "Temperature rise of #", "A difference of about #", "Adds #",
  "Raises the temperature #", "Drops the water #", "Lowers it by #", "# above ambient",
  "# below room temperature", "# below the outside air", "# temperature drop", "# warmer",
]

test "a change in temperature is never given the 32 degrees of a temperature" (fifths: u8) {
  // Nine degrees Fahrenheit are five of Celsius.
  count = Int(fifths % 10) + 1
  wording = each(changes)
  text = wording.replace("#", "{count * 9}°F")
  expect [text, wording.replace("#", "{count * 5} °C")].has(metric(text))
}

test "a pair stays whole if it's a change in temperature" {
  expect shortened("Stays 20°F (-7°C) cooler") == "Stays 20°F (-7°C) cooler"
}

test "a pair for a change in temperature never comes out as a temperature" (fifths: u8) {
  count = Int(fifths % 10) + 1
  (change, temperature) = ("{count * 9}°F", "{(count * 9 - 32) * 5 / 9}°C")
  pair = each("{change} ({temperature})", "{temperature} ({change})", "{change} / {temperature}")
  text = each(changes).replace("#", pair)
  expect metric(text, rules: metric_only) == text
}
