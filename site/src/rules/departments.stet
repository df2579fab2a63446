// Sorts the marketplace's own categories into the few departments that change how a text is read.
import ./tokens { tokenize }

// Where products bear loads, a weight that isn't explained is rounded down in case it's one.
pub table Department | label: Str              | bears_loads: Bool | weighs_in_ounces: Bool {
  furniture          | "Furniture"             | true              | false
  kitchen            | "Kitchen"               | true              | false
  grocery            | "Grocery"               | false             | false
  beauty             | "Health and beauty"     | false             | false
  electronics        | "Electronics and music" | true              | true
  appliances         | "Appliances"            | true              | false
  hardware           | "Hardware"              | true              | false
  vehicles           | "Bikes and cars"        | true              | false
  clothing           | "Clothing"              | false             | true
  sports             | "Sports and outdoors"   | true              | false
  baby               | "Baby"                  | true              | false
  office             | "Office and art"        | true              | false
  jewelry            | "Jewelry and coins"     | false             | true
  other              | "Other"                 | true              | false
}

table words_for(department: Department) -> Str {
  :furniture   => "furniture shelf shelves shelving storage chair desk table bed bedroom decor mount"
  :kitchen     => "kitchen dining cookware bakeware drinkware tableware"
  :grocery     => "grocery groceries food pantry drink beverage coffee tea snack"
  :beauty      => "beauty cosmetic skincare haircare fragrance toiletries"
  :electronics => "electronic tv television computer laptop phone audio camera music instrument"
  :appliances  => "appliance heating cooling hvac laundry"
  :hardware    => "hardware tool lumber plumbing building diy fastener improvement garden"
  :vehicles    => "bike bicycle cycling auto automotive car motorcycle tire wheel"
  :clothing    => "clothing apparel fashion jeans shoe fabric menswear womenswear"
  :sports      => "sport outdoor camping fitness gym boxing fishing"
  :baby        => "baby nursery stroller toy kid"
  :office      => "office paper stationery art craft photo frame"
  :jewelry     => "jewelry jewellery coin bullion watches"
  :other       => ""
}

const departments_by_word: Map<Text, Department> = list_departments()

fn list_departments() -> Map<Text, Department> {
  var all = Map<Text, Department>()
  for department in Department.all {
    for word in words_for(department).words() {
      all[word] = department
      all["{word}s"] = department
    }
  }

  all
}

// The last word that's known decides, since "Kitchen > Furniture" narrows from left to right.
pub fn department_of(category: Str) -> Department {
  tokenize(category).filter_map(token => departments_by_word.get(token.text)).last() else :other
}

// Any one word is enough, since a rack for shoes bears a load though a shoe doesn't.
pub fn bears_loads(category: Str) -> Bool {
  department_of(category).bears_loads or tokenize(category).any(token => {
    token.text is "rack" | "racks" | "hanger" | "hangers"
      or departments_by_word.get(token.text)?.bears_loads == true
  })
}

expect department_of("Home & Kitchen > Furniture") == :furniture
expect department_of("POWER TOOLS") == :hardware
expect department_of(each("", "Carpets", "Miscellaneous")) == :other
