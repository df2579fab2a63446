# Reviews

Of the first review, bugs 1 and 4 have since been mended, and so has 2 apart from a count that README.md says is
still missed. So has the gap about lost columns. Of the second, bug 1 has, and the full-width minus of bug 5.

## 2027-01-09, at 9edafcc

### What was tried

- About 750 hand-written descriptions and pastes: limits, compounds, counts, temperatures, trade sizes,
  HTML, and pairs with "Metric only" on.
- 1,500 generated maximums and minimums, 284 of them with a twin, in every precision and number
  style, checked against exact fractions. None crossed its limit or missed its precision, and a second run
  changed none.
- 400,000 jumbles of amounts, brackets and signs with the box on. None panicked.
- Two tabs, removing all and undoing it after another paste, reloading, and full storage, which gave its warning.
- 5,000 descriptions took 2 seconds, one sentence of 20,000 characters 4, and a run of 9,990 sizes 10.

Each result below was seen in a download from the built page, in Chromium. It's at Natural, in the UK
style, with "Metric only" off and in the category Home, unless it says otherwise. None raised a question.

### Bugs, worst first

1. **A maximum load rounds up after a plain "weight".** SPEC.md says that it never does. 220 lb is
   99.79 kg, and 48 lb is 21.77 kg.

   | Category | Input | Right | The page gave |
   |-|-|-|-|
   | Sports | `Max rider height 6 ft, weight 220 lb` | 99.7 kg | `Max rider height 1.82 m, weight 100 kg` |
   | Sports | `Rider requirements:`, `Height: 6 ft` and `Weight: 220 lb`, as three lines of one cell | 99.7 kg | `Weight: 100 kg` |
   | Baby | `Rear-facing, weight: 5-48 lb` | A top of 21.7 kg | `Rear-facing, weight: 2.27-21.8 kg` |

   `Max rider weight 220 lb` gives 99.7 kg, and `Rear-facing 5-48 lb` has a top of 21.7 kg.

2. **A count before an x is converted as a length.** The count should stay, or be asked about as it is in
   `Includes 2 x 6 ft cables`. Sellers list a box's contents this way.

   | Category | Input | Right | The page gave |
   |-|-|-|-|
   | Electronics | `Package includes: 1 x 6ft cable` | `1 x 1.83 m cable` | `0.305 x 1.83 m cable` |
   | Kitchen | `Includes 1 x 10 inch pan, 1 x 12 inch pan` | `1 x 25.4 cm pan, 1 x 30.5 cm pan` | `2.54 x 25.4 cm pan, 2.54 x 30.5 cm pan` |
   | Home | `Includes 16 x 12 inch balloons` | `16 x 30.5 cm balloons` | `41 x 30.5 cm balloons` |

3. **Feet swallow a number that isn't their inches,** so the length is wrong and the other fact is gone.
   Each should come out as below, or be held.

   | Category | Input | Right | The page gave |
   |-|-|-|-|
   | Hardware | `Strap 20 ft 2 in wide` | `Strap 6.1 m 5.1 cm wide` | `Strap 6.15 m wide` |
   | Electronics | `6 ft 3 in 1 charging cable` | `1.83 m 3 in 1 charging cable` | `1.9 m 1 charging cable` |

4. **A minus sign with a space after it is lost.** The right answer keeps the sign, or holds the amount.
   - `Operating temperature: − 40°F to 140°F` gave `Operating temperature: − 5 °C to 60 °C`. That end is
     −40 °C. The sign is a true minus, so it can't be a bullet.
   - With "Metric only" on, `Store at 28°F (− 2°C)` and `Store at 28°F (- 2°C)` both gave `Store at 2°C`.
     The seller's figure is −2 °C, and the ticket lets nothing go but an imperial half and what joined it.

5. **A change in temperature is converted as a temperature.** README.md says that one that may be a change is
   held, as `Accurate to 0.1°F` is.
   - `Reduces temperature up to 20°F` gave `Reduces temperature up to −7 °C`. It's 11 °C.
   - In Kitchen, `Precise to 0.1°F` gave `Precise to −17.7 °C`. It's about 0.06 °C.

6. **Saving an edit silently undoes another tab's edit of a different cell.** Paste a sheet with SKU, Title
   and Description, and the row `1`, `Bench`, `Holds 220 lb`. Open that row's editor in two tabs. In one, correct
   the description to `Holds 120 lb` and save. In the other, change only the title to `Oak bench` and save.
   Both edits should stand, or the page should warn. The upload file had `1,Oak bench,Holds 99.7 kg`, the old load.

7. **A trade size or a model number is converted.** SPEC.md says that they stay as written.
   - In Electronics, `Screen size: 55" (140 cm), 65", 75"` gave `Screen size: 55" (140 cm), 165 cm, 190 cm`.
     README.md says that a list is kept as a whole, and it is without the `(140 cm)`.
   - In Electronics, `Model number is 500LB` gave `Model number is 226.7 kg`.

8. **Ounces are given the wrong kind.** SPEC.md has unclear ounces held.
   - In Grocery, `11 oz weight loss shake` gave `310 g weight loss shake`. It's a drink of 325 ml.
   - In Sports, `1.2 oz carbon bottle cage` gave `35.5 ml carbon bottle cage`. It weighs 34 g.
   - In Electronics, `Cleaning fluid 8 oz` gave `Cleaning fluid 226 g`. It's about 237 ml.

9. **Words that only look like units are converted.** Each should stay, or be asked about.
   - In Electronics, `2-in/2-out USB interface` gave `5.1 cm/2-out USB interface`.
   - In Clothing, the bra size in `Fits sizes up to 38F` gave `Fits sizes up to 3 °C`.
   - In Kitchen, `Set of 4 pint glasses` gave `Set of 1.9 L glasses`, which are four glasses of a pint each.

10. **Part of a size is left behind.**
    - `Vase Ø10 x 12 in` gave `Vase Ø10 x 30.5 cm`, and `Size 10＊12 in` gave `Size 10＊30.5 cm`. The 10 now
      reads as centimeters. It should be 25.4, or the size should be held.
    - In Grocery, `1 qt 1.8 fl oz (1 L)` gave `950 ml 1.8 fl oz (1 L)`. It's one amount with a twin, so it should stay.
    - With "Metric only" on, in the German style, `Panel 1,500 x 1,830 mm (6 ft)` gave `Panel 1,500 x 1.830 mm`.
      A German shopper reads the first side as 1.5 mm. Both sides should be in one style.

11. **Keeping a pair changes other products, even with "Metric only" off again.** Paste `Home | Shelf 48 in (122 cm)`
    and `Home | Shelf 48 in x 6 ft`. Tick the box, press "Keep as written" on the pair, and untick it. The second
    should be `Shelf 122 cm x 1.83 m`, as it was, since it's another sentence and the ticket says that every
    result with the box off is as before. It was `Shelf 48 in x 1.83 m`.

### Gaps for the owner to decide

README.md names these, or they may be deliberate. Each could hurt a shopper or an editor.

- **Loads that round up.** `Stop using once baby weighs 22 lb` in Baby gives 10 kg, over 9.98. `Bench, 220 lb`
  in "Shoe Benches" gives 100 kg.
- **Clearances that round down.** 28 in is 71.12 cm, and each of these gives 71 cm:
  - `Hood is mounted 28" above the cooktop`, and `Leave a space behind the fridge of 28"`
  - `Information on clearance: 28" above the cooktop`
  - `28 in` under a column "Wall Space", or in an HTML table whose header row is Width, Depth, Height, Min clearance
  - the pasted line `Clearance | 28 in`, whose first word becomes its category

  Likewise `Ceilings 9 ft+` gives 2.74 m, and `minimum for 2 burners is 36 in` gives 91 cm.
- **A seller's unsafe twin goes out with no warning.** `Max load 220 lb (110 kg)` stays, and is no open question.
- **Names that are converted.** `55" High Definition TV` gives `140 cm High Definition TV`, `1/2" square drive`
  gives `12.7 mm square drive`, `MAX-500LB` gives `MAX-226.7 kg`, and `USB 3.0 x 6 ft` gives `USB 0.91 x 1.83 m`.
- **Runs that are half converted.** `front 250, rear 300 lb` gives `front 250, rear 136 kg`, which reads as
  250 kg in front. `5+10+15 lb` gives `5+10+6.8 kg`.
- **A sign that's escaped twice.** `&amp;minus;40°F` gives `&amp;minus;4 °C`.
- **Two things taken for one,** with "Metric only" on. `table 24 in | 60 cm cord` gives `table 60 cm cord`,
  and `Adapter 1/4" - 6.35 mm` gives `Adapter 6.35 mm`.
- **A sheet whose header isn't recognized loses columns.** Cells under SKU, Title, Long Description and Price
  are taken as headerless. The header becomes a product, the titles become categories, and the prices are
  dropped. The preview hints at it, but nothing says that a column is lost.
- **Bare quotes in pasted cells.** An unticked cell `"Classic"` is exported as `Classic`. Two rows that each have a
  cell of just `"`, a ditto mark, become one row, with the first's SKU and the second's description.

## 2027-01-09, a second review, at 1a6dcb7

The code is the same as for the review above, whose bugs aren't repeated here.

### What was tried

- About 800 hand-written descriptions: units with two parts, abbreviations, headings, temperatures, odd
  characters, HTML over several lines, and pairs with "Metric only" on. Also 35 column headings.
- About 45 odd pastes and files: cut short, UTF-16, with CR for a line break, with a title above the header,
  and with stray quotes.
- Three sheets of 2,000 rows, parted by commas, semicolons and tabs, whose cells were jumbles of quotes,
  apostrophes, formula signs and line breaks. Both downloads, pasted back in, gave the same upload file.
  The unticked cells of the comma and tab sheets were compared with the paste, and none had changed.
- 2,000 narrow safe ranges in each precision. None went outside the seller's, or lost its order.
- Protected names, Undo after another paste, and removing a row that another tab is editing.
- 20,000 rows took 5 seconds, and answering all their ounces 2, with a warning that it couldn't be saved.
  2,000 rows of 300 columns took 2 seconds. Nothing panicked.

Each result below was seen in a download from the built page, in Chromium. It's at Natural, in the UK
style, with "Metric only" off and in the category Home. None raised a question. Exceptions are noted.

### Bugs, worst first

1. **A stated limit rounds the wrong way when an abbreviation's point is near it.** SPEC.md says that it never
   does. 28 in is 71.12 cm, and 220 lb is 99.79 kg.

   | Input | Right | The page gave |
   |-|-|-|
   | `Range Hood, 28 in. Min. Clearance` | 71.2 cm | `Range Hood, 71 cm. Min. Clearance` |
   | `Min. Clearance: 28 in. Top, 28 in. Sides, 28 in. Rear` | 71.2 cm for each | `Min. Clearance: 71.2 cm. Top, 71 cm. Sides, 71 cm. Rear` |
   | `Required clearance in the U.S. is 28 in` | 71.2 cm | `Required clearance in the U.S. is 71 cm` |
   | `Min. Mtg. Height 28 in` | 71.2 cm | `Min. Mtg. Height 71 cm` |
   | `Max. Occ. Weight: 220 lb` | 99.7 kg | `Max. Occ. Weight: 100 kg` |

   `28 in Min. Clearance`, `in the US` and `Max Occ Weight` all round safely. With "Metric only" on,
   `Max. Occ. Weight: 220 lb (100 kg)` loses its 220 lb, though README.md says that such a pair stays whole.

2. **Other stated limits round the wrong way too.**
   - One cell with the lines `Minimum clearances:`, `Rear: 28 in`, `Front: open` and `Sides: 28 in` gave
     71.2 cm for the rear and `Sides: 71 cm`. Both should be 71.2, as they are without the third line.
   - `Load 22 lb min to 220 lb` gave `Load 9.9 kg min to 100 kg`, which is wider at both ends. It should be
     10 and 99.7, or be asked about.
   - `Keeps food safe below 40°F` gave `below 5 °C`, where the limit is 4.4. `Food is safe above 145°F` gave
     `above 62 °C`, where it's 62.8. They should be 4 and 63, or be asked about, as `Keep below 40°F` is.

3. **A unit of two parts is converted by its first,** so the amount is of the wrong kind. Each should come
   out as below, or be left whole.

   | Category | Input | Right | The page gave |
   |-|-|-|-|
   | Hardware | `Max torque 150 ft-lbf` | 203 Nm | `Max torque 45.7 m-lbf` |
   | Automotive | `400 pound-feet of torque` | 542 Nm | `181 kg-feet of torque` |
   | Appliances | `Microwave 1.1 ft. cu.` | 31 L | `Microwave 33.5 cm cu.` |
   | Electronics | `Screen cleaner 8 oz. fl.` | 237 ml | `Screen cleaner 226 g fl.` |
   | Jewelry | `Silver bar 10 oz t` | 311 g, as they're troy ounces | `Silver bar 283 g t` |

   `150 ft/lbs` gives `45.7 m/lbs`, and `150 inch-lbs` gives `3.8 m-lbs`. Those two raise a question, but
   only about the "lbs", and its one answer, "Keep as written", leaves the meters.

4. **Inches that have no mark are left out of a height, or read as feet.** Each should come out as below, or be
   held.

   | Category | Input | Right | The page gave |
   |-|-|-|-|
   | Home | `Fits riders up to 5 ft 10` | 1.77 m | `Fits riders up to 1.52 m 10` |
   | Home | `Rug 5' 3 x 7' 6"` | 1.6 m x 2.29 m | `Rug 1.52 m 0.91 x 2.29 m` |
   | Hardware | `Hose 5/8 x 50 ft` | A bore of 5/8 in | `Hose 0.19 x 15.2 m` |
   | Hardware | `Drywall 1/2 x 4 x 8 ft` | 12.7 mm thick | `Drywall 0.152 x 1.22 x 2.44 m` |

5. **A temperature is left half in Fahrenheit, or loses its sign.** Each should be converted, or held.
   - `Operating range 32°F to 104°` gave `0 °C to 104°`. The top is 40 °C, and now reads as 104 °C.
   - `Bath water 98°F ± 2°` gave `37 °C ± 2°`. The tolerance is 1.1 °C.
   - `Operating range －40°F`, with a full-width minus, gave `－4 °C`. It's −40 °C.

6. **A tag or a file's name is rewritten, and broken.** README.md says that a tag stays.
   - `<a`, a line break and `href="/shop?size=6ft">Ladders</a>` gave `href="/shop?size=1.83 m"`. So did
     `<a title="Home > Ladders" href="/shop?size=6ft">Ladders</a>`, on one line.
   - In an `<img` tag of several lines, `style="width: 6in"` gave `style="width: 15.2 cm"`, which is no CSS.
   - `See manual 48in.pdf` gave `See manual 122 cm pdf`. A column headed "Featured Image" starts ticked, and
     its `48in.jpg` was exported as `122 cm jpg`.

7. **A paste of categories and descriptions can be exported with the two swapped.** Paste, with no header,
   `Home & Kitchen > Furniture > Benches`, a tab and `Oak bench, 48 in. Holds 220 lb.`, as the dialog says to.
   The description should be converted. The upload file had it unconverted under Category, and the category
   under Description. The row's status was Unchanged, and the dialog has no way to swap them.

8. **Names are converted.** Each should stay, or be asked about.
   - `<p>"Route 66" sign</p>` gave `<p>"Route 168 cm sign</p>`, and so did curly quotes. Without the tag it's held.
   - In Baby, `3in1 crib` gave `7.6 cm 1 crib`. In Electronics, `7in1 USB hub` gave `17.8 cm 1 USB hub`.
   - In Hardware, the thread in `7/8"-9 x 2 ft threaded rod` gave `22.2 mm-2.74 x 0.61 m threaded rod`.
     `3/4-10` stays there. `Schedule 40 x 10 ft pipe` gave `Schedule 12.2 x 3.05 m pipe`.

9. **Only the bottom of a fraction is converted.** `Width 1／2 in`, with a full-width slash, gave
   `Width 1／5.1 cm`. So did the division slash `∕`. It's 12.7 mm, or should be held.

10. **A row of pasted cells is cut in two.** Paste cells under SKU, Description and Price. The first row is `1`,
    the quoted cell `"Width:⇥24 in⏎Depth:⇥12 in"` and `10`, where ⇥ is a tab and ⏎ a line break. The second
    is `2`, `"Big" hose` and `5`. The upload file should have two rows, as it does if the second says `Big hose`.
    It had three. SKU 1 had the price `24 in`, and its own price went to a new SKU, `Depth:`.

### Gaps for the owner to decide

README.md or the ticket names these, or they may be deliberate. Each could hurt a shopper or an editor.

- **The rule of 5 °C lets "Metric only" drop the right figure for a harmful one.** `Baby bath 98.6°F (42°C)`
  gives `Baby bath 42°C`, for 37. `Cook to 165°F (70°C)` gives `70°C`, for 73.9. `Store at 28°F (2°C)` gives `2°C`,
  for −2.2, and `Accuracy ±0.2°F (±1°C)` gives `±1°C`, for 0.11.
- **A nutrient taken for a twin.** With the box on, `Sugar 27 g / 1 oz serving` in Grocery gives `Sugar 27 g serving`.
- **Bullion loses a tenth of its weight** if its metal isn't next to the size. In Jewelry, `Gold Eagle coin 1 oz`
  gives 28.3 g, for 31.1.
- **Trade units taken at face value.** `3 ton heat pump` in Appliances gives `2,700 kg heat pump`, and
  `Fits 3/4-ton pickups` gives `Fits 680 kg pickups`. `8 lbs of pressure` gives `3.6 kg of pressure`, and
  `2 yards of mulch` gives `1.83 m of mulch`.
- **An entity that isn't listed.** `12 1&frasl;2 in` gives `12 1&frasl;5.1 cm`, and `&ldquo;Route 66&rdquo; sign`
  gives `&ldquo;Route 168 cm sign`.
- **A row's own model number.** Where the SKU is `500LB`, the title `Acme 500LB Hoist` gives `Acme 226.7 kg Hoist`.
  A ticked `500LB` under "modelnumber" or "Mfr Part" is converted too.
- **A protected name has to match sign for sign.** With `9 Inch Nails` protected, `9-Inch Nails` gives `23 cm Nails`.
- **The last paste's category is still filled in for the next.** After one with "Electronics", `Shampoo, 12 oz`
  gave 340 g with no question.
- **Undo doesn't bring back a sheet's ticks.** Tick Max Load, remove all, paste a row under the same header
  and press Undo. The first row comes back with its `220 lb` unconverted, and a semicolon's sheet with commas.
- **An edit is dropped with no word** if another tab has removed its row. Undo there brings back the old text.
