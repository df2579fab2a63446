# Reviews

## 2027-01-09, at 9edafcc

### What was tried

- About 750 hand-written descriptions and pastes: limits, compounds, counts, temperatures, trade sizes,
  HTML, and pairs with "Metric only" on.
- 1,500 generated maximums and minimums, 284 of them with a twin, in every precision and number
  style, checked against exact fractions. None crossed its limit or missed its precision, and a second run
  changed none.
- 400,000 jumbles of amounts, brackets and signs with the box on. None panicked.
- Two tabs, removing all and undoing it after another paste, reloading, and full storage, which gave its warning.
- 5,000 descriptions took 2 seconds, one sentence of 20,000 characters 4, and a run of 9,990 sizes 10.

Each result below was seen in a download from the built page, in Chromium. It's at Natural, in the UK
style, with "Metric only" off and in the category Home, unless it says otherwise. None raised a question.

### Bugs, worst first

1. **A maximum load rounds up after a plain "weight".** SPEC.md says that it never does. 220 lb is
   99.79 kg, and 48 lb is 21.77 kg.

   | Category | Input | Right | The page gave |
   |-|-|-|-|
   | Sports | `Max rider height 6 ft, weight 220 lb` | 99.7 kg | `Max rider height 1.82 m, weight 100 kg` |
   | Sports | `Rider requirements:`, `Height: 6 ft` and `Weight: 220 lb`, as three lines of one cell | 99.7 kg | `Weight: 100 kg` |
   | Baby | `Rear-facing, weight: 5-48 lb` | A top of 21.7 kg | `Rear-facing, weight: 2.27-21.8 kg` |

   `Max rider weight 220 lb` gives 99.7 kg, and `Rear-facing 5-48 lb` has a top of 21.7 kg.

2. **A count before an x is converted as a length.** The count should stay, or be asked about as it is in
   `Includes 2 x 6 ft cables`. Sellers list a box's contents this way.

   | Category | Input | Right | The page gave |
   |-|-|-|-|
   | Electronics | `Package includes: 1 x 6ft cable` | `1 x 1.83 m cable` | `0.305 x 1.83 m cable` |
   | Kitchen | `Includes 1 x 10 inch pan, 1 x 12 inch pan` | `1 x 25.4 cm pan, 1 x 30.5 cm pan` | `2.54 x 25.4 cm pan, 2.54 x 30.5 cm pan` |
   | Home | `Includes 16 x 12 inch balloons` | `16 x 30.5 cm balloons` | `41 x 30.5 cm balloons` |

3. **Feet swallow a number that isn't their inches,** so the length is wrong and the other fact is gone.
   Each should come out as below, or be held.

   | Category | Input | Right | The page gave |
   |-|-|-|-|
   | Hardware | `Strap 20 ft 2 in wide` | `Strap 6.1 m 5.1 cm wide` | `Strap 6.15 m wide` |
   | Electronics | `6 ft 3 in 1 charging cable` | `1.83 m 3 in 1 charging cable` | `1.9 m 1 charging cable` |

4. **A minus sign with a space after it is lost.** The right answer keeps the sign, or holds the amount.
   - `Operating temperature: − 40°F to 140°F` gave `Operating temperature: − 5 °C to 60 °C`. That end is
     −40 °C. The sign is a true minus, so it can't be a bullet.
   - With "Metric only" on, `Store at 28°F (− 2°C)` and `Store at 28°F (- 2°C)` both gave `Store at 2°C`.
     The seller's figure is −2 °C, and the ticket lets nothing go but an imperial half and what joined it.

5. **A change in temperature is converted as a temperature.** README.md says that one that may be a change is
   held, as `Accurate to 0.1°F` is.
   - `Reduces temperature up to 20°F` gave `Reduces temperature up to −7 °C`. It's 11 °C.
   - In Kitchen, `Precise to 0.1°F` gave `Precise to −17.7 °C`. It's about 0.06 °C.

6. **Saving an edit silently undoes another tab's edit of a different cell.** Paste a sheet with SKU, Title
   and Description, and the row `1`, `Bench`, `Holds 220 lb`. Open that row's editor in two tabs. In one, correct
   the description to `Holds 120 lb` and save. In the other, change only the title to `Oak bench` and save.
   Both edits should stand, or the page should warn. The upload file had `1,Oak bench,Holds 99.7 kg`, the old load.

7. **A trade size or a model number is converted.** SPEC.md says that they stay as written.
   - In Electronics, `Screen size: 55" (140 cm), 65", 75"` gave `Screen size: 55" (140 cm), 165 cm, 190 cm`.
     README.md says that a list is kept as a whole, and it is without the `(140 cm)`.
   - In Electronics, `Model number is 500LB` gave `Model number is 226.7 kg`.

8. **Ounces are given the wrong kind.** SPEC.md has unclear ounces held.
   - In Grocery, `11 oz weight loss shake` gave `310 g weight loss shake`. It's a drink of 325 ml.
   - In Sports, `1.2 oz carbon bottle cage` gave `35.5 ml carbon bottle cage`. It weighs 34 g.
   - In Electronics, `Cleaning fluid 8 oz` gave `Cleaning fluid 226 g`. It's about 237 ml.

9. **Words that only look like units are converted.** Each should stay, or be asked about.
   - In Electronics, `2-in/2-out USB interface` gave `5.1 cm/2-out USB interface`.
   - In Clothing, the bra size in `Fits sizes up to 38F` gave `Fits sizes up to 3 °C`.
   - In Kitchen, `Set of 4 pint glasses` gave `Set of 1.9 L glasses`, which are four glasses of a pint each.

10. **Part of a size is left behind.**
    - `Vase Ø10 x 12 in` gave `Vase Ø10 x 30.5 cm`, and `Size 10＊12 in` gave `Size 10＊30.5 cm`. The 10 now
      reads as centimeters. It should be 25.4, or the size should be held.
    - In Grocery, `1 qt 1.8 fl oz (1 L)` gave `950 ml 1.8 fl oz (1 L)`. It's one amount with a twin, so it should stay.
    - With "Metric only" on, in the German style, `Panel 1,500 x 1,830 mm (6 ft)` gave `Panel 1,500 x 1.830 mm`.
      A German shopper reads the first side as 1.5 mm. Both sides should be in one style.

11. **Keeping a pair changes other products, even with "Metric only" off again.** Paste `Home | Shelf 48 in (122 cm)`
    and `Home | Shelf 48 in x 6 ft`. Tick the box, press "Keep as written" on the pair, and untick it. The second
    should be `Shelf 122 cm x 1.83 m`, as it was, since it's another sentence and the ticket says that every
    result with the box off is as before. It was `Shelf 48 in x 1.83 m`.

### Gaps for the owner to decide

README.md names these, or they may be deliberate. Each could hurt a shopper or an editor.

- **Loads that round up.** `Stop using once baby weighs 22 lb` in Baby gives 10 kg, over 9.98. `Bench, 220 lb`
  in "Shoe Benches" gives 100 kg.
- **Clearances that round down.** 28 in is 71.12 cm, and each of these gives 71 cm:
  - `Hood is mounted 28" above the cooktop`, and `Leave a space behind the fridge of 28"`
  - `Information on clearance: 28" above the cooktop`
  - `28 in` under a column "Wall Space", or in an HTML table whose header row is Width, Depth, Height, Min clearance
  - the pasted line `Clearance | 28 in`, whose first word becomes its category

  Likewise `Ceilings 9 ft+` gives 2.74 m, and `minimum for 2 burners is 36 in` gives 91 cm.
- **A seller's unsafe twin goes out with no warning.** `Max load 220 lb (110 kg)` stays, and is no open question.
- **Names that are converted.** `55" High Definition TV` gives `140 cm High Definition TV`, `1/2" square drive`
  gives `12.7 mm square drive`, `MAX-500LB` gives `MAX-226.7 kg`, and `USB 3.0 x 6 ft` gives `USB 0.91 x 1.83 m`.
- **Runs that are half converted.** `front 250, rear 300 lb` gives `front 250, rear 136 kg`, which reads as
  250 kg in front. `5+10+15 lb` gives `5+10+6.8 kg`.
- **A sign that's escaped twice.** `&amp;minus;40°F` gives `&amp;minus;4 °C`.
- **Two things taken for one,** with "Metric only" on. `table 24 in | 60 cm cord` gives `table 60 cm cord`,
  and `Adapter 1/4" - 6.35 mm` gives `Adapter 6.35 mm`.
- **A sheet whose header isn't recognized loses columns.** Cells under SKU, Title, Long Description and Price
  are taken as headerless. The header becomes a product, the titles become categories, and the prices are
  dropped. The preview hints at it, but nothing says that a column is lost.
- **Bare quotes in pasted cells.** An unticked cell `"Classic"` is exported as `Classic`. Two rows that each have a
  cell of just `"`, a ditto mark, become one row, with the first's SKU and the second's description.
