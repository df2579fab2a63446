// A line on which to try a sentence, without adding it to the catalog.
import ./desk
import ./prose { Prose }
import ./rules/catalog { Product }
import ./rules/columns { Columns, plain_sheet }
import ./rules/reviews { Review }

pub view Trial() {
  var sentence = "A 6 ft ladder, model LD-6FT, rated for 225 lbs."
  live review = Review(
    Product { id: 0, cells: ["", "", @sentence] },
    Frozen.of(Columns(plain_sheet)),
    desk.rules,
  )

  <div class="trial">
    <label>
      "Try a sentence" <input maxlength="300" spellcheck="false" value={edit @sentence}/>
    </label>
    <Prose review={@review} column={@review.columns.layout.description}/>
  </div>
}
