// A line on which to try a sentence, without adding it to the catalog.
import ./desk
import ./prose { Prose }
import ./rules/catalog { Product }
import ./rules/reviews { Review }
import ./rules/sheets { Listing }

pub view Trial() {
  var sentence = "A 6 ft ladder, model LD-6FT, rated for 225 lbs."
  live review = Review(Product { id: 0, listing: Listing { description: @sentence } }, desk.rules)

  <div class="trial">
    <label>
      "Try a sentence" <input maxlength="300" spellcheck="false" value={edit @sentence}/>
    </label>
    <Prose review={@review}/>
  </div>
}
