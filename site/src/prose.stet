// Draws a description as a proofreader would, with each original above the words that replace it.
import ./desk { Spot }
import ./rules/marks { Mark }
import ./rules/reviews { Excerpt, Review, tone_of }

pub view Prose(review: Review) {
  <p class="prose">
    for index, mark in review.marks key index {
      {gap_before(review, index)}
      <span class="mark tone-{tone_of(mark).name}"><MarkWords mark={mark}/></span>
    }
    {gap_before(review, review.marks.size)}
  </p>
}

// The same, but each mark is a button that selects it.
pub view PickableProse(review: Review) {
  <p class="prose">
    for index, mark in review.marks key index {
      spot = Spot { id: review.product.id, index }
      {gap_before(review, index)}
      <button
        id="mark-{spot.id}-{spot.index}"
        class="plain mark tone-{tone_of(mark).name}"
        aria-current={desk.inspected == spot}
        aria-controls="inspector"
        on.click={
          desk.pick(spot)

          // A press from the keyboard has no clicks, and the panel is a long way off by Tab.
          if event.click_count == 0 { Window.focus("inspector") }
        }
      >
        <MarkWords mark={mark}/>
      </button>
    }
    {gap_before(review, review.marks.size)}
  </p>
}

pub view InSentence(excerpt: Excerpt, mark: Mark) {
  <span class="excerpt">
    {excerpt.before}<span class="shown tone-{tone_of(mark).name}">{mark.shown}</span>{excerpt.after}
  </span>
}

view MarkWords(mark: Mark) {
  if mark.verdict is :convert(_) { <del>{mark.written}</del> }
  <span class="shown">{mark.shown.trim()}</span>
}

// A space that a mark has gained is drawn outside its highlight.
fn gap_before(review: Review, index: Int) -> Text {
  opening = if index > 0 and review.marks[index - 1].shown.ends_with(" ") { " " } else { "" }
  closing = if review.marks.get(index)?.shown.starts_with(" ") == true { " " } else { "" }
  "{opening}{review.words_before(index)}{closing}"
}
