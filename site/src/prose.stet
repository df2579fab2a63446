// Draws a description as a proofreader would, with each original above the words that replace it.
import ./desk { Spot }
import ./rules/marks { Mark }
import ./rules/reviews { Excerpt, Review, tone_of }

pub view Prose(review: Review) {
  <p class="prose">
    for index, mark in review.marks key index {
      {review.words_before(index)}
      <span class="mark tone-{tone_of(mark).name}"><MarkWords mark={mark}/></span>
    }
    {review.words_before(review.marks.size)}
  </p>
}

// The same, but each mark is a button that selects it.
pub view PickableProse(review: Review) {
  <p class="prose">
    for index, mark in review.marks key index {
      spot = Spot { id: review.product.id, index }
      {review.words_before(index)}
      <button
        class="plain mark tone-{tone_of(mark).name}"
        aria-current={desk.inspected == spot}
        aria-controls="inspector"
        on.click={desk.pick(spot)}
      >
        <MarkWords mark={mark}/>
      </button>
    }
    {review.words_before(review.marks.size)}
  </p>
}

pub view InSentence(excerpt: Excerpt, mark: Mark) {
  <span class="excerpt">
    {excerpt.before}<span class="shown tone-{tone_of(mark).name}">{mark.shown}</span>{excerpt.after}
  </span>
}

view MarkWords(mark: Mark) {
  if mark.verdict is :convert(_) { <del>{mark.written}</del> }
  <span class="shown">{mark.shown}</span>
}
