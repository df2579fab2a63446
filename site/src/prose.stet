// Draws a description as a proofreader would, with each original above the words that replace it.
import ./rules/marks { Mark }
import ./rules/reviews { Review, tone_of }

pub view Prose(review: Review) {
  <p class="prose">
    for index, mark in review.marks key index {
      {review.words_before(index)}
      <span class="mark tone-{tone_of(mark).name}"><MarkWords mark={mark}/></span>
    }
    {review.words_before(review.marks.size)}
  </p>
}

view MarkWords(mark: Mark) {
  if mark.verdict is :convert(_) { <del>{mark.written}</del> }
  <span class="shown">{mark.shown}</span>
}
