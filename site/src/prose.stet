// Draws a cell as a proofreader would, with each original above the words that replace it.
import ./desk { Spot }
import ./rules/marks { Mark }
import ./rules/reviews { Excerpt, Review, tone_of }

// A product's ticked cells under their headings, apart from those that are blank.
pub view Cells(review: Review, is_pickable: Bool = false) {
  for column in review.columns.ticked() {
    if review.product.cells[column].is_blank() { continue }
    <div class="cell">
      if not review.columns.is_plain() {
        <small class="heading">{review.columns.heading(column)}</small>
      }
      if is_pickable {
        <PickableProse review={review} column={column}/>
      } else {
        <Prose review={review} column={column}/>
      }
    </div>
  }
}

// Which cell an amount is in, and whose.
pub view Whereabouts(review: Review, column: Int) {
  name = review.product.name(review.columns)

  <p class="heading">
    {review.columns.heading(column)} if not name.is_empty() { " · {name}" }
  </p>
}

pub view Prose(review: Review, column: Int) {
  <p class="prose">
    for index, mark in review.cells[column].marks key index {
      {gap_before(review, column, index)}
      <span class="mark tone-{tone_of(mark).name}"><MarkWords mark={mark}/></span>
    }
    {gap_before(review, column, review.cells[column].marks.size)}
  </p>
}

// The same, but each mark is a button that selects it.
view PickableProse(review: Review, column: Int) {
  <p class="prose">
    for index, mark in review.cells[column].marks key index {
      spot = Spot { id: review.product.id, column, index }
      {gap_before(review, column, index)}
      <button
        id="mark-{spot.id}-{review.position_of(column, index)}"
        class="plain mark tone-{tone_of(mark).name}"
        aria-current={desk.inspected == spot}
        aria-controls="inspector"
        on.click={
          desk.pick(spot)

          // A press from the keyboard has no clicks, and the panel is a long way off by Tab.
          if event.click_count == 0 { Window.focus("inspector") }
        }
      >
        <MarkWords mark={mark}/>
      </button>
    }
    {gap_before(review, column, review.cells[column].marks.size)}
  </p>
}

pub view InSentence(excerpt: Excerpt, mark: Mark) {
  <span class="excerpt">
    {excerpt.before}<span class="shown tone-{tone_of(mark).name}">{mark.shown}</span>{excerpt.after}
  </span>
}

view MarkWords(mark: Mark) {
  if mark.is_changed() { <del>{mark.written}</del> }
  <span class="shown">{mark.shown.trim()}</span>
}

// A space that a mark has gained is drawn outside its highlight.
fn gap_before(review: Review, column: Int, index: Int) -> Text {
  marks = review.cells[column].marks[..]
  opening = if index > 0 and marks[index - 1].shown.ends_with(" ") { " " } else { "" }
  closing = if marks.get(index)?.shown.starts_with(" ") == true { " " } else { "" }
  "{opening}{review.words_before(column, index)}{closing}"
}
