// The list of everything that's held for the editor.
import icons { Icon }
import ./answers { Choices }
import ./desk
import ./prose { InSentence, Whereabouts }
import ./rules/queue { Batch, Case, list_batches, list_cases }
import ./rules/reviews { excerpt_of, tone_of }
import ./wording { reason_for, title_of }

const cases_at_a_time = 20

pub view Questions() {
  // An answered question stays where it is, so that the list doesn't jump under the pointer.
  var answered = Set<Text>()
  var limit = cases_at_a_time
  live cases = list_cases(desk.reviews, @answered)

  if @cases.is_empty() {
    <div class="empty">
      <Icon name={icons.circle_check}/>
      <h2>"Nothing is waiting"</h2>
      <p>"An amount that could be read in two ways is held here, and left as it was written."</p>
    </div>
  }
  for batch in list_batches(desk.reviews) { <BatchRow batch={batch}/> }
  for case in @cases[..min(@limit, @cases.size)] {
    <Card case={case} on.answer={_ = @answered.add(case.key)}/>
  }
  if @cases.size > @limit {
    <button on.click={@limit += cases_at_a_time}>
      "Show more of the other {(@cases.size - @limit).with_commas()}"
    </button>
  }
}

view BatchRow(batch: Batch) {
  place = if batch.category.is_empty() { "with no category" } else { "in {batch.category}" }

  <div class="row batch">
    <span>
      "All " <strong>"{batch.keys.size.with_commas()} unclear ounces"</strong> " {place} are"
    </span>
    <button
      class="small"
      aria-label="All {place} are weights"
      on.click={desk.choose_all(batch.keys, :weight)}
    >
      "Weights"
    </button>
    <button
      class="small"
      aria-label="All {place} are volumes"
      on.click={desk.choose_all(batch.keys, :fluid)}
    >
      "Volumes"
    </button>
  </div>
}

view Card(case: Case, on.answer) {
  review = desk.review_of(case.id) else return
  mark = review.mark(case.column, case.index) else return
  answer = desk.rules.answer_to(mark.finding)
  reference = review.product.reference(review.columns)
  details = [
    if reference == review.product.name(review.columns) { "" } else { reference },
    review.category(),
    if case.copies > 1 { "asked {case.copies} times" } else { "" },
  ]

  <article class="case tone-{tone_of(mark).name}" tabindex="-1">
    <div>
      <h2>{title_of(mark, answer)}</h2>
      <Whereabouts review={review} column={case.column}/>
      <p class="sentence">
        <InSentence excerpt={excerpt_of(review.cells[case.column], case.index, 70)} mark={mark}/>
      </p>
      <p class="muted">{reason_for(mark, answer)}</p>
      <small class="muted">{details.filter(detail => not detail.is_empty()).join(" · ")}</small>
      <button class="small link reword" on.click={desk.open_editor(review.product)}>
        "Edit the description"
      </button>
    </div>
    if mark.verdict is :held(question) {
      <Choices
        review={review}
        column={case.column}
        index={case.index}
        question={question}
        reach={32}
        on.answer={on.answer()}
      />
    } else {
      <p class="row settled">
        <Icon name={icons.check}/>"Answered"
        <button class="small link" on.click={desk.forget(mark.finding.keys())}>"Ask again"</button>
      </p>
    }
  </article>
}
