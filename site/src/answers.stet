// The buttons with which the editor answers a question, or corrects a reading.
import ./desk
import ./prose { InSentence }
import ./rules/figures { Role }
import ./rules/marks { Mark }
import ./rules/reviews { Review, excerpt_of }
import ./rules/verdicts { Answer, Choice, Question, choices_for, stated_role }
import ./wording { choice_label, role_label }

// Each choice shows the sentence that it would give. `reach` is how much of that sentence fits.
pub view Choices(
  review: Review,
  column: Int,
  index: Int,
  question: Question,
  reach: Int,
  on.answer,
) {
  mark = review.mark(column, index) else return
  answer = desk.rules.answer_to(mark.finding)

  <div class="options answers">
    for choice in choices_for(question, mark.finding.facts) + [Choice.keep]
        key choice_label(choice) {
      outcome =
        Mark(review.product.cells[column], mark.finding, answer.after(choice), desk.rules.format)
      key = mark.finding.key_for(choice)
      <button
        class="plain option"
        on.click={
          desk.choose([key], choice)
          on.answer()
        }
      >
        <span class="label">{choice_label(choice)}</span>
        if outcome.verdict is :held(_) {
          <span class="muted">"Then there's one more thing to ask"</span>
        } else if key == mark.finding.list_key or outcome.span != mark.span {
          // The rest of the list or the pair changes too.
          whole = review.preview(column, desk.rules.after(key, choice))
          <InSentence excerpt={excerpt_of(whole, index, reach)} mark={outcome}/>
        } else {
          <InSentence excerpt={excerpt_of(review.cells[column], index, reach)} mark={outcome}/>
        }
      </button>
    }
  </div>
}

// Lets the editor read a converted amount in another way, or take back what they've said.
pub view Corrections(mark: Mark) {
  facts = mark.finding.facts

  <div class="row corrections">
    if mark.verdict is :convert(plan) {
      if stated_role(facts.limit_for(plan.sizes)) is none {
        <Roles mark={mark} current={plan.role}/>
      }
      if facts.ounces is not none {
        other = if plan.is_fluid { Choice.weight } else { Choice.fluid }
        <button class="small link" on.click={desk.choose([mark.finding.key_for(other)], other)}>
          if plan.is_fluid { "It's a weight" } else { "It's a volume" }
        </button>
      }
    }
    if mark.is_changed() {
      <button class="small link" on.click={desk.choose([mark.finding.key_for(:keep)], :keep)}>
        "Keep as written"
      </button>
    }
    if desk.rules.answer_to(mark.finding) != Answer {} and facts.lock is none {
      <button class="small link" on.click={desk.forget(mark.finding.keys())}>
        "Forget my answer"
      </button>
    }
  </div>
}

view Roles(mark: Mark, current: Role) {
  <div class="segmented" role="group" aria-label="Read it as">
    for role in Role.all {
      if role == :window and mark.finding.form != :range { continue }
      <button
        class="small"
        aria-pressed={role == current}
        on.click={if role != current { desk.choose([mark.finding.key], :role(role)) }}
      >
        {role_label(role)}
      </button>
    }
  </div>
}
