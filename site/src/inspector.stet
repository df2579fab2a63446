// The panel that explains the selected mark, and previews it in each format.
import icons { Icon }
import ./answers { Choices, Corrections }
import ./desk
import ./prose { InSentence, Whereabouts }
import ./ruler { Ruler }
import ./rules/figures { Precision }
import ./rules/marks { Format }
import ./rules/reviews { Review, excerpt_of, tone_of }
import ./rules/rewriting { Rules }
import ./rules/styles { Style }
import ./wording { reason_for, title_of }

// A long list of sizes would push everything else out of the panel.
const most_rulers = 3

pub view Inspector() {
  spot = desk.inspected else return
  review = desk.review_of(spot.id) else return
  mark = review.mark(spot.column, spot.index) else return
  answer = desk.rules.answer_to(mark.finding)

  // Until something is picked, a narrow screen has no room for the panel.
  <aside
    id="inspector"
    class="inspector tone-{tone_of(mark).name}"
    class.is-picked={desk.picked is not none}
    aria-label="Selected amount"
    tabindex="-1"
    // The panel mustn't move on to another limit while this one is being corrected.
    on.pointerdown={desk.pick(spot)}
    on.keydown={if event.key == "Escape" { close(review, spot) } else { desk.pick(spot) }}
  >
    <header>
      <div>
        <p class="verdict">{title_of(mark, answer)}</p>
        <h2>
          {mark.written}
          if mark.is_changed() { " → " <span class="result">{mark.shown.trim()}</span> }
        </h2>
      </div>
      <button class="ghost icon close" aria-label="Close" on.click={close(review, spot)}>
        <Icon name={icons.x}/>
      </button>
    </header>
    <Whereabouts review={review} column={spot.column}/>
    <p class="reason">{reason_for(mark, answer)}</p>
    for at, figure in mark.figures[..min(mark.figures.size, most_rulers)] key at {
      <Ruler figure={figure} style={desk.settings.style}/>
    }
    if mark.verdict is :held(question) {
      <Choices
        review={review}
        column={spot.column}
        index={spot.index}
        question={question}
        reach={14}
      />
    }
    <Corrections mark={mark}/>
    if mark.is_changed() {
      <Previews review={review} column={spot.column} index={spot.index}/>
    }
  </aside>
}

// The focus goes back to the mark, so that someone on the keyboard keeps their place.
fn close(review: Review, spot: desk.Spot) {
  Window.focus("mark-{spot.id}-{review.position_of(spot.column, spot.index)}")
  desk.pick(none)
}

view Previews(review: Review, column: Int, index: Int) {
  format = desk.rules.format

  <section class="options precisions">
    <h3>"Rounding, for every description"</h3>
    for precision in Precision.all {
      <button
        class="plain option"
        aria-pressed={precision == format.precision}
        on.click={desk.set_precision(precision)}
      >
        <span class="label">{precision.label}</span>
        <Preview
          review={review}
          column={column}
          index={index}
          format={Format { ..format, precision }}
        />
      </button>
    }
  </section>
  <section class="options styles">
    <h3>"Number style"</h3>
    for style in Style.all {
      <button
        class="plain option"
        aria-pressed={style == format.style}
        on.click={desk.set_style(style)}
      >
        <span class="label">{style.places.cut(',').0}</span>
        <Preview review={review} column={column} index={index} format={Format { ..format, style }}/>
      </button>
    }
  </section>
}

view Preview(review: Review, column: Int, index: Int, format: Format) {
  live preview = review.preview(column, Rules { ..desk.rules, format })

  if @preview.marks.get(index) is some(mark) {
    <InSentence excerpt={excerpt_of(@preview, index, 14)} mark={mark}/>
  }
}
