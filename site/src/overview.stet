// The totals, which are also the key to the colors, and the choices that apply to every
// description.
import ./desk
import ./rules/figures { Precision }
import ./rules/reviews { Tone, total }
import ./rules/styles { Style }

table caption(tone: Tone, count: Int) -> Str {
  :converted | 1 => "measurement converted"
  :converted | _ => "measurements converted"
  :limit     | 1 => "limit rounded safely"
  :limit     | _ => "limits rounded safely"
  :kept      | _ => "kept as written"
  :held      | _ => "held for you"
}

pub view Totals() {
  <ul class="totals" aria-label="Totals">
    for tone in Tone.all {
      count = total(desk.reviews, tone)
      <li>
        <strong class="mark tone-{tone.name}">
          <span class="shown">{count.with_commas()}</span>
        </strong>
        " {caption(tone, count)}"
      </li>
    }
  </ul>
}

pub view FormatChoices() {
  <div class="row choices">
    <div class="segmented" role="group" aria-label="Precision">
      for precision in Precision.all {
        <button
          aria-pressed={desk.settings.precision == precision}
          data-tip={precision.hint}
          on.click={desk.set_precision(precision)}
        >
          {precision.label}
        </button>
      }
    </div>
    <select aria-label="Number style" value={desk.settings.style} on.change={desk.set_style(value)}>
      for style in Style.all {
        <option value={style.name}>"{style.example()} · {style.places}"</option>
      }
    </select>
    <label>
      <input
        type="checkbox"
        checked={desk.settings.is_metric_only}
        on.change={desk.set_metric_only(checked)}
      />
      "Metric only"
    </label>
  </div>
}

pub view Progress() {
  if desk.progress is some(done) and done > 0 {
    <p class="row progress" role="status">
      <progress value={done} max={desk.products.size}></progress>
      "Rewriting {done.with_commas()} of {desk.products.size.with_commas()}…"
    </p>
  }
}
