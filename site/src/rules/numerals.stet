// Puts the digits of the seller's own metric in a number style.
import ./spans { Span }
import ./splicing { Edit, splice }
import ./styles { Style }
import ./twins { Reader, Run }
import ./units { ticks_per_unit }

// A number as the seller wrote it. The 1.50 of a box keeps its zero.
pub data Numeral { span: Span, whole: Int, decimals: Text }

// The numbers of a run that look different in some style. A fraction doesn't.
pub fn numerals_in(reader: Reader, run: Run) -> List<Numeral> {
  reader.terms[run.first..run.next].filter_map(term => {
    (number, token) = (try term.amount.number, reader.tokens[term.amount.first])
    numeral = Numeral {
      span: token.span,
      whole: number.ticks / ticks_per_unit,
      decimals: token.text.cut('.').1 else "",
    }

    if numeral.whole < 1000 and numeral.decimals.is_empty() { none } else { numeral }
  })
}

// The words in `span`, with each of their numerals in this style.
pub fn restyle(text: Str, span: Span, numerals: [Numeral], style: Style) -> Text {
  splice(text[span.start..span.end], numerals.map(it => Edit {
    span: Span { start: it.span.start - span.start, end: it.span.end - span.start },
    text: style.write_digits(it.whole, it.decimals),
  }))
}
