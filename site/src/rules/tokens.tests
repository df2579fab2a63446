fn cut(text: Str) -> Text { tokenize(text).map(token => token.text).join("|") }

expect cut("") == ""
expect cut("Max. 1,250.5 LB") == "max|.|1,250.5|lb"
expect cut("5’3” – 6\u{2032}") == "5|'|3|\"|-|6|'"
expect cut("1’234.5 1.234,5 1\u{202f}234,5") == "1’234.5|1.234,5|1\u{202f}234,5"
expect cut("(.5 oz), approx.5 oz") == "(|.5|oz|)|,|approx|.|5|oz"
expect cut("2ftx4ft, 1½×3, 450ºF") == "2|ft|x|4|ft|,|1|½|x|3|,|450|°|f"
expect cut("Café <td width=\"12\">a < b") == "café|<td width=\"12\">|a|<|b"

test "tokens are in order, and only spaces lie between them" (text: Text) {
  var at = 0
  for token in tokenize(text) {
    expect at <= token.span.start < token.span.end
    expect Source { text }.chars_in(at, token.span.start).char_list().all(is_blank)
    at = token.span.end
  }

  expect Source { text }.chars_in(at, text.size).char_list().all(is_blank)
}
