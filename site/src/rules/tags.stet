// Sorts HTML tags by what they do to the words on either side of them.
import ./tokens { Token }

// - A tag that `is_inline` is passed over beside a sign, a dash or a point, and stays when the pair
//   that it's in is shortened.
// - One that `breaks_line` parts a size from its twin, and a dash from the colon before it. A kind
//   that does neither leaves a twin found, but keeps its pair whole.
// - The last two columns are only about a closing tag with no space in it, such as "</p>". One that
//   `continues_range` may lie between a number and the "up to" of its range.
table Kind  | is_inline: Bool | breaks_line: Bool | ends_sentence: Bool | continues_range: Bool {
  emphasis  | true            | false             | false               | true
  span      | true            | false             | false               | false
  paragraph | false           | true              | true                | false
  layout    | false           | true              | false               | false
  other     | false           | false             | false               | false
}

table kind_named(name: Str) -> Kind {
  "b" or "strong" or "i" or "em"               => :emphasis
  "span"                                       => :span
  "p" or "div" or "li" or "tr"                 => :paragraph
  "br" or "hr" or "ul" or "ol" or "dt" or "dd" or "table" => :layout
  "h1" or "h2" or "h3" or "h4" or "h5" or "h6" => :layout
  else                                         => :other
}

fn kind_of(token: Token) -> Kind {
  if token.shape != :markup { return :other }
  kind_named(token.text.trim_chars(ascii_set("</>")).cut(' ').0)
}

// The kind of a closing tag that has nothing but its name in it.
fn closed_kind(tag: Token) -> Kind {
  kind_named(tag.text.strip_prefix("</")?.strip_suffix(">") else "")
}

pub fn is_inline_tag(token: Token) -> Bool { kind_of(token).is_inline }

pub fn breaks_line(token: Token) -> Bool { kind_of(token).breaks_line }

// A line break and the end of a heading end a sentence too. Unlike the kinds, those two are known
// by how they begin, so "</header>" and "</html>" count.
pub fn is_sentence_end(tag: Token) -> Bool {
  tag.text.starts_with("<br") or closes_heading(tag) or closed_kind(tag).ends_sentence
}

pub fn closes_heading(token: Token) -> Bool { token.text.starts_with("</h") }

pub fn closes_list_item(token: Token) -> Bool { token.text == "</li>" }

pub fn parts_range(token: Token) -> Bool {
  token.shape == :markup and not closed_kind(token).continues_range
}
