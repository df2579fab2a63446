// Keeps track of the lines above a sentence that may introduce it, such as "Maximum load:".
import ./sentences { Item, Sentence }
import ./tags { closes_heading, closes_list_item }
import ./tokens { Token, is_shape_at, text_at }

// Plain text doesn't show where a heading ends, so there are three guesses. The two that reach
// further only serve rules that round to the safe side or ask a question.
pub data Headings {
  // The last line that may be a heading. It gives its cues to an amount that has none, and may be a
  // weight's caption, its "weighs" or a list's trade. It's the only one that's part of a key.
  nearest: List<Item> = [],
  // The headings over that one, as "Minimum clearances:" is over "Gas cooktop". Their cues only
  // mark loads and clearances.
  outer: List<Item> = [],
  // The last that's no mere entry under another, as "Age: 8+" may be. Only `any_over_list` reads
  // it.
  section: List<Item> = [],
}

// Two rules go by a heading that lasts past the entries of its list: that a plain "weight" follows
// a limit, and that a count is of a box's contents.
pub fn Headings.any_over_list(self, is_wanted: fn([Item]) -> Bool) -> Bool {
  is_wanted(@section) or is_wanted(@nearest)
}

// The headings for what follows a sentence that has `ended`, whose tokens are from `start` to `at`.
pub fn headings_after(
  ended: Sentence,
  tokens: [Token],
  start: Int,
  at: Int,
  earlier: [Sentence],
) -> Headings {
  nearest = nearest_after(ended, tokens, at, earlier)
  Headings {
    outer: outer_after(ended, nearest, earlier),
    section: section_after(ended, nearest, tokens, start, at, earlier),
    nearest,
  }
}

// A heading lasts until the next, or a blank line.
fn nearest_after(ended: Sentence, tokens: [Token], at: Int, earlier: [Sentence]) -> List<Item> {
  last = ended.items.last() else {
    is_unused = earlier.last()?.items == ended.headings.nearest
    return if is_blank_line(tokens, at) and not is_unused { [] } else { ended.headings.nearest }
  }

  has_amount = ended.items.any(item => item.part is :amount(_))
  is_bullet = text_at(tokens, ended.items[0].token - 1) is "-" or ended.items[0].part == :pause
  has_address = ended.items.any(item => tokens[item.token].shape == :address)
  is_short = ended.items.size <= 4 and not has_address
  is_title = tokens[at].shape != :mark and is_short and not is_bullet and not has_amount
  if last.part == :colon or is_title { ended.items } else { ended.headings.nearest }
}

fn is_blank_line(tokens: [Token], at: Int) -> Bool {
  tokens[at].shape == :line_break and is_shape_at(tokens, at - 1, :line_break)
}

// A heading that has another straight after it stays in force until a blank line.
fn outer_after(ended: Sentence, nearest: [Item], earlier: [Sentence]) -> List<Item> {
  if nearest.is_empty() { return [] }
  if nearest != ended.items { return ended.headings.outer }
  is_nested = earlier.last()?.items == ended.headings.nearest
  parent = if is_nested { ended.headings.nearest[..] } else { [] }
  last_words(ended.headings.outer + parent + ended.lead)
}

// A subheading ends no section.
fn section_after(
  ended: Sentence,
  nearest: [Item],
  tokens: [Token],
  start: Int,
  at: Int,
  earlier: [Sentence],
) -> List<Item> {
  section = ended.headings.section[..]

  // Only a heading that has nothing under it yet outlasts a blank line.
  if nearest.is_empty() or is_blank_line(tokens, at) {
    return if nearest.last() == section.last() { nearest } else { [] }
  }

  line = tokens[start..=at]
  if nearest != ended.items or is_entry(line) { return section }
  is_nested = earlier.last()?.items.last() == section.last()
    or section.any(item => item.part == :colon) and may_be_entry(nearest, line)
  kept = if is_nested { min(section.size, most_carried) } else { 0 }
  section[..kept] + ended.lead + nearest
}

// Under a heading that has a colon, a title such as "User manual" may just be one of its lines.
fn may_be_entry(title: [Item], line: [Token]) -> Bool {
  not closes_heading(line[line.size - 1]) and not title.any(item => {
    word = item.word().trim_suffix("s")
    item.part == :colon
      or word is "dimension" | "size" | "spec" | "specification" | "feature" | "detail"
  })
}

// Whether a line is like "Age: 8+" or "1 x Manual", or is an item of an HTML list.
fn is_entry(line: [Token]) -> Bool {
  words = line.filter(token => token.shape is not :markup | :line_break)
  words.last()?.text != ":"
    and (closes_list_item(line[line.size - 1])
      or words.any(it => it.shape == :number or it.text == ":"))
}

// A lead and the outer headings keep only their last words, so that neither grows with the text.
const most_carried = 12

pub fn last_words(items: [Item]) -> List<Item> { items[max(items.size - most_carried, 0)..] }
