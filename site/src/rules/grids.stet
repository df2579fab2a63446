// Cuts pasted text into cells, where a CSV reader is too strict.
import csv

// The cells of the first row, each with any quotes that it has.
pub fn first_cells(text: Str, separator: u8) -> List<Str> {
  var cells = List<Str>(), start = 0, at = 0
  while at < text.size and text[at] is not '\r' | '\n' {
    if text[at] == separator {
      cells.push(text[start..at])
      start = at + 1
    }

    // Whichever separator the row turns out to have, what's in quotes is one cell's.
    may_open = at == 0 or text[at - 1] is ',' | ';' | '\t'
    at = (if may_open { quoted_end(text, at) } else { none }) else (at + 1)
  }

  cells.push(text[start..at])
  cells
}

// Where a cell in quotes ends, if one begins here.
fn quoted_end(text: Str, start: Int) -> Int? {
  if text.get(start) != '"' { return none }
  var at = start + 1
  loop {
    at += 1 + try text.bytes[at..].find('"')
    match text.get(at) {
      some('"') => at += 1
      none | some(',' | ';' | '\t' | '\r' | '\n') => return at
      else => return none
    }
  }
}

pub fn is_quoted(cell: Str) -> Bool { quoted_end(cell, 0) == cell.size }

pub fn quote(cell: Str) -> Text { "\"{cell.replace("\"", "\"\"")}\"" }

// Cells as a spreadsheet has them on the clipboard. Unlike clipboard_text, this takes off no
// apostrophe, and an inch mark in one cell doesn't cut the lines of another into rows.
pub fn read_tabbed(text: Str) -> List<List<Text>> {
  csv.rows(csv.repair(text, '\t'), '\t') catch _ { read_loosely(text) }
}

// A spreadsheet that leaves an inch mark bare only puts quotes round a cell of several lines.
fn read_loosely(text: Str) -> List<List<Text>> {
  var rows = List<List<Text>>(), row = List<Text>(), start = 0
  while start <= text.size {
    quoted = text[start..quoted_end(text, start) else start]
    is_wrapped = quoted.has('\n')
      and not quoted.has('\t')
      and text.get(start + quoted.size) is not some(',' | ';')
    from = start + if is_wrapped { quoted.size } else { 0 }
    end = from + (text.bytes[from..].find_in(ascii_set("\t\n")) else (text.size - from))
    row.push(
      if is_wrapped {
        quoted[1..quoted.size - 1].replace("\"\"", "\"")
      } else {
        text[start..end].trim_suffix("\r")
      }
    )

    if text.get(end) != '\t' { rows.push(replace(edit row, [])) }
    start = end + 1
  }

  rows
}
