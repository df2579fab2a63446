// Matches each imperial amount that has a twin with the one metric amount that it's a half of.
import ./spans { Span }
import ./tokens { text_at }
import ./twins { Reader, Run, Way, is_aside }

// The runs of one size, in the text's order. One of them is `metric`. Only a half in brackets or
// after a slash needn't be equal.
pub data Halves { runs: List<Run>, metric: Run, is_equal: Bool }

pub fn Halves.imperial(self) -> List<Run> { @runs.filter(run => run != @metric) }

// The reader has members only for the numbers that may have a twin, and `sizes` are their groups.
// No term is in two pairs, so `10" (25 cm) or 10.2" (26 cm)` is still two sizes.
pub fn find_halves(reader: Reader, sizes: [Span]) -> List<Halves> {
  var candidates = List<Halves>()
  for run in reader.tied_runs() + sizes.map(span => reader.run_in(span)) + reader.lone_runs() {
    candidates += Way.all.filter_map(way => halves_of(reader, run, way))
  }

  candidates.sort_by(
    it => (-it.metric.size(), not it.is_equal, looseness(reader, it), it.runs[0].first)
  )
  var taken = Set<Int>(), pairs = List<Halves>()
  for candidate in candidates {
    both = Run { first: candidate.runs[0].first, next: candidate.runs[1].next }
    if take_terms(edit taken, both) { pairs.push(candidate) }
  }

  pairs.sort_by(it => it.metric.first)
  for edit pair in pairs {
    if not pair.is_equal { continue }
    for way in Way.all { add_equals(reader, edit pair, way, edit taken) }
  }

  pairs
}

fn halves_of(reader: Reader, run: Run, way: Way) -> Halves? {
  metric = try reader.beside(run, way)
  if run.size().any_below(at => reader.equation(run, metric, at) is none) { return none }
  halves = Halves {
    runs: if way == :before { [metric, run] } else { [run, metric] },
    metric,
    is_equal: reader.has_equal_figures(run, metric),
  }

  is_close = halves.is_aside(reader) or halves.is_equal and reader.close_to(run, way) is not none
  if is_close { halves } else { none }
}

pub fn Halves.is_aside(self, reader: Reader) -> Bool { looseness(reader, self) < 2 }

// Brackets bind tighter than a slash, and a slash than anything else.
fn looseness(reader: Reader, halves: Halves) -> Int {
  opening = reader.end_of(halves.runs[0])
  if not is_aside(reader.tokens, opening, reader.end_of(halves.runs[1])) { return 2 }
  if text_at(reader.tokens, opening) == "/" { 1 } else { 0 }
}

// Returns false if any of them was already taken.
fn take_terms(edit taken: Set<Int>, run: Run) -> Bool {
  if run.size().any_below(at => taken.has(run.first + at)) { return false }
  for at in run.first..run.next { _ = taken.add(at) }
  true
}

// Adds the 16 oz of "16 oz (1 lb) 454 g".
fn add_equals(reader: Reader, edit pair: Halves, way: Way, edit taken: Set<Int>) {
  loop {
    edge = pair.runs[if way == :before { 0 } else { pair.runs.size - 1 }]
    near = reader.close_to(edge, way) else return
    if not reader.has_equal_figures(near, pair.metric) or not take_terms(edit taken, near) {
      return
    }

    pair.runs.insert(if way == :before { 0 } else { pair.runs.size }, near)
  }
}
