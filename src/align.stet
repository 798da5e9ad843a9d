// Aligns the producer's copy with the timed words, as the cheapest route through a grid that has a
// row for each timed word and a column for each written one.
import diff
import ./likeness { Span, Spellings }
import ./recording { TimedWord }
import ./transcript { Transcript, WrittenWord }

// Timed words and the written words that stand in their place. If they aren't alike, they're what's
// left between two matches that are, and either side may be empty.
pub data Match { timed: Span, written: Span, is_alike: Bool }

// The most words that may be one word on the other side.
const max_compound: u8 = 4

// A match costs its `likeness.Difference`, and the words that have none cost these. They're set so:
// - Kept words have the first claim on sound. A struck word is free to leave out, so the kept one
//   gets the match in "~~Helsinkissä~~ Helsingissä".
// - Replacing a word is cheaper than missing it, so a correction stays opposite what was said even
//   if it now looks like a struck neighbor.
// - Adding a word in a gap of its own is cheaper than replacing a struck neighbor with it.
const cost_of_gap = 2
const cost_of_added_word = 30
const cost_of_replaced_word = 33
const cost_of_missing_word = 40

// Returns matches that cover all the words of both sides, in order. The search strays at most
// `reach` words from a plain diff's route, so its work grows only in step with the interview.
pub fn align(timed: [TimedWord], marked: Transcript, reach: Size = 12) -> List<Match> {
  var search = Search(timed, marked, reach)
  for row in 0..=timed.size {
    first = search.rows[row].first_column
    for column in first..first + search.rows[row].cells.size { search.step_from(row, column) }
  }

  search.best_route()
}

type StepKind =
  | alike
  | unmatched
  | silent  // Passes a speaker, a note or punctuation, for free and without opening a gap.

// One step of a route, and how many words of each side it covers.
data Step { kind: StepKind, timed: u8, written: u8 }

data Route { cost: Int, last_step: Step, was_in_gap: Bool }

// A gap costs extra to open, so a cell keeps the best route that's in one and the best that isn't.
data Cell { in_gap: Route? = none, out_of_gap: Route? = none }

fn Cell.route(self, is_in_gap: Bool) -> Route? {
  if is_in_gap { @in_gap } else { @out_of_gap }
}

data Row { first_column: Size, cells: List<Cell> }

type Search { timed: Spellings, written: Spellings, marked: read Transcript, rows: List<Row> }

fn Search.new(timed_words: [TimedWord], marked: Transcript, reach: Size) -> Search {
  timed = Spellings(timed_words.map(word => word.text))
  written = Spellings(marked.words.map(word => word.text))
  guide = diff_route(timed.keys(), written.keys())
  var rows = List.filled_by(guide.size, row => {
    first_column = if row > reach { max(guide[row - reach - 1] - reach, 0) } else { 0 }
    last_column = min(guide[min(row + reach, guide.size - 1)] + reach, written.count())
    Row { first_column, cells: List.filled(last_column - first_column + 1, Cell {}) }
  })

  no_step = Step { kind: :silent, timed: 0, written: 0 }
  rows[0].cells[0].out_of_gap = Route { cost: 0, last_step: no_step, was_in_gap: false }
  Search { timed, written, marked, rows }
}

// Returns a column for each row, on straight lines between the words that a diff finds unchanged.
fn diff_route(timed: [Str], written: [Str]) -> List<Int> {
  var corners = diff.items(timed, written)
    .filter_map(change => if change is :same(row, column) { (row, column) } else { none })
  corners.push((timed.size, written.size))

  var route = List<Int>(), previous = 0
  for (row, column) in corners {
    count = row + 1 - route.size
    for done in 1..=count { route.push(previous + (column - previous) * done / count) }
    previous = column
  }

  route
}

fn Search.cell(self, row: Size, column: Size) -> edit Cell? {
  if row >= @rows.size { return none }
  @rows[row].cells.get(column - @rows[row].first_column)
}

fn Search.step_from(edit self, row: Size, column: Size) {
  @try_step(row, column, Step { kind: :alike, timed: 1, written: 1 })
  for count in 2..=max_compound {
    @try_step(row, column, Step { kind: :alike, timed: count, written: 1 })
    @try_step(row, column, Step { kind: :alike, timed: 1, written: count })
  }

  @try_step(row, column, Step { kind: :unmatched, timed: 1, written: 1 })
  @try_step(row, column, Step { kind: :unmatched, timed: 1, written: 0 })
  @try_step(row, column, Step { kind: :unmatched, timed: 0, written: 1 })
  @try_step(row, column, Step { kind: :silent, timed: 0, written: 1 })
}

// Extends a cell's routes by one step, wherever that beats the routes found so far.
fn Search.try_step(edit self, row: Size, column: Size, step: Step) {
  timed = Span { from: row, to: row + step.timed }
  written = Span { from: column, to: column + step.written }
  if @cell(timed.to, written.to) is none { return }
  step_cost = @cost(step.kind, timed, written) else return

  start = @cell(row, column) else panic("steps start inside the grid")
  edit end = @cell(timed.to, written.to) else panic("this cell was just found")
  for was_in_gap in [false, true] {
    route = start.route(was_in_gap) else continue
    is_in_gap = step.kind is :unmatched or (step.kind is :silent and was_in_gap)
    cost = route.cost + step_cost + if is_in_gap and not was_in_gap { cost_of_gap } else { 0 }
    edit best = if is_in_gap { end.in_gap } else { end.out_of_gap }
    if best is some(rival) and rival.cost <= cost { continue }
    best = Route { cost, last_step: step, was_in_gap }
  }
}

// Returns none if these words can't make this kind of step.
fn Search.cost(self, kind: StepKind, timed: Span, written: Span) -> Int? {
  words = @marked.words[written.from..written.to]
  is_speech = words.all(word => word.role is :speech)
  match kind {
    :alike => {
      difference = try likeness.difference(@timed, timed, @written, written)
      if is_speech or difference == 0 { difference } else { none }
    }
    :unmatched => {
      [word] = words else return cost_of_missing_word
      if not is_speech { return none }
      if timed.count() == 1 { return cost_of_replaced_word }
      if @marked.stretches[word.stretch].plays() { cost_of_added_word } else { 0 }
    }
    :silent => if is_speech { none } else { 0 }
  }
}

// Walks back from the last cell, and joins the steps between two alike matches into one match.
fn Search.best_route(self) -> List<Match> {
  var row = @timed.count(), column = @written.count(), matches = List<Match>()
  last = @cell(row, column) else panic("the last row reaches the last column")
  var is_in_gap = match (last.in_gap, last.out_of_gap) {
    (some(inside), some(outside)) => inside.cost < outside.cost
    (_, outside) => outside is none
  }

  while row > 0 or column > 0 {
    cell = @cell(row, column) else panic("a route stays inside the grid")
    route = cell.route(is_in_gap) else panic("the rows overlap, so a route leads back to the start")
    timed = Span { from: row - route.last_step.timed, to: row }
    written = Span { from: column - route.last_step.written, to: column }
    is_alike = route.last_step.kind is :alike
    if not is_alike and edit matches.last() is some(later) and not later.is_alike {
      later.timed.from = timed.from
      later.written.from = written.from
    } else {
      matches.push(Match { timed, written, is_alike })
    }

    row = timed.from
    column = written.from
    is_in_gap = route.was_in_gap
  }

  matches.reversed()
}
