// Aligns the producer's copy with the timed words, as the cheapest route through a grid that has a
// row for each timed word and a column for each written one.
import ./corridor
import ./likeness { Spellings, max_compound }
import ./pins { Pin }
import ./recording { TimedWord }
import ./resemblance { Resemblance }
import ./span { Span }
import ./transcript { Transcript }

// Unmatched words are all that's left between two other matches, and either side may be empty.
pub type Fit = same | respelled | unmatched

// Timed words, and the written words that stand in their place.
pub data Match { timed: Span, written: Span, fit: Fit }

// Each word of either side is in exactly one match, and the matches are in order. Unmatched words
// in a row are all in the same one.
pub spec fn cover(matches: [Match], timed_count: Int, written_count: Int) -> Bool {
  first = matches.first() else return timed_count == 0 and written_count == 0
  last = matches[matches.size - 1]
  first.timed.from == 0
    and first.written.from == 0
    and last.timed.to == timed_count
    and last.written.to == written_count
    and every k in 1..matches.size { follows(matches[k], matches[k - 1]) }
}

pub spec fn follows(later: Match, earlier: Match) -> Bool {
  later.timed.from == earlier.timed.to
    and later.written.from == earlier.written.to
    and not (later.fit is :unmatched and earlier.fit is :unmatched)
}

// The match that has this written word.
pub fn match_of(matches: [Match], written: Size) -> Match {
  matches[matches.partition_point(earlier => earlier.written.to <= written)]
}

// A match costs its `likeness.Difference`, and a word that has none costs one of these:
// - A removed word, which is struck or outside the kept passages, is free to add. A kept one costs
//   more than any match, so it gets the sound in "~~Helsinkissä~~ Helsingissä".
// - Replacing costs more than adding, so a new word doesn't take an unlike struck word's sound.
// - Missing a timed word costs far less than replacing it, so that 25 can stand for several words
//   without pulling its neighbors out of line.
// - Replacing costs as much as adding and missing, so a rewording's cost depends only on its size.
//   Two rewordings then gain nothing by swallowing the word between them, however uneven they are.
const cost_of_added_word = 12
const cost_of_missing_word = 4
const cost_of_replaced_word = cost_of_added_word + cost_of_missing_word

// More than any match, and less than replacing, so "tuo" goes with "toi" and not with "kakskyt".
const cost_of_faint_likeness = 12

// A word that may retype removed text costs this much more to leave unmatched. Otherwise it
// could join a rewording beside it, as in "~~tota~~ tuota 25", and its sound would be cut. A faint
// match costs more than others, so it takes more to outweigh one.
table cost_of_ignoring(resemblance: Resemblance) -> Int {
  :unlike => 0
  :alike  => 10
  :faint  => 15
}

// A run of such words also costs something to begin. Written words with no sound cost the most, so
// a correction stays opposite what was said, even if it now looks more like a struck neighbor. But
// adding has to cost less than rewording a neighbor that's alike, or it would swallow that word.
table Run   | opening_cost: Int {
  matching  | 0
  replacing | 4
  adding    | 14
  removing  | 14
  missing   | 6
}

// Returns matches that cover all the words of both sides, in order. `reach` widens the corridor.
pub fn align(timed: [TimedWord], marked: Transcript, reach: Size = 6) -> List<Match> {
  claim cover(result, timed.size, marked.words.size)

  var search = Search(timed, marked), pinned = List<Pin>()
  columns = corridor.columns(search.timed.keys(), search.written.keys(), marked, reach)
  loop {
    search.fill(corridor.through(columns, pinned))
    matches = search.best_route(timed.size, marked.words.size)
    if not pins.add_missing(edit pinned, search, matches) { return matches }
  }
}

type StepKind =
  | alike
  | faint  // Pairs two words that aren't alike, but look related, such as toi and tuo.
  | unmatched
  | removed  // Passes a word that doesn't play, and gives it no sound.
  | silent   // Passes a speaker, a note or punctuation, for free and without ending the run.

// One step of a route, and how many words of each side it covers.
data Step { kind: StepKind, timed: u8, written: u8 }

fn Step.run_after(self, before: Run) -> Run {
  match @kind {
    :alike | :faint => :matching
    :unmatched => {
      if before is :replacing or @timed == @written { return :replacing }
      if @timed == 0 { :adding } else { :missing }
    }
    :removed => :removing
    :silent => before
  }
}

data Route { cost: i32, last_step: Step, run_before: Run }

// The cheapest route that arrives in each kind of run.
data Cell { routes: [Route?; 5] = [none; 5] }

data Row { first_column: Size, cells: List<Cell> }

pub type Search {
  timed: Spellings,
  written: Spellings,
  pub readonly marked: read Transcript,
  pub readonly resemblances: List<Resemblance>,
  rows: List<Row>,
}

fn Search.new(timed_words: [TimedWord], marked: Transcript) -> Search {
  timed = Spellings(timed_words.map(word => word.text))
  written = Spellings(marked.words.map(word => word.text))
  resemblances = resemblance.to_removed_text(written, marked)
  Search { timed, written, marked, resemblances, rows: [] }
}

// Finds the cheapest routes to the cells in these columns of each row.
fn Search.fill(edit self, columns_by_row: [Span]) {
  @rows.clear()
  @rows = columns_by_row.map(columns => Row {
    first_column: columns.from,
    cells: List.filled(columns.count(), Cell {}),
  })

  no_step = Step { kind: :silent, timed: 0, written: 0 }
  @rows[0].cells[0].routes[Int(Run.matching)] = Route {
    cost: 0,
    last_step: no_step,
    run_before: :matching,
  }

  for row, columns in columns_by_row {
    for column in columns.from..columns.to { @step_from(row, column) }
  }
}

fn Search.cell(self, row: Size, column: Size) -> edit Cell? {
  if row >= @rows.size { return none }
  @rows[row].cells.get(column - @rows[row].first_column)
}

fn Search.step_from(edit self, row: Size, column: Size) {
  @try_step(row, column, Step { kind: :alike, timed: 1, written: 1 })
  for count in 2..=max_compound {
    @try_step(row, column, Step { kind: :alike, timed: count, written: 1 })
    @try_step(row, column, Step { kind: :alike, timed: 1, written: count })
  }

  @try_step(row, column, Step { kind: :faint, timed: 1, written: 1 })
  @try_step(row, column, Step { kind: :unmatched, timed: 1, written: 1 })
  @try_step(row, column, Step { kind: :unmatched, timed: 1, written: 0 })
  @try_step(row, column, Step { kind: :unmatched, timed: 0, written: 1 })
  @try_step(row, column, Step { kind: :removed, timed: 0, written: 1 })
  @try_step(row, column, Step { kind: :silent, timed: 0, written: 1 })
}

// Extends a cell's routes by one step, wherever that beats the routes found so far.
fn Search.try_step(edit self, row: Size, column: Size, step: Step) {
  timed = Span { from: row, to: row + step.timed }
  written = Span { from: column, to: column + step.written }
  if @cell(timed.to, written.to) is none { return }
  step_cost = @cost(step.kind, timed, written) else return

  start = @cell(row, column) else panic("steps start inside the grid")
  edit end = @cell(timed.to, written.to) else panic("this cell was just found")
  for run_before in Run.all {
    route = start.routes[Int(run_before)] else continue
    run = step.run_after(run_before)
    cost = route.cost + step_cost + if run == run_before { 0 } else { run.opening_cost }
    if end.routes[Int(run)] is some(rival) and rival.cost <= cost { continue }
    end.routes[Int(run)] = Route { cost: i32(cost), last_step: step, run_before }
  }
}

// Returns none if these words can't be a match.
pub fn Search.cost_of_match(self, timed: Span, written: Span) -> Int? {
  @cost(:alike, timed, written)
}

// Returns none if these words can't make this kind of step.
fn Search.cost(self, kind: StepKind, timed: Span, written: Span) -> Int? {
  if @splits_compound(timed, written) { return none }
  words = written.slice(@marked.words)
  is_speech = words.all(word => word.role is :speech)
  match kind {
    :alike => {
      difference = try likeness.difference(@timed, timed, @written, written)
      if difference == 0 { return 0 }
      if not is_speech { return none }

      // A loose compound pays for its extra timed words, or it would beat an exact match that
      // leaves them missing. It still has to beat adding the word.
      min(difference + (timed.count() - 1) * cost_of_missing_word, cost_of_added_word - 1)
    }
    :faint => {
      is_faint = is_speech and likeness.is_faintly_alike(@timed, timed, @written, written)
      if is_faint { cost_of_faint_likeness } else { none }
    }
    :unmatched => {
      if words.is_empty() { return cost_of_missing_word }
      if not is_speech { return none }
      usual = if timed.count() == 1 { cost_of_replaced_word } else { cost_of_added_word }
      usual + cost_of_ignoring(@resemblances[written.from])
    }
    :removed => if is_speech and not @marked.plays(words[0]) { 0 } else { none }
    :silent => if is_speech { none } else { 0 }
  }
}

// Whether it takes one more timed word to spell a written word exactly. Then these don't stand for
// it alone, as "linja" doesn't for "linja-auto" when "auto" follows.
fn Search.splits_compound(self, timed: Span, written: Span) -> Bool {
  Span { from, to } = timed
  if written.count() != 1 or not (0 < timed.count() < max_compound) { return false }

  compound = @written.as_one(written)
  @timed.as_one(timed) != compound
    and ((from > 0 and @timed.joined(from - 1, to) == compound)
      or (to < @timed.count() and @timed.joined(from, to + 1) == compound))
}

// Walks back from the last cell, and joins the steps between two alike matches into one match.
fn Search.best_route(self, last_row: Size, last_column: Size) -> List<Match> {
  claim cover(result, last_row, last_column)

  var row = last_row, column = last_column, matches = List<Match>()
  last = @cell(row, column) else panic("the last row reaches the last column")
  var run = Run.all.min_by(ending => last.routes[Int(ending)]?.cost else Int.max_value())
    else panic("there are several kinds of run")

  while row > 0 or column > 0 {
    invariant if matches.last() is some(earliest) {
      matches[0].timed.to == last_row
        and matches[0].written.to == last_column
        and earliest.timed.from == row
        and earliest.written.from == column
    } else {
      row == last_row and column == last_column
    }

    invariant every k in 1..matches.size { follows(matches[k - 1], matches[k]) }

    cell = @cell(row, column) else panic("a route stays inside the grid")
    route = cell.routes[Int(run)] else panic("the rows overlap, so a route leads back to the start")
    timed = Span { from: row - route.last_step.timed, to: row }
    written = Span { from: column - route.last_step.written, to: column }
    fit = @fit(route.last_step.kind, timed, written)
    if fit is :unmatched and edit matches.last() is some(later) and later.fit is :unmatched {
      later.timed.from = timed.from
      later.written.from = written.from
    } else {
      matches.push(Match { timed, written, fit })
    }

    row = timed.from
    column = written.from
    run = route.run_before
  }

  matches.reversed()
}

fn Search.fit(self, kind: StepKind, timed: Span, written: Span) -> Fit {
  if kind is not :alike { return :unmatched }
  if likeness.difference(@timed, timed, @written, written) == 0 { :same } else { :respelled }
}
