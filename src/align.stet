// Aligns the producer's copy with the timed words, as the cheapest route through a grid that has a
// row for each timed word and a column for each written one.
import ./alignment { Match, cover, follows }
import ./corridor
import ./costs { Costs, Run, StepKind }
import ./likeness { max_compound }
import ./pins { Pin }
import ./recording { TimedWord }
import ./span { Span }
import ./transcript { Transcript }

// Returns matches that cover all the words of both sides, in order. `reach` widens the corridor.
pub fn align(timed: [TimedWord], marked: Transcript, reach: Size = 6) -> List<Match> {
  claim cover(result, timed.size, marked.words.size)

  costs = Costs(timed, marked)
  columns = corridor.columns(costs.timed.keys(), costs.written.keys(), marked, reach)
  var pinned = List<Pin>()
  loop {
    search = Search(costs, corridor.through(columns, pinned))
    matches = search.best_route(timed.size, marked.words.size)
    if not pins.add_missing(edit pinned, costs, matches) { return matches }
  }
}

// One step of a route, and how many words of each side it covers.
data Step { kind: StepKind, timed: u8, written: u8 }

fn Step.run_after(self, before: Run) -> Run {
  match @kind {
    :alike | :faint => :matching
    :unmatched => {
      if before is :replacing or @timed == @written { return :replacing }
      if @timed == 0 { :adding } else { :missing }
    }
    :removed => :removing
    :silent => before
  }
}

data Route { cost: i32, last_step: Step, run_before: Run }

// The cheapest route that arrives in each kind of run.
data Cell { routes: [Route?; 5] = [none; 5] }

data Row { first_column: Size, cells: List<Cell> }

type Search { costs: read Costs, rows: List<Row> }

// Finds the cheapest routes to the cells in these columns of each row.
fn Search.new(costs: Costs, columns_by_row: [Span]) -> Search {
  from costs

  rows = columns_by_row.map(columns => Row {
    first_column: columns.from,
    cells: List.filled(columns.count(), Cell {}),
  })

  var search = Search { costs, rows }
  no_step = Step { kind: :silent, timed: 0, written: 0 }
  search.rows[0].cells[0].routes[Int(Run.matching)] = Route {
    cost: 0,
    last_step: no_step,
    run_before: :matching,
  }

  for row, columns in columns_by_row {
    for column in columns.from..columns.to { search.step_from(row, column) }
  }

  search
}

fn Search.cell(self, row: Size, column: Size) -> edit Cell? {
  if row >= @rows.size { return none }
  @rows[row].cells.get(column - @rows[row].first_column)
}

fn Search.step_from(edit self, row: Size, column: Size) {
  @try_step(row, column, Step { kind: :alike, timed: 1, written: 1 })
  for count in 2..=max_compound {
    @try_step(row, column, Step { kind: :alike, timed: count, written: 1 })
    @try_step(row, column, Step { kind: :alike, timed: 1, written: count })
  }

  @try_step(row, column, Step { kind: :faint, timed: 1, written: 1 })
  @try_step(row, column, Step { kind: :unmatched, timed: 1, written: 1 })
  @try_step(row, column, Step { kind: :unmatched, timed: 1, written: 0 })
  @try_step(row, column, Step { kind: :unmatched, timed: 0, written: 1 })
  @try_step(row, column, Step { kind: :removed, timed: 0, written: 1 })
  @try_step(row, column, Step { kind: :silent, timed: 0, written: 1 })
}

// Extends a cell's routes by one step, wherever that beats the routes found so far.
fn Search.try_step(edit self, row: Size, column: Size, step: Step) {
  timed = Span { from: row, to: row + step.timed }
  written = Span { from: column, to: column + step.written }
  if @cell(timed.to, written.to) is none { return }
  step_cost = @costs.of_step(step.kind, timed, written) else return

  start = @cell(row, column) else panic("steps start inside the grid")
  edit end = @cell(timed.to, written.to) else panic("this cell was just found")
  for run_before in Run.all {
    route = start.routes[Int(run_before)] else continue
    run = step.run_after(run_before)
    cost = route.cost + step_cost + if run == run_before { 0 } else { run.opening_cost }
    if end.routes[Int(run)] is some(rival) and rival.cost <= cost { continue }
    end.routes[Int(run)] = Route { cost: i32(cost), last_step: step, run_before }
  }
}

// Walks back from the last cell, and joins the steps between two alike matches into one match.
fn Search.best_route(self, last_row: Size, last_column: Size) -> List<Match> {
  claim cover(result, last_row, last_column)

  var row = last_row, column = last_column, matches = List<Match>()
  last = @cell(row, column) else panic("the last row reaches the last column")
  var run = Run.all.min_by(ending => last.routes[Int(ending)]?.cost else Int.max_value())
    else panic("there are several kinds of run")

  while row > 0 or column > 0 {
    invariant if matches.last() is some(earliest) {
      matches[0].timed.to == last_row
        and matches[0].written.to == last_column
        and earliest.timed.from == row
        and earliest.written.from == column
    } else {
      row == last_row and column == last_column
    }

    invariant every k in 1..matches.size { follows(matches[k - 1], matches[k]) }

    cell = @cell(row, column) else panic("a route stays inside the grid")
    route = cell.routes[Int(run)] else panic("the rows overlap, so a route leads back to the start")
    timed = Span { from: row - route.last_step.timed, to: row }
    written = Span { from: column - route.last_step.written, to: column }
    fit = @costs.fit(route.last_step.kind, timed, written)
    if fit is :unmatched and edit matches.last() is some(later) and later.fit is :unmatched {
      later.timed.from = timed.from
      later.written.from = written.from
    } else {
      matches.push(Match { timed, written, fit })
    }

    row = timed.from
    column = written.from
    run = route.run_before
  }

  matches.reversed()
}
