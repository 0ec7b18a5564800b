// Reads a report's Balance table back, for the other tests.

// `tuning` and `evaluation` count recordings. `share` is evaluation's percentage, which a condition
// doesn't have if evaluation is empty.
pub data BalanceRow { tuning: Int, evaluation: Int, share: Int?, target: Int }

pub fn BalanceRow.is_within(self, points: Int) -> Bool {
  @share is some(share) and (share - @target).abs() <= points
}

// `overall` is the row for all the recordings, and `mix` has one for each lighting and motion.
pub data BalanceTable { overall: BalanceRow, mix: List<BalanceRow> }

pub fn read_balance(report: Str) -> BalanceTable {
  (_, some(section)) = report.cut_text("Balance\n") else panic("the report has no Balance table")
  lines = section.cut_text("\n\n").0.lines()
  expect lines[1].starts_with("  all recordings")
  BalanceTable { overall: read_row(lines[1]), mix: lines[2..].map(read_row) }
}

// The row's condition must have a name of one word.
fn read_row(line: Str) -> BalanceRow {
  [_, _, tuning, _, evaluation, share, target, ..] = line.words().list() else panic("too few cells")
  BalanceRow {
    tuning: read_count(tuning),
    evaluation: read_count(evaluation),
    share: if share == "-" { none } else { read_percent(share) },
    target: read_percent(target),
  }
}

fn read_count(cell: Str) -> Int { cell.to_int() else panic("it isn't a number") }

fn read_percent(cell: Str) -> Int { read_count(cell.strip_suffix("%") else panic("it has no %")) }
