import ./description { Command, Group, RowCount }
import ./runs { runs_of }
import ./samples { GroupSample, group_of }

// Writes a letter for the size of each run, with a space between columns.
fn stacked(take commands: List<Command>, rows: RowCount = 3) -> Text {
  metrics = Metrics { rows }
  runs = runs_of(Group { id: "group", commands, menu_width: 40 }, metrics)
  ranges = runs.map(_ => SizeRange { largest: :large, smallest: :small })
  var letters = ""
  for pick in narrowest(runs, ranges, metrics) {
    if pick.starts_column { letters.add(" ") }
    letters.add(pick.size.name.first_bytes(1))
  }

  letters.trim()
}

const icon = Command { id: "icon", small: 24 }
const linked_icon = Command { id: "linked", small: 24, linked_to_previous: true }
const labeled = Command { id: "labeled", medium: 70 }
const big = Command { id: "big", large: 40, medium: 70 }

expect stacked([]) == ""
expect stacked([icon, icon, icon, icon]) == "sss s"
expect stacked([icon, icon, icon], rows: 2) == "ss s"

test "a column is left short so that wide buttons can share the next" {
  expect stacked([icon, icon, labeled, labeled, labeled]) == "ss mmm"
}

test "large buttons are restacked only where that's narrower" {
  expect stacked([big]) == "l"
  expect stacked([big, big]) == "mm"
  expect stacked([big, big, big, big]) == "l mmm"
}

test "a label stays if its column has room for it" {
  expect stacked([labeled, Command { id: "short", medium: 50, small: 24 }]) == "mm"
}

test "the more important command stays large when either could" {
  expect stacked([Command { ..big, importance: 1 }, big, big, big]) == "l mmm"
  expect stacked([big, big, big, Command { ..big, importance: 1 }]) == "mmm l"
}

test "one button shrinks in place of two linked ones, if that's as narrow" {
  half = Command { id: "half", large: 19, medium: 70 }
  expect stacked([big, labeled, half, Command { ..half, linked_to_previous: true }]) == "mm l"
}

test "linked commands aren't split to fill a column" {
  expect stacked([icon, icon, icon, linked_icon]) == "ss s"
}

// Tries every choice for every run, both in the column that's open and in a new one.
fn least_width_by_search(runs: [Run], free_rows: Int, column_width: Int, metrics: Metrics) -> Int {
  run = runs.first() else return column_width
  var widths = List<Int>()
  for choice in run.choices {
    rows = run.command_count * if choice.size is :large { metrics.rows } else { 1 }
    apart = least_width_by_search(runs[1..], metrics.rows - rows, choice.width, metrics)
    widths.push(column_width + metrics.column_gap + apart)
    if rows <= free_rows {
      widest = max(column_width, choice.width)
      widths.push(least_width_by_search(runs[1..], free_rows - rows, widest, metrics))
    }
  }

  widths.min() else panic("a run has a choice")
}

fn expect_narrowest(runs: [Run], ranges: [SizeRange], metrics: Metrics) {
  var columns = List<Int>()
  for at, pick in narrowest(runs, ranges, metrics) {
    choice = runs[at].choices.first_where(each => each.size == pick.size) else panic("no such size")
    if pick.starts_column { columns.push(0) }
    columns[columns.size - 1] = max(columns[columns.size - 1], choice.width)
  }

  width = columns.sum() + columns.size * metrics.column_gap
  permitted = List.filled_by(runs.size, at => Run {
    ..runs[at],
    choices: runs[at].choices.filter(
      choice => ranges[at].smallest.rank <= choice.size.rank <= ranges[at].largest.rank
    ),
  })

  expect width == least_width_by_search(permitted, 0, 0, metrics)
}

// The search takes exponential time, so this keeps only the first few.
fn first_runs(sample: GroupSample, metrics: Metrics) -> List<Run> {
  copy runs_of(group_of(sample, "group"), metrics).first_items(6)
}

test "no stacking is narrower than the one that's found" (sample: GroupSample, rows: RowCount) {
  metrics = Metrics { rows }
  runs = first_runs(sample, metrics)
  expect_narrowest(runs, runs.map(_ => SizeRange { largest: :large, smallest: :small }), metrics)
}

test "no stacking is narrower when each run may only take some of its sizes" (
  sample: GroupSample,
  rows: RowCount,
  column_gap: u8,
  ends: [(u8, u8); 6],
) {
  metrics = Metrics { rows, column_gap }
  runs = first_runs(sample, metrics)
  ranges = List.filled_by(runs.size, at => {
    choices = runs[at].choices
    (a, b) = (Int(ends[at].0) % choices.size, Int(ends[at].1) % choices.size)
    SizeRange { largest: choices[min(a, b)].size, smallest: choices[max(a, b)].size }
  })

  expect_narrowest(runs, ranges, metrics)
}
