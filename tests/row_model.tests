// The model's part for row groups, written from NOTES.md. It tries every way to break the strips
// into rows, and every choice of labels.
import ribbon { ButtonSize, Command, Metrics }

pub data Strip { commands: List<Command>, size: ButtonSize }
pub data Wrapping { rows: List<List<Strip>> }

fn Strip.button_widths(self) -> List<Int> {
  @commands.map(command => {
    width = if @size is :medium { command.medium } else { command.small }
    Int(width else panic("a strip's size is shared"))
  })
}

pub fn Wrapping.strips(self) -> List<Strip> { @rows.flat_map(row => row) }

pub fn Wrapping.width(self, metrics: Metrics) -> Int {
  @rows
      .map(
        row => row.sum(strip => strip.button_widths().sum()) + (row.size - 1) * metrics.column_gap
      )
      .max()
    else 0
}

// Lists each button's size, its x from the left of the block, and its y.
pub fn Wrapping.buttons(self, metrics: Metrics) -> List<(ButtonSize, Int, Int)> {
  share = (metrics.rows - @rows.size) * metrics.row_height / (@rows.size + 1)
  var buttons = List<(ButtonSize, Int, Int)>(), y = 0
  for row in @rows {
    y += share
    var x = 0
    for strip in row {
      for width in strip.button_widths() {
        buttons.push((strip.size, x, y))
        x += width
      }

      x += metrics.column_gap
    }

    y += metrics.row_height
  }

  buttons
}

fn every_wrapping(strips: [Strip], most_rows: Int) -> List<Wrapping> {
  if strips.is_empty() { return [Wrapping { rows: [] }] }
  var found = List<Wrapping>()
  if most_rows == 0 { return found }
  for count in 1..=strips.size {
    for rest in every_wrapping(strips[count..], most_rows - 1) {
      found.push(Wrapping { rows: [copy strips[..count]] + rest.rows })
    }
  }

  found
}

// A tie goes to the fuller top row, and then to the fuller second row.
pub fn best_wrapping(strips: [Strip], most_rows: Int, metrics: Metrics) -> Wrapping {
  every_wrapping(strips, most_rows)
      .min_by(wrapping => (wrapping.width(metrics), wrapping.rows.map(row => -row.size)))
    else panic("one row holds any strips")
}

// `due` has the positions of the strips whose labels may go, in the order that they came due. A tie
// goes to keeping the last of them, then the one before it, and so on.
pub fn best_with_labels_due(strips: [Strip], due: [Int], metrics: Metrics) -> Wrapping {
  var choices: List<List<Strip>> = [copy strips]
  for at in due {
    for earlier in copy choices {
      var without = copy earlier
      without[at].size = :small
      choices.push(without)
    }
  }

  choices.map(choice => best_wrapping(choice, metrics.rows, metrics)).min_by(wrapping => {
    chosen = wrapping.strips()
    (wrapping.width(metrics), due.reversed().map(at => chosen[at].size is :small))
  }) else panic("keeping every label is a choice")
}
