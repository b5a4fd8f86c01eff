import ./description { Command }

// Describes each arrangement by its width, and a letter for each button's size. A space starts a
// column, and a + at the end means that the caption is shown.
fn ladder(take commands: List<Command>, caption_width: u8? = none) -> List<Text> {
  group = Group {
    id: "group",
    commands,
    menu_width: 30,
    caption_width: caption_width.map(width => Int(width)),
  }

  Ladder.new(group, Metrics { column_gap: 0, group_padding: 0 }).arrangements.map(describe)
}

fn describe(arrangement: Arrangement) -> Text {
  :open(open) = arrangement.form else return "{arrangement.width} folded"
  var text = "{arrangement.width}"
  for slot in open.block.slots {
    if slot.row == 0 { text.add(" ") }
    text.add(slot.size.name.first_bytes(1))
  }

  if open.has_caption { text + "+" } else { text }
}

const button = Command { id: "button", large: 40, medium: 70, small: 20 }
const important = Command { ..button, importance: 1 }
const linked = Command { ..button, linked_to_previous: true }

test "buttons are restacked from the right, and a column loses its labels all at once" {
  expect ladder([button, button, button]) == ["120 l l l", "110 l mm", "70 mmm", "20 sss"]
}

test "a size that would be wider is passed over" { expect ladder([button]) == ["40 l", "20 s"] }

test "a size that would be wider doesn't hide a later saving" {
  wordy = Command { id: "wordy", large: 40, medium: 500 }
  expect ladder([wordy, important]) == ["80 l l", "60 l s", "30 folded"]
}

test "an important command stays large until the others have nothing left to give" {
  expect ladder([important, button, button]) == ["120 l l l", "110 l mm", "60 l ss", "20 sss"]
}

test "of two equals that could each complete a column, the one on the right gives way" {
  wordy = Command { id: "wordy", large: 40, medium: 100 }
  middle = Command { ..wordy, importance: 1 }
  expect ladder([wordy, middle, middle, wordy]) == ["160 l l l l", "140 l mmm", "30 folded"]
}

// Only three of these in a column save any width.
fn wordy_commands(importances: [Int]) -> List<Command> {
  importances.map(importance => Command { id: "wordy", large: 40, medium: 100, importance })
}

test "an important command stays large if lesser ones can complete the column, whatever their sum" {
  expect ladder(wordy_commands([0, 10, 11, 6, 6])) == ["200 l l l l l", "180 l l mmm", "30 folded"]
  expect ladder(wordy_commands([1, 1, 2, 2, 0])) == ["200 l l l l l", "180 mmm l l", "30 folded"]
}

test "a command on the left keeps its label if equals further right can give as much" {
  label = Command { id: "label", medium: 100 }
  either = Command { ..label, small: 20 }
  expect ladder([either, either, label, label, either, either, label, label, either])
    == ["300 mmm mmm mmm", "240 s mmm ss mmm", "30 folded"]
}

test "a label stays if restacking an equal command saves as much" {
  plain = Command { id: "plain", large: 40, medium: 60 }
  second = Command { ..plain, importance: 1 }
  last = Command { ..plain, small: 20 }
  expect ladder([plain, second, plain, plain, last])
    == ["200 l l l l l", "180 l l l mm", "140 l l mmm", "120 mmm mm", "30 folded"]
}

test "linked commands shrink in one step" {
  expect ladder([button, linked, linked]) == ["120 l l l", "70 mmm", "20 sss"]
}

test "a caption stays until it's what keeps the group wide" {
  expect ladder([button, button], 50) == ["80 l l+", "70 mm+", "50 ss+", "20 ss"]
  expect ladder([button, button], 99) == ["99 l l+", "80 l l", "70 mm", "20 ss"]
  expect ladder([button, button], 20) == ["80 l l+", "70 mm+", "20 ss+"]
}

test "a caption that's exactly as wide as the buttons goes when they shrink" {
  expect ladder([button, button], 80) == ["80 l l+", "70 mm", "20 ss"]
}

test "a group only folds if its menu button is narrower" {
  expect ladder([Command { id: "fixed", large: 31 }]) == ["31 l", "30 folded"]
  expect ladder([Command { id: "fixed", large: 30 }]) == ["30 l"]
}

test "an empty group gives up its caption, and never becomes an empty menu" {
  expect ladder([], 50) == ["50+", "0"]
}
