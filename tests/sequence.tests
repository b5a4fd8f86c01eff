// Worked examples of the order in which several groups give way.
import ribbon { Bar, Command, Group, Metrics }
import ./helpers { sequence }

fn tight_bar(groups: [Group]) -> Bar {
  Bar.new(groups, Metrics { column_gap: 0, group_gap: 10, group_padding: 0 })
}

fn pair(importance: Int) -> Group {
  button = Command { id: "button", large: 40, medium: 70, small: 20, importance }
  Group { id: "pair", commands: [button, button], menu_width: 15 }
}

fn gallery(importances: [Int]) -> Group {
  commands = importances.map(importance => Command { id: "style", large: 50, importance })
  Group { id: "gallery", commands, menu_width: 15 }
}

expect sequence(tight_bar([])) == "0"

test "equal groups are all restacked, then lose their labels, then fold, each from the right" {
  expect sequence(tight_bar([pair(0), pair(0)]))
    == "170, shrink 1 to 160, shrink 0 to 150, shrink 1 to 100, shrink 0 to 50"
      + ", fold 1 to 45, fold 0 to 40"
}

test "the less important group shrinks first, but doesn't fold until both have shrunk" {
  expect sequence(tight_bar([pair(Int.min_value()), pair(Int.max_value())]))
    == "170, shrink 0 to 160, shrink 0 to 110, shrink 1 to 100, shrink 1 to 50"
      + ", fold 0 to 45, fold 1 to 40"
}

test "one important command keeps its group open" {
  expect sequence(tight_bar([gallery([5, 5]), gallery([0, 6])]))
    == "210, fold 0 to 125, fold 1 to 40"
}

test "a caption that blocks no shrinking stays until just before the folding" {
  expect sequence(tight_bar([pair(9), Group { ..gallery([0]), caption_width: 60 }]))
    == "150, shrink 0 to 140, shrink 0 to 90, remove_caption 1 to 80, fold 1 to 45, fold 0 to 40"
}
