// Checks which commands give way when several stackings are equally narrow. Generated bars seldom
// tie like that, so these groups are made of just a few widths.
import random
import ribbon { Bar, ButtonSize, Command, Group, Layout, Metrics }
import ../src/columns { columns_of }
import ../src/runs { runs_of }
import ../src/stacking { SizeRange, narrowest }
import ./model { best_stacking, linked_sets }

pub const metrics = Metrics { column_gap: 0 }

// Only three of these in a column save any width.
const wordy = Command { id: "wordy", large: 40, medium: 100 }

const kinds: List<Command> = [
  wordy,
  Command { id: "plain", large: 40, medium: 60 },
  Command { id: "label", medium: 100 },
  Command { id: "label or icon", medium: 100, small: 20 },
  Command { id: "any", large: 40, medium: 60, small: 20 },
]

// Has every five commands that differ just in importance or just in kind, and then some that differ
// in both and may be linked. The importances are from 0 to 4.
pub fn tied_groups() -> List<Group> {
  var lists = List<List<Command>>(), rng = random.new(1)
  for number in 0..5.pow(5) {
    digits = List.filled_by(5, at => number / 5.pow(at) % 5)
    lists.push(digits.map(importance => Command { ..wordy, importance }))
    lists.push(digits.map(kind => kinds[kind]))
    lists.push(List.filled_by(4 + rng.below(4), at => Command {
      ..kinds[rng.below(5)],
      importance: rng.below(3),
      linked_to_previous: at > 0 and rng.below(8) == 0,
    }))
  }

  lists.map(commands => Group { id: "tied", commands, menu_width: 1 })
}

// Lists each button's size and row, in the narrowest stacking of all.
fn chosen(group: Group) -> List<(ButtonSize, Int)> {
  runs = runs_of(group, metrics)
  ranges = runs.map(run => SizeRange { largest: run.choices[0].size, smallest: :small })
  columns = columns_of(group.commands, narrowest(runs, ranges, metrics), metrics)
  columns.slots.map(slot => (slot.size, slot.row))
}

fn modeled(group: Group) -> List<(ButtonSize, Int)> {
  var sets = linked_sets(group)
  for edit set in sets { set.permitted = set.shared_sizes() }
  best_stacking(sets, metrics).columns
    .flat_map(column => List.filled_by(column.size, row => (column[row].size, row)))
}

test "a tie between stackings is settled as the model settles it" {
  for group in tied_groups() { expect chosen(group) == modeled(group) }
}

fn layouts_of(group: Group) -> List<Layout> {
  bar = Bar.new([group], metrics)
  bar.reductions.map(reduction => bar.layout(reduction.width))
}

test "only the order of the importances matters, and not how far apart they are" {
  scale = each([0, 1, 2, 3, 99], [0, 96, 97, 98, 99], [Int.min_value(), -1, 0, 1, Int.max_value()])
  for group in tied_groups() {
    commands =
      group.commands.map(command => Command { ..command, importance: scale[command.importance] })

    expect layouts_of(Group { ..group, commands }) == layouts_of(group)
  }
}
