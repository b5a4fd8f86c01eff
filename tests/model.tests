// A slow, plain model of how a bar collapses, written from README.md and NOTES.md. It shares no
// code with the package: it tries every stacking, and works on the whole bar at once.
import ribbon { ButtonSize, Command, Group, Metrics }
import ./row_model { Strip, Wrapping, best_with_labels_due, best_wrapping }

// Commands that change size together, and the sizes that they may have for now.
pub data Linked { commands: List<Command>, permitted: List<ButtonSize> }

pub fn Linked.importance(self) -> Int { importance_of(@commands) }

pub fn Linked.shared_sizes(self) -> List<ButtonSize> {
  [ButtonSize.large, :medium, :small].filter(
    size => @commands.all(command => width_of(command, size) is not none)
  )
}

// Divides a group at each command that isn't linked. No size is permitted yet.
pub fn linked_sets(group: Group) -> List<Linked> {
  var sets = List<Linked>()
  for command in group.commands {
    if not command.linked_to_previous { sets.push(Linked { commands: [], permitted: [] }) }
    sets[sets.size - 1].commands.push(command)
  }

  sets
}

fn importance_of(commands: [Command]) -> Int {
  commands.map(command => command.importance).max() else Int.min_value()
}

fn width_of(command: Command, size: ButtonSize) -> Int? {
  match size {
    :large => command.large
    :medium => command.medium
    :small => command.small
  }
}

pub table height_order(size: ButtonSize) -> Int {
  :large  => 2
  :medium => 1
  :small  => 0
}

pub data Cell { size: ButtonSize, width: Int, importance: Int }
pub data Stacking { columns: List<List<Cell>> = [], free_rows: Int = 0 }

pub fn Stacking.width(self, metrics: Metrics) -> Int {
  widths = @columns.map(column => column.map(cell => cell.width).max() else 0)
  widths.sum() + max(widths.size - 1, 0) * metrics.column_gap
}

// Lists every way to stack the sets in their permitted sizes.
fn every_stacking(sets: [Linked], metrics: Metrics) -> List<Stacking> {
  set = sets.last() else return [Stacking {}]
  var found = List<Stacking>()
  for before in every_stacking(sets[..sets.size - 1], metrics) {
    for size in set.permitted {
      cells = set.commands.map(command => Cell {
        size,
        width: width_of(command, size) else panic("a permitted size is shared"),
        importance: set.importance(),
      })

      rows_each = if size is :large { metrics.rows } else { 1 }
      rows = cells.size * rows_each
      own_columns = cells.chunks(metrics.rows / rows_each).map(column => copy column)
      found.push(Stacking { columns: before.columns + own_columns, free_rows: metrics.rows - rows })
      if rows <= before.free_rows {
        var columns = copy before.columns
        columns[columns.size - 1].extend(cells)
        found.push(Stacking { columns, free_rows: before.free_rows - rows })
      }
    }
  }

  found
}

// Says when a set of linked commands may go down to a size. The lower comes first.
pub fn due(importance: Int, size: ButtonSize) -> (Int, Bool) { (importance, size is :small) }

// Says when each step was due, on the way from large down to the cell's size.
fn given_up_by(cell: Cell) -> List<(Int, Bool)> {
  [ButtonSize.medium, :small][..2 - height_order(cell.size)].map(size => due(cell.importance, size))
}

// A tie goes to larger buttons, then to the losses that were due soonest, then to having the larger
// buttons on the left, and then to fuller columns on the left.
pub fn best_stacking(sets: [Linked], metrics: Metrics) -> Stacking {
  every_stacking(sets, metrics).min_by(stacking => {
    cells = stacking.columns.flat_map(column => column)
    (
      stacking.width(metrics),
      -cells.sum(cell => height_order(cell.size)),
      cells.flat_map(given_up_by).sorted().reversed(),
      cells.map(cell => -height_order(cell.size)),
      stacking.columns.map(column => -column.size),
    )
  }) else panic("each set has a permitted size")
}

// What a user sees of a group: its buttons' sizes, column by column, and its width with padding. A
// row group has no columns, and has its buttons' sizes and places instead.
pub data Picture {
  columns: List<List<ButtonSize>>,
  in_rows: List<(ButtonSize, Int, Int)>,
  has_caption: Bool,
  is_folded: Bool,
  width: Int,
}

// The whole bar, just after this change to this group.
pub data Frame { change: Text, group: Int?, pictures: List<Picture> }

// An open group has a stacking or a wrapping, and the other is empty.
data GroupState {
  sets: List<Linked> = [],
  stacking: Stacking = Stacking {},
  wrapping: Wrapping = Wrapping { rows: [] },
  due_labels: List<Int> = [],
  caption: Int? = none,
  menu: Int? = none,
}

fn GroupState.block_width(self, metrics: Metrics) -> Int {
  max(@stacking.width(metrics), @wrapping.width(metrics))
}

fn GroupState.shown_width(self, metrics: Metrics) -> Int {
  @menu else max(@block_width(metrics), @caption else 0)
}

data Model { groups: List<GroupState>, metrics: Metrics, frames: List<Frame> = [] }

fn Model.record(edit self, change: Str, group: Int?) {
  pictures = @groups.map(state => Picture {
    columns: state.stacking.columns.map(column => column.map(cell => cell.size)),
    in_rows: state.wrapping.buttons(@metrics),
    has_caption: state.caption is not none,
    is_folded: state.menu is not none,
    width: state.shown_width(@metrics) + 2 * @metrics.group_padding,
  })

  @frames.push(Frame { change, group, pictures })
}

fn Model.remove_caption_if_wider(edit self, group: Int) {
  if @groups[group].caption is some(width) and width > @groups[group].block_width(@metrics) {
    @groups[group].caption = none
    @record("remove_caption", group)
  }
}

// The buttons are about to narrow. A wider caption goes in a step of its own, and one that's
// exactly as wide goes in theirs.
fn Model.remove_caption_if_in_the_way(edit self, group: Int) {
  @remove_caption_if_wider(group)
  edit state = @groups[group]
  if state.caption == state.block_width(@metrics) { state.caption = none }
}

fn Model.shrink_if_narrower(edit self, group: Int) {
  best = best_stacking(@groups[group].sets, @metrics)
  if best.width(@metrics) >= @groups[group].block_width(@metrics) { return }
  @remove_caption_if_in_the_way(group)

  // Nothing may grow back.
  edit state = @groups[group]
  cells = best.columns.flat_map(column => column)
  var first = 0
  for edit set in state.sets {
    set.permitted.retain(size => height_order(size) <= height_order(cells[first].size))
    first += set.commands.size
  }

  state.stacking = best
  @record("shrink", group)
}

fn Model.wrap_if_narrower(edit self, group: Int, best: Wrapping, change: Str) {
  if best.width(@metrics) >= @groups[group].block_width(@metrics) { return }
  @remove_caption_if_in_the_way(group)
  @groups[group].wrapping = best
  @record(change, group)
}

// Makes the changes to a row group that are due at this importance and size.
fn Model.give_way_in_rows(
  edit self,
  group: Int,
  starting_rows: Int,
  importance: Int,
  size: ButtonSize,
) {
  sets = copy @groups[group].sets
  if size is :medium and sets.map(set => set.importance()).min() == importance {
    for rows in starting_rows + 1..=@metrics.rows {
      best = best_wrapping(@groups[group].wrapping.strips(), rows, @metrics)
      @wrap_if_narrower(group, best, "rewrap")
    }
  }

  for at, set in reverse sets {
    has_label = set.shared_sizes().has(:medium) and set.shared_sizes().has(:small)
    if size is not :small or set.importance() != importance or not has_label { continue }
    edit state = @groups[group]
    state.due_labels.push(at)
    best = best_with_labels_due(state.wrapping.strips(), state.due_labels, @metrics)
    @wrap_if_narrower(group, best, "shrink")
  }
}

fn Model.fold_if_narrower(edit self, group: Int, menu_width: Int) {
  if menu_width >= @groups[group].shown_width(@metrics) { return }
  @groups[group] = GroupState { menu: menu_width }
  @record("fold", group)
}

fn opening_state(group: Group, metrics: Metrics) -> GroupState {
  var sets = linked_sets(group)
  if group.starting_rows is some(rows) {
    strips = sets.map(set => Strip {
      commands: set.commands,
      size: if set.shared_sizes().has(:medium) { :medium } else { :small },
    })

    wrapping = best_wrapping(strips, min(rows, metrics.rows), metrics)
    return GroupState { sets, wrapping, caption: group.caption_width }
  }

  for edit set in sets { set.permitted = [set.shared_sizes()[0]] }
  stacking = best_stacking(sets, metrics)
  GroupState { sets, stacking, caption: group.caption_width }
}

// Describes the bar as it is once the spare room is handed out, a unit at a time. Each goes to the
// first large button that isn't yet at its widest.
pub fn with_room_handed_out(groups: [Group], spare: Int) -> List<Group> {
  var widened = copy groups, left = spare
  for edit group in widened {
    are_large = linked_sets(group).flat_map(
      set => set.commands.map(_ => set.shared_sizes().has(:large) and group.starting_rows is none)
    )

    for at, edit command in group.commands {
      while left > 0 and are_large[at] {
        large = command.large else panic("a shared size is each command's")
        if large >= (command.widest else 0) { break }
        command.large = large + 1
        left -= 1
      }

      command.widest = none
    }
  }

  widened
}

// Returns the full bar, and then the bar after each reduction.
pub fn frames_of(groups: [Group], metrics: Metrics) -> List<Frame> {
  var model = Model { groups: groups.map(group => opening_state(group, metrics)), metrics }
  model.record("none", none)

  importances = groups.flat_map(group => group.commands.map(command => command.importance))
  for importance in Set.of(importances).keys().sorted() {
    for size in [ButtonSize.medium, :small] {
      for group in reverse 0..groups.size {
        if groups[group].starting_rows is some(rows) {
          model.give_way_in_rows(group, rows, importance, size)
          continue
        }

        for at, set in reverse linked_sets(groups[group]) {
          if set.importance() != importance or not set.shared_sizes()[1..].has(size) { continue }
          model.groups[group].sets[at].permitted.push(size)
          model.shrink_if_narrower(group)
        }
      }
    }
  }

  positions = List.filled_by(groups.size, at => at)
  in_turn = positions.sorted_by(at => (importance_of(groups[at].commands), -at))
  for group in in_turn { model.remove_caption_if_wider(group) }
  for group in in_turn { model.fold_if_narrower(group, groups[group].menu_width) }
  model.frames
}
