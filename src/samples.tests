// Makes valid groups and bars from generated values. Their numbers are small, so that ties are
// common, and any size of a command may be its widest.
import ./description { ButtonSize, Command, Group, Metrics, RowCount }

pub type SmallWidth = Int where 1 <= it <= 30
pub type Importance = Int where -1 <= it <= 2
pub type Gap = Int where 0 <= it <= 4

pub data CommandSample {
  large: SmallWidth,
  medium: SmallWidth,
  small: SmallWidth,
  widest: SmallWidth? = none,
  missing_sizes: (ButtonSize?, ButtonSize?),
  importance: Importance,
  wants_link: Bool,
}

pub data GroupSample {
  commands: List<CommandSample>,
  menu_width: SmallWidth,
  caption_width: SmallWidth?,
} where commands.size <= 12

pub data BarSample {
  groups: List<GroupSample>,
  starting_rows: [RowCount?; 4],
  rows: RowCount,
  column_gap: Gap,
  group_gap: Gap,
  group_padding: Gap,
} where groups.size <= 4

pub fn metrics_of(sample: BarSample) -> Metrics {
  BarSample { rows, column_gap, group_gap, group_padding, .. } = sample
  Metrics { rows, column_gap, group_gap, group_padding }
}

// Without row groups, the same groups are all in columns.
pub fn groups_of(sample: BarSample, has_row_groups: Bool) -> List<Group> {
  List.filled_by(sample.groups.size, at => {
    group_of(
      sample.groups[at],
      "{at}",
      if has_row_groups { sample.starting_rows[at] } else { none },
    )
  })
}

pub fn without_stretching(group: Group) -> Group {
  Group { ..group, commands: group.commands.map(command => Command { ..command, widest: none }) }
}

// A command is linked as its sample wants, unless that would leave its run with no size. In a row
// group, one that would only be large can be small too.
pub fn group_of(sample: GroupSample, id: Str, starting_rows: RowCount? = none) -> Group {
  var commands = List<Command>(), run_sizes = List<ButtonSize>()
  for at, command in sample.commands {
    missing = command.missing_sizes
    var sizes = ButtonSize.all.filter(size => missing.0 != size and missing.1 != size)
    if starting_rows is not none and sizes == [:large] { sizes.push(:small) }
    shared =
      run_sizes.filter(size => sizes.has(size) and (starting_rows is none or size is not :large))
    linked_to_previous = command.wants_link and not shared.is_empty()
    commands.push(Command {
      id: "{id}.{at}",
      large: if sizes.has(:large) { command.large } else { none },
      medium: if sizes.has(:medium) { command.medium } else { none },
      small: if sizes.has(:small) { command.small } else { none },
      widest: command.widest,
      importance: command.importance,
      linked_to_previous,
    })

    run_sizes = if linked_to_previous { shared } else { sizes }
  }

  Group {
    id,
    commands,
    menu_width: sample.menu_width,
    caption_width: sample.caption_width,
    starting_rows,
  }
}
