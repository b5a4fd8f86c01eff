// What the caller says about a toolbar. The package draws and measures nothing, so every length is
// the caller's, in any one unit, such as pixels or terminal cells.
part shares

// A length fits in 32 bits, as a screen coordinate does.
pub type Length = Int where 0 <= it <= 0x7fff_ffff
pub type PositiveLength = Int where 1 <= it <= 0x7fff_ffff
pub type RowCount = Int where 1 <= it <= 3

// A bar with no more groups and commands than this is too short for its width to overflow an Int.
pub const max_items = 1_000_000_000

// The most that one command adds to a width, with its gap.
pub const max_step = 1 << 32

// A large button is as tall as all the rows together. The others take one row, and a small one has
// no label. A larger size has a higher rank, though it may well be narrower.
pub table ButtonSize | rank: Int {
  small              | 1
  medium             | 2
  large              | 3
}

pub const largest_first: [ButtonSize; 3] = [:large, :medium, :small]

pub data Command {
  id: Text,

  // The button's width in each size that it can have. At least one is needed.
  large: PositiveLength? = none,
  medium: PositiveLength? = none,
  small: PositiveLength? = none,

  // How far the large button may stretch, when the bar has room to spare.
  widest: Length? = none,

  // A command with a higher importance shrinks later.
  importance: Int = 0,

  // Keeps this command with the one before it in its group, and the same size as that one.
  linked_to_previous: Bool = false,
}

pub fn Command.width_at(self, size: ButtonSize) -> PositiveLength? {
  match size {
    :large => @large
    :medium => @medium
    :small => @small
  }
}

pub data Group {
  id: Text,
  commands: List<Command>,

  // The width of the button that opens the group's menu, once the group is folded.
  menu_width: PositiveLength,

  // The width of the caption under the buttons, if the group has one.
  caption_width: Length? = none,

  // Makes this a row group, whose buttons run in rows and not in columns. It starts with this many
  // rows, or with the bar's if those are fewer.
  starting_rows: RowCount? = none,
}

pub fn Group.is_in_rows(self) -> Bool { @starting_rows is not none }

pub fn Group.has_a_widest(self) -> Bool { @commands.any(command => command.widest is not none) }

pub data Metrics {
  rows: RowCount = 3,
  row_height: PositiveLength = 24,
  caption_height: Length = 18,

  // The space between a group's columns, and also between the strips on a row of a row group.
  column_gap: Length = 2,

  // The space between one group and the next.
  group_gap: Length = 1,

  // The space inside a group's left edge, and again inside its right edge.
  group_padding: Length = 4,
}

pub fn Metrics.rows_taken(self, size: ButtonSize) -> RowCount {
  if size is :large { @rows } else { 1 }
}

// Why a description was refused, with the ids of the group and the command that are at fault.
pub data InvalidCommand { group: Text, command: Text, reason: Reason }

pub table Reason  | explanation: Str {
  no_size         | "has no size"
  no_shared_size  | "has no size in common with the commands that it's linked to"
  nothing_to_link | "is linked to the previous command, but is the first in its group"
  only_large      | "can only be large, but is in a group that runs in rows"
}

InvalidCommand is Shown {
  fn text(self) -> Text {
    "command \"{@command}\" in group \"{@group}\" {@reason.explanation}"
  }
}

// The rest is for claims. It says which groups are valid, and what buttons their commands can have.

// Its commands are valid, and in a row group none of them has to be large.
pub spec fn Group.is_valid(self) -> Bool {
  are_valid(@commands)
    and if @starting_rows is not none {
      every at in 0..@commands.size {
        can_take(:medium, @commands, at) or can_take(:small, @commands, at)
      }
    }
}

// The first command isn't linked, and each has a size that it can take.
pub spec fn are_valid(commands: [Command]) -> Bool {
  (if commands.first() is some(first) { not first.linked_to_previous })
    and every at in 0..commands.size {
      can_take(:large, commands, at)
        or can_take(:medium, commands, at)
        or can_take(:small, commands, at)
    }
}

// The command at this position can take the size, and its kind of group has buttons of that size.
pub spec fn Group.can_show(self, size: ButtonSize, at: Int) -> Bool {
  can_take(size, @commands, at) and if size is :large { @starting_rows is none }
}

// The command at this position has the size, and so does every command that it's linked with.
pub spec fn can_take(size: ButtonSize, commands: [Command], at: Int) -> Bool {
  every other, command in commands {
    if are_linked(commands, min(at, other), max(at, other) + 1) { command.has(size) }
  }
}

pub spec fn are_linked(commands: [Command], start: Int, end: Int) -> Bool {
  every at, command in commands {
    if start < at < end { command.linked_to_previous }
  }
}

// This names the fields, so that it doesn't rely on the code's own `width_at`.
pub spec fn Command.has(self, size: ButtonSize) -> Bool {
  (size is :large and @large is not none)
    or (size is :medium and @medium is not none)
    or (size is :small and @small is not none)
}

// The width is the one that was given for the size, or a large one that's stretched no further than
// the widest. This names the fields, so that it doesn't rely on the code's own `width_at`.
pub spec fn Command.allows(self, size: ButtonSize, width: Int) -> Bool {
  match size {
    :large => @large is some(large) and large <= width <= max(large, @widest else 0)
    :medium => @medium is some(medium) and width == medium
    :small => @small is some(small) and width == small
  }
}
