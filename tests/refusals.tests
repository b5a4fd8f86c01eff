// The claims say which descriptions are refused. This checks what a refusal tells the caller.
import ribbon { Bar, Command, Group, InvalidCommand, RowCount }

// The low three bits of the shape say which sizes the command has, and the next whether it's
// linked.
fn command_of(at: Int, shape: Int) -> Command {
  Command {
    id: "{at}",
    large: if (shape & 1) == 0 { none } else { 40 },
    medium: if (shape & 2) == 0 { none } else { 70 },
    small: if (shape & 4) == 0 { none } else { 20 },
    linked_to_previous: shape >= 8,
  }
}

// Lists every refusal that would be true of a group of commands with these shapes.
fn faults_in(shapes: [Int], is_in_rows: Bool) -> List<InvalidCommand> {
  var faults = List<InvalidCommand>()
  for at, shape in shapes {
    fault = InvalidCommand { group: "tried", command: "{at}", reason: :no_size }
    if (shape & 7) == 0 { faults.push(fault) }
    if shape >= 8 {
      if at == 0 {
        faults.push(InvalidCommand { ..fault, reason: :nothing_to_link })
      }

      continue
    }

    var shared = shape
    for next in shapes[at + 1..] {
      if next < 8 { break }
      shared &= next
    }

    if shared == 0 {
      faults.push(InvalidCommand { ..fault, reason: :no_shared_size })
    }

    if is_in_rows and (shared & 7) == 1 {
      faults.push(InvalidCommand { ..fault, reason: :only_large })
    }
  }

  faults
}

test "any three commands are accepted, or refused for a fault that they really have" {
  starting_rows: RowCount? = each(none, some(2))
  sound = Group { id: "sound", commands: [command_of(0, 7)], menu_width: 30 }
  for number in 0..16 * 16 * 16 {
    shapes = [number % 16, number / 16 % 16, number / 256]
    commands = List.filled_by(3, at => command_of(at, shapes[at]))
    tried = Group { id: "tried", commands, menu_width: 30, starting_rows }
    faults = faults_in(shapes, starting_rows is not none)
    _ = Bar.new([sound, tried, sound]) catch refusal {
      expect faults.has(refusal)
      continue
    }

    expect faults.is_empty()
  }
}
