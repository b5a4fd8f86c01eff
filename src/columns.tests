import ./description { ButtonSize }

test "buttons go down a column, and the next column clears the widest" {
  commands = [
    Command { id: "cut", medium: 60 },
    Command { id: "copy", small: 24 },
    Command { id: "paste", large: 40 },
  ]

  picks = [
    Pick { size: :medium, starts_column: true },
    Pick { size: :small, starts_column: false },
    Pick { size: :large, starts_column: true },
  ]

  columns = columns_of(commands, picks, Metrics {})
  expect columns.width == 102
  expect columns.slots == [
    Slot { size: :medium, x: 0, row: 0, width: 60 },
    Slot { size: :small, x: 0, row: 1, width: 24 },
    Slot { size: :large, x: 62, row: 0, width: 40 },
  ]
}

fn places_of_run(count: Size, size: ButtonSize) -> List<(Int, Int)> {
  commands = List.filled_by(count, at => Command {
    id: "{at}",
    large: 40,
    small: 24,
    linked_to_previous: at > 0,
  })

  columns = columns_of(commands, [Pick { size, starts_column: true }], Metrics {})
  columns.slots.map(slot => (slot.x, slot.row))
}

test "a run goes on to a new column when one is full" {
  expect places_of_run(4, :small) == [(0, 0), (0, 1), (0, 2), (26, 0)]
  expect places_of_run(2, :large) == [(0, 0), (42, 0)]
}

expect columns_of([], [], Metrics {}).width == 0
