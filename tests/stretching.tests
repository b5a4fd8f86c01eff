// Worked examples of stretching, and a comparison with the model.
import ribbon { Bar, Command, Group, Length, PositiveLength, Rect }
import ../src/samples { BarSample, GroupSample, groups_of, metrics_of }
import ./helpers { buttons_at, in_columns }
import ./model { with_room_handed_out }

fn stretchy(id: Str, large: PositiveLength, widest: Length) -> Command {
  Command { id, large, widest }
}

const gallery = Command { id: "Gallery", large: 200, medium: 90, widest: 320, importance: 1 }
const find = Command { id: "Find", medium: 60, small: 24 }

fn home_tab(first: Command = gallery) -> Bar { Bar.new([in_columns([first]), in_columns([find])]) }

// Lists each button's width and x, and then the layout's width.
fn spans(bar: Bar, width: Int) -> Text {
  parts = buttons_at(bar, width).map(button => "{button.bounds.width} at {button.bounds.x}")
  "{parts.join(", ")} in {bar.layout(width).width}"
}

test "a gallery takes the spare room, up to its widest width" {
  bar = home_tab()
  expect bar.full_width == 277
  expect spans(bar, 277) == "200 at 4, 60 at 213 in 277"
  expect spans(bar, 300) == "223 at 4, 60 at 236 in 300"
  expect spans(bar, each(397, 1000, Int.max_value())) == "320 at 4, 60 at 333 in 397"
}

test "the reductions are those of the unstretched bar" {
  bar = home_tab()
  expect bar.reductions == home_tab(Command { ..gallery, widest: none }).reductions
  expect bar.reductions.map(reduction => reduction.width) == [241, 131, 81]
  expect buttons_at(bar, 200)[0].size is :medium
  expect spans(bar, 200) == "90 at 4, 24 at 103 in 131"

  folded = bar.layout(each(100, Int.min_value()))
  expect folded.groups[0].content is :menu(menu) and menu.commands == ["Gallery"]
  expect folded.width == 81
}

// Gallery is 200 wide in a window of 277, and may not be larger in a narrower one.
test "a gallery doesn't stretch into the room that a reduction leaves over" {
  expect spans(home_tab(), each(276, 260, 241)) == "200 at 4, 24 at 213 in 241"
}

test "the room is handed out from the left, whatever the importances" {
  b = Command { ..stretchy("B", 50, 60), importance: 5 }
  bar = Bar.new([in_columns([stretchy("A", 50, 80), b, Command { id: "C", small: 24 }])])
  expect bar.full_width == 136
  expect spans(bar, 156) == "70 at 4, 50 at 76, 24 at 128 in 156"
  expect spans(bar, 171) == "80 at 4, 55 at 86, 24 at 143 in 171"
  expect spans(bar, 500) == "80 at 4, 60 at 86, 24 at 148 in 176"
}

const captioned = Group { ..in_columns([stretchy("A", 40, 200)]), caption_width: 100 }

test "a stretched button and its caption are centered on each other" {
  bar = Bar.new([captioned])
  expect bar.full_width == 108
  expect spans(bar, 128) == "60 at 24 in 108"
  expect spans(bar, 188) == "120 at 4 in 128"
  expect bar.layout(188).groups[0].caption == Rect { x: 14, y: 72, width: 100, height: 18 }
}

test "what a button takes under a wider caption isn't left for the next" {
  bar = Bar.new([captioned, in_columns([stretchy("B", 50, 80)])])
  expect bar.full_width == 167
  expect spans(bar, 187) == "60 at 24, 50 at 113 in 167"
  expect spans(bar, 337) == "200 at 4, 60 at 213 in 277"
}

test "linked commands are both large, though only one stretches" {
  b = Command { id: "B", large: 50, linked_to_previous: true }
  bar = Bar.new([in_columns([stretchy("A", 50, 80), b])])
  expect buttons_at(bar, 130).all(button => button.size is :large)
  expect spans(bar, 130) == "70 at 4, 50 at 76 in 130"
}

test "a command that its link keeps from being large takes no room" {
  linked = Command { ..find, linked_to_previous: true }
  bar = Bar.new([in_columns([gallery, linked, stretchy("C", 50, 80)])])
  expect spans(bar, bar.full_width + 10) == "90 at 4, 60 at 4, 60 at 96 in 160"
}

test "a widest width does nothing without a narrower large button" {
  a = stretchy("A", 44, each(30, 44, 0))
  b = Command { id: "B", medium: 60, widest: 300 }
  c = Command { id: "C", large: 44, medium: 60, widest: 300 }
  bar = Bar.new([in_columns([a, b]), Group { ..in_columns([c]), starting_rows: 1 }])
  expect spans(bar, 1000) == "44 at 4, 60 at 50, 60 at 119 in 183"
}

test "a bar that overflows has no room to spare" {
  bar = Bar.new([Group { ..in_columns([stretchy("Gallery", 200, 320)]), menu_width: 300 }])
  expect spans(bar, 100) == "200 at 4 in 208"
}

test "the largest widest widths don't overflow" {
  most = 0x7fff_ffff
  bar = Bar.new([in_columns(List.filled(4, stretchy("huge", 1, most)))])
  expect bar.layout(Int.max_value()).width == 4 * most + 14
}

// It takes several groups to show how the room is passed along, and a sample often has few.
test "a stretched bar looks like one that was given the model's widths" (
  sample: BarSample,
  three: [GroupSample; 3],
) {
  groups =
    groups_of(BarSample { ..sample, groups: copy three[..] }, has_row_groups: each(false, true))
  metrics = metrics_of(sample)
  bar = Bar.new(groups, metrics)
  for spare in [0, 1, 2, 5, 10, 20, 40, 80, 2000] {
    widened = Bar.new(with_room_handed_out(groups, spare), metrics)
    expect bar.layout(bar.full_width + spare) == widened.layout(widened.full_width)
  }
}
