#!/bin/sh
# A release only proves the package's claims that its program reaches. This program makes every
# call, and has claims that rest on the package's, so it needs the proofs that any other would.
set -eu
. test/programs.sh

new_program every_call <<'END'
import local/ribbon { Bar, Command, Group, Layout, Metrics, PositiveLength }
import random

fn bar_of(groups: [Group], metrics: Metrics) -> Bar {
  require groups.sum(group => group.commands.size + 1) <= 1_000_000_000
  claim never panics
  claim terminates
  claim succeeds == every group in groups { group.is_valid() }
  claim if succeeds { result.groups() == groups and result.given_metrics() == metrics }

  Bar.new(groups, metrics)
}

fn fitted(bar: Bar, width: Int) -> Layout {
  claim never panics
  claim result.width <= max(width, bar.min_width())
  claim result.groups.size == bar.groups().size
  claim every at, placed in result.groups {
    placed.shows(bar.groups()[at])
      and placed.is_tidy(bar.groups()[at], bar.given_metrics())
      and placed.has_no_slack(bar.groups()[at], bar.given_metrics())
      and (if width >= bar.full_width { placed.is_full(bar.groups()[at]) })
      and (if width <= bar.full_width { placed.takes_its_share(bar.groups()[at], 0) })
      and if width <= bar.min_width() { placed.shown_width() <= bar.groups()[at].menu_width }
  }

  bar.layout(width)
}

fn draw_width(edit rng: random.Rng) -> PositiveLength? {
  if rng.below(4) == 0 { none } else { 1 + rng.below(90) }
}

fn draw_group(edit rng: random.Rng) -> Group {
  commands = List.filled_by(rng.below(7), at => Command {
    id: "{at}",
    large: draw_width(edit rng),
    medium: draw_width(edit rng),
    small: draw_width(edit rng),
    widest: rng.below(200),
    importance: rng.below(3),
    linked_to_previous: at > 0 and rng.below(4) == 0,
  })

  Group {
    id: "group",
    commands,
    menu_width: 1 + rng.below(60),
    caption_width: if rng.below(2) == 0 { none } else { rng.below(120) },
    starting_rows: if rng.below(2) == 0 { none } else { 1 + rng.below(3) },
  }
}

fn print_layout(layout: Layout) {
  Console.print("{layout.width} by {layout.height}")
  for group in layout.groups {
    Console.print("group at {group.bounds}")
    if group.caption is some(bounds) { Console.print("caption at {bounds}") }
    match group.content {
      :buttons(buttons) => for button in buttons {
        Console.print("{button.size.name} {button.id} at {button.bounds}")
      }
      :menu(menu) => Console.print("menu of {menu.commands} at {menu.button}")
    }
  }
}

fn main() {
  var rng = random.new(1)
  for _ in 0..500 {
    groups = List.filled_by(rng.below(4), _ => draw_group(edit rng))
    bar = bar_of(groups, Metrics { rows: 1 + rng.below(3) }) catch refusal {
      Console.print("{refusal}")
      continue
    }

    Console.print("{bar.full_width} {bar.min_width()} {bar.height} {bar.reductions}")
    for width in 0..bar.full_width + 200 by 50 {
      Console.print("{width} needs {bar.reductions_needed(width)}")
      print_layout(fitted(bar, width))
    }
  }
}
END

for call in $(sed -n 's/^pub fn [A-Za-z]*\(\.[a-z_]*(\).*/\1/p' "$package/ribbon.stet"); do
  grep -qF "$call" src/main.stet || fail "the program has to call $call) too"
done

# This gives up sooner than a release does, so it fails while a proof is only getting too long.
stet prove > ../log 2>&1 || fail "$(cat ../log)"

release
out/main > ../answers
expect_output < ../answers
