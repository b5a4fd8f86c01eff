// Rules that compare several calls, or follow from a call's claims. This file is only here for its
// proofs.
import ./ribbon { Bar, Button, Content, Group, Metrics, PlacedGroup }

pub proof fn narrowing_never_enlarges(bar: Bar, wide: Int, narrow: Int) {
  require narrow <= wide
  claim every at, group in bar.layout(narrow).groups {
    not has_grown(bar.layout(wide).groups[at].content, group.content)
  } by {
    bar.groups_only_shrink(bar.reductions_needed(wide), bar.reductions_needed(narrow), at)
  }
}

// This names the sizes, so that it doesn't rely on the ranks that the code compares.
spec fn has_grown(before: Content, after: Content) -> Bool {
  :buttons(now) = after else return false
  :buttons(earlier) = before else return true
  now.size != earlier.size or any at, button in now {
    (earlier[at].size is :small and button.size is not :small)
      or (earlier[at].size is :medium and button.size is :large)
  }
}

pub proof fn narrowing_never_widens_the_bar(bar: Bar, wide: Int, narrow: Int) {
  require narrow <= wide
  claim bar.layout(narrow).width <= bar.layout(wide).width

  spec less = bar.layout(narrow)
  spec more = bar.layout(wide)
  if narrow >= bar.full_width {
    narrower_groups_end_sooner(
      less.groups,
      more.groups,
      bar.given_metrics().group_gap,
      less.groups.size,
    )
  }
}

proof fn narrower_groups_end_sooner(
  less: [PlacedGroup],
  more: [PlacedGroup],
  gap: Int,
  count: Int,
) {
  require 0 <= count <= less.size and less.size == more.size
  require every at, group in less {
    group.bounds.width <= more[at].bounds.width
      and group.bounds.x == (if at == 0 { 0 } else { less[at - 1].bounds.right() + gap })
      and more[at].bounds.x == if at == 0 { 0 } else { more[at - 1].bounds.right() + gap }
  }

  claim if count > 0 {
    less[count - 1].bounds.right() <= more[count - 1].bounds.right()
  }

  if count > 0 { narrower_groups_end_sooner(less, more, gap, count - 1) }
}

// A button that keeps its size never gets wider, so stretching can't make a command larger either.
pub proof fn narrowing_never_widens_a_same_size_button(bar: Bar, wide: Int, narrow: Int) {
  require narrow <= wide
  claim every at, group in bar.layout(narrow).groups {
    not has_widened(bar.layout(wide).groups[at].content, group.content)
  }
}

spec fn has_widened(before: Content, after: Content) -> Bool {
  :buttons(now) = after else return false
  :buttons(earlier) = before else return true
  now.size != earlier.size or any at, button in now {
    button.size == earlier[at].size and button.bounds.width > earlier[at].bounds.width
  }
}

pub proof fn captions_never_come_back(bar: Bar, wide: Int, narrow: Int) {
  require narrow <= wide
  claim every at, group in bar.layout(narrow).groups {
    if bar.layout(wide).groups[at].caption is none { group.caption is none }
  } by {
    bar.groups_only_shrink(bar.reductions_needed(wide), bar.reductions_needed(narrow), at)
  }
}

// Every reduction is the layout for some width, and that's narrower than the layouts before it.
pub proof fn each_reduction_saves_width(bar: Bar, earlier: Int, at: Int) {
  require 0 <= at < bar.reductions.size

  spec width = bar.reductions[at].width
  claim bar.layout(width).width == width
  claim width < bar.layout(bar.full_width).width
  claim if 0 <= earlier < at { width < bar.layout(bar.reductions[earlier].width).width }
}

// A reduction's whole saving comes out of what a user sees of the group that it names.
pub proof fn each_reduction_shows(bar: Bar, at: Int) {
  require 0 <= at < bar.reductions.size

  spec group = bar.reductions[at].group
  spec wide = if at == 0 { bar.full_width } else { bar.reductions[at - 1].width }
  spec narrow = bar.reductions[at].width
  claim bar.layout(wide).groups[group].shown_width()
      - bar.layout(narrow).groups[group].shown_width()
    == wide - narrow

  bar.saving_is_its_groups(at)
}

pub proof fn fits_whenever_it_can(bar: Bar, available_width: Int) {
  claim bar.layout(available_width).width <= max(available_width, bar.min_width())
  claim bar.layout(available_width).width >= bar.min_width()
}

// If the layout for some other width would fit too, it has no fewer reductions than the one that's
// given. Unless it's stretched, it's no wider either.
pub proof fn wastes_no_room(bar: Bar, available_width: Int, other_width: Int) {
  claim if bar.layout(other_width).width <= available_width {
    bar.reductions_needed(other_width) >= bar.reductions_needed(available_width)
      and if other_width <= bar.full_width or bar.max_stretch() == 0 {
        bar.layout(other_width).width <= bar.layout(available_width).width
      }
  }
}

pub proof fn columns_are_short(bar: Bar, available_width: Int) {
  claim every at, placed in bar.layout(available_width).groups {
    if bar.groups()[at].starting_rows is none and placed.content is :buttons(buttons) {
      has_short_columns(buttons, bar.given_metrics().rows)
    }
  } by {
    tidy_columns_are_short(placed, bar.groups()[at], bar.given_metrics())
  }
}

proof fn tidy_columns_are_short(placed: PlacedGroup, group: Group, metrics: Metrics) {
  require placed.shows(group) and placed.is_tidy(group, metrics) and placed.bounds.y == 0
  claim if group.starting_rows is none and placed.content is :buttons(buttons) {
    has_short_columns(buttons, metrics.rows)
  }
}

// Of any `rows + 1` buttons, the last is wholly to the right of the first. A large button has
// nothing above or below it.
spec fn has_short_columns(buttons: [Button], rows: Int) -> Bool {
  every at, button in buttons {
    every earlier in 0..at {
      if at - earlier >= rows or button.size is :large or buttons[earlier].size is :large {
        buttons[earlier].bounds.right() <= button.bounds.x
      }
    }
  }
}
