// Finds the narrowest way to break a row group's strips into rows, without changing their order.
//
// If strips can fit within a width at all, they do so when each row takes as many as it can. So the
// search is for the least width at which that works. Each list of choices here has one for each
// strip.
import ./description { Length, RowCount }
import ./runs { Choice }

// Returns the position of the strip that starts each row after the first.
pub fn narrowest_breaks(chosen: [Choice], rows: RowCount, gap: Length) -> List<Int> {
  proved require have_widths(chosen)
  claim never panics
  claim result.size < rows

  limit = least_width(chosen, rows, gap)
  var breaks = List<Int>(), end = 0
  for _ in 1..rows {
    end = row_end(chosen, end, limit, gap)
    if end < chosen.size { breaks.push(end) }
  }

  breaks
}

// Returns choices that make as narrow a block as `least` does, but stay as they're `shown` wherever
// they can. `due` has the positions of those that may differ, and the last has the first claim.
pub fn keep_labels(
  shown: [Choice],
  least: [Choice],
  due: [Int],
  rows: RowCount,
  gap: Length,
) -> List<Choice> {
  proved require have_widths(shown) and have_widths(least) and shown.size == least.size
  proved require every at in due { 0 <= at < least.size }
  claim never panics
  claim result.size == least.size
  claim every at, choice in result { choice == shown[at] or choice == least[at] }

  limit = least_width(least, rows, gap)
  var chosen = copy least
  for at in reverse due {
    if shown[at] == least[at] { continue }
    chosen[at] = shown[at]
    if not fit_within(limit, chosen, rows, gap) { chosen[at] = least[at] }
  }

  chosen
}

fn least_width(chosen: [Choice], rows: RowCount, gap: Length) -> Int {
  proved require have_widths(chosen)

  var low = 0, high = Int.max_value()
  while low < high {
    decreases high - low

    middle = low + (high - low) / 2
    if fit_within(middle, chosen, rows, gap) { high = middle } else { low = middle + 1 }
  }

  low
}

pub fn fit_within(limit: Int, chosen: [Choice], rows: RowCount, gap: Length) -> Bool {
  proved require have_widths(chosen)

  var end = 0
  for _ in 0..rows { end = row_end(chosen, end, limit, gap) }
  end == chosen.size
}

// Returns the position of the first strip that a row from `start` has no room for.
fn row_end(chosen: [Choice], start: Int, limit: Int, gap: Length) -> Int {
  proved require have_widths(chosen) and start >= 0
  claim result >= 0

  var room = limit
  for at in start..chosen.size {
    if chosen[at].width > room { return at }
    room = room - chosen[at].width - gap
  }

  chosen.size
}

pub spec fn have_widths(chosen: [Choice]) -> Bool {
  every choice in chosen { choice.width >= 0 }
}
