// Finds the narrowest way to break a row group's strips into rows, without changing their order.
//
// If strips can fit within a width at all, they do so when each row takes as many as it can. So the
// search is for the least width at which that works.
import ./description { Length, RowCount }
import ./runs { Choice }

// Returns the position of the strip that starts each row after the first.
pub fn narrowest_breaks(strips: [Choice], rows: RowCount, gap: Length) -> List<Int> {
  proved require have_widths(strips)
  claim never panics
  claim result.size < rows

  limit = least_width(strips, rows, gap)
  var breaks = List<Int>(), end = 0
  for _ in 1..rows {
    end = row_end(strips, end, limit, gap)
    if end < strips.size { breaks.push(end) }
  }

  breaks
}

// Returns strips that make as narrow a block as `least` does, but stay as they're `shown` wherever
// they can. `due` has the positions of those that may differ, and the last has the first claim.
pub fn keep_labels(
  shown: [Choice],
  least: [Choice],
  due: [Int],
  rows: RowCount,
  gap: Length,
) -> List<Choice> {
  proved require have_widths(shown) and have_widths(least) and shown.size == least.size
  proved require every at in due { 0 <= at < least.size }
  claim never panics
  claim result.size == least.size
  claim every at, strip in result { strip == shown[at] or strip == least[at] }

  limit = least_width(least, rows, gap)
  var strips = copy least
  for at in reverse due {
    if shown[at] == least[at] { continue }
    strips[at] = shown[at]
    if not fit_within(limit, strips, rows, gap) { strips[at] = least[at] }
  }

  strips
}

fn least_width(strips: [Choice], rows: RowCount, gap: Length) -> Int {
  proved require have_widths(strips)

  var low = 0, high = Int.max_value()
  while low < high {
    decreases high - low

    middle = low + (high - low) / 2
    if fit_within(middle, strips, rows, gap) { high = middle } else { low = middle + 1 }
  }

  low
}

pub fn fit_within(limit: Int, strips: [Choice], rows: RowCount, gap: Length) -> Bool {
  proved require have_widths(strips)

  var end = 0
  for _ in 0..rows { end = row_end(strips, end, limit, gap) }
  end == strips.size
}

// Returns the position of the first strip that a row from `start` has no room for.
fn row_end(strips: [Choice], start: Int, limit: Int, gap: Length) -> Int {
  proved require have_widths(strips) and start >= 0
  claim result >= 0

  var room = limit
  for at in start..strips.size {
    if strips[at].width > room { return at }
    room = room - strips[at].width - gap
  }

  strips.size
}

pub spec fn have_widths(strips: [Choice]) -> Bool {
  every strip in strips { strip.width >= 0 }
}
