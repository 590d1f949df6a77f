// Turns a slot's free windows into its unbroken stretches of free time.

import ../ovenslots { Window }

// Joins the windows that touch or overlap, so that a lot can stay across them, and so that no
// minute can be booked twice. The result is in order of time.
pub fn stretches(windows: [Window]) -> List<Window> {
  var joined = List<Window>()
  for window in windows.sorted_by(each => each.start) {
    if joined.last() is some(last) and window.start <= last.end {
      joined[joined.size - 1] = Window { start: last.start, end: max(last.end, window.end) }
    } else {
      joined.push(window)
    }
  }

  joined
}
