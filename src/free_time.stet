// Turns a slot's free windows into its unbroken stretches of free time.

import ../ovenslots { Window }
import ../rules { covers }

// The windows are in order of time, and no two of them touch.
pub spec fn are_apart(windows: [Window]) -> Bool {
  every i in 0..windows.size {
    every j in 0..i { windows[j].end < windows[i].start }
  }
}

// Joins the windows that touch or overlap, so that a lot can stay across them, and so that no
// minute can be booked twice. The result is in order of time.
pub fn stretches(windows: [Window]) -> List<Window> {
  claim are_apart(result)
  claim every minute: Int { covers(result, minute) == covers(windows, minute) }

  sorted = windows.sorted_by(each => each.start)
  var joined = List<Window>()
  for at, window in sorted {
    invariant every stretch in joined {
      every later in sorted[at..] { stretch.start <= later.start }
    }

    invariant every minute: Int { covers(joined, minute) == covers(sorted[..at], minute) }

    if joined.last() is some(last) and window.start <= last.end {
      joined[joined.size - 1] = Window { start: last.start, end: max(last.end, window.end) }
    } else {
      joined.push(window)
    }
  }

  joined
}
