// What a move changed, which is all that Undo needs to know of it.
import ./figures { Figure }

// None means a strip in the tray, a place with no pencil mark, or a number with no sketch.
pub data Change<T> { was: T?, now: T? }

// Strips go by index, pencil marks by place and sketches by number. It says nothing of the seal.
pub data Changes {
  starts: Map<Int, Change<Int>> = Map(),
  pencil: Map<Int, Change<Figure>> = Map(),
  sketches: Map<Int, Change<List<Figure>>> = Map(),
}

pub fn Changes.is_empty(self) -> Bool {
  @starts.size == 0 and @pencil.size == 0 and @sketches.size == 0
}

// How two maps differ, at the keys from 0 up to, but not including, `end`.
pub fn between<T: Copy + Equal>(
  was: Map<Int, T>,
  now: Map<Int, T>,
  end: Size,
) -> Map<Int, Change<T>> {
  claim every key: Int {
    if 0 <= key < end and was.get(key) != now.get(key) {
      result.get(key) is some(change) and change.was == was.get(key) and change.now == now.get(key)
    } else {
      not result.has(key)
    }
  }

  var changed = Map<Int, Change<T>>()
  for key in 0..end {
    if was.get(key) != now.get(key) {
      changed[key] = Change { was: was.get(key), now: now.get(key) }
    }
  }

  changed
}

// Everything that was changed is still as the change left it.
pub fn are_intact<T: Equal>(changed: Map<Int, Change<T>>, current: Map<Int, T>) -> Bool {
  changed.all((key, change) => current.get(key) == change.now)
}

pub fn revert<T: Copy + Owned>(changed: Map<Int, Change<T>>, edit current: Map<Int, T>) {
  claim every key: Int {
    identical(
      current.get(key),
      if changed.get(key) is some(change) { change.was } else { (old current).get(key) },
    )
  }

  for key, change in changed {
    if change.was is some(value) { current[key] = value } else { _ = current.swap_remove(key) }
  }
}
