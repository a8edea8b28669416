part of walk

proof fn going_straight<S: Keys>(keys: S, last: Int) {
  require is_walkable(keys, false), -1 <= last < keys.size()
  claim is_successor(keys, last, if last + 1 < keys.size() { last + 1 } else { none })

  if last + 1 < keys.size() { keys_are_in_line(keys, false, max(last, 0), last + 1) }
}

// What's still to come after a run's last item is all that's at lower positions than the run.
proof fn leaving_a_run<S: Keys>(keys: S, walk: Walk, last: Int) {
  require walk.is_after(keys, last), walk.step is :back | :far_back
  claim if last >= 0 {
    every other in 0..keys.size() {
      is_pending(keys, item_of(keys, last), other) == (other < walk.run_start)
    }
  }

  claim if walk.run_start == 0 { is_successor(keys, last, none) }

  if last >= 0 {
    prove every other in 0..keys.size() {
      is_pending(keys, item_of(keys, last), other) == (other < walk.run_start)
    } by {
      if other < walk.run_start {
        keys_fall(keys, other, walk.run_start - 1, last)
      } else if other <= last {
        // It's in the same run, so it ties with the last item and came before it.
        keys_fall(keys, walk.run_start, other, last)
      } else {
        keys_fall(keys, last, last + 1, other)
      }
    }
  }
}

proof fn entering_a_run<S: Keys>(keys: S, walk: Walk, last: Int, start: Size) {
  require walk.is_after(keys, last), walk.step is :back | :far_back
  require starts_run(keys, start, walk.run_start - 1)
  claim is_successor(keys, last, start)
  claim are_tied(keys, start, start + 1) == (start + 1 < walk.run_start)
  claim starts_run(keys, start, start)

  spec far = walk.run_start - 1 - u64(walk.run_start - 1).bit_width()
  claim if walk.step == :far_back { start <= far }

  // An item that ties with the run's last can't be stored before the run's start.
  if walk.step == :far_back and far < start { keys_fall(keys, far, start - 1, walk.run_start - 1) }
  leaving_a_run(keys, walk, last)
  if start + 1 < walk.run_start { keys_fall(keys, start, start + 1, walk.run_start - 1) }
  prove every other in 0..walk.run_start { not comes_after(keys, other, start) } by {
    if other < start {
      keys_fall(keys, other, start - 1, start)
    } else {
      keys_fall(keys, start, other, walk.run_start - 1)
    }
  }
}

proof fn keys_fall<S: Keys>(keys: S, a: Int, b: Int, c: Int) {
  require is_walkable(keys, true), 0 <= a <= b <= c < keys.size()
  claim keys.is_row(a) and keys.is_row(b) and keys.is_row(c)
  claim if keys.is_backward() {
    keys.key(a) <= keys.key(b) <= keys.key(c)
  } else {
    keys.key(c) <= keys.key(b) <= keys.key(a)
  }
}

proof fn keys_are_in_line<S: Keys>(keys: S, is_opposite: Bool, a: Int, b: Int) {
  require is_walkable(keys, is_opposite), 0 <= a <= b < keys.size()
  claim keys.is_row(a) and keys.is_row(b)
  claim if keys.is_backward() == is_opposite {
    keys.key(a) <= keys.key(b)
  } else {
    keys.key(b) <= keys.key(a)
  }
}
