// Takes the recursion out of a trace, so that its depth can't split one bug into many.

// Drops whatever lies between a function's first and last frames, and keeps that function once.
// So `fail, walk, list, walk, object, walk, main` becomes `fail, walk, main`.
pub fn collapse<T: Key + Copy>(frames: [T]) -> List<T> {
  // No recursion is left.
  claim has_no_repeats(result)

  // The trace still begins where the error was thrown, and ends at the same caller.
  claim result.first() == frames.first() and result.last() == frames.last()

  // A trace with no recursion loses nothing, so two such traces are never merged.
  claim if has_no_repeats(frames) { result == frames }

  last_at = last_positions(frames)
  var kept = List<T>(), at = 0
  while at < frames.size {
    invariant every later in at..frames.size { not kept.has(frames[later]) }
    invariant if has_no_repeats(frames) { kept == frames[..at] }

    kept.push(frames[at])
    at = last_at[frames[at]] + 1
  }

  kept
}

// Finds the frames of the outermost recursion, if there is one.
pub fn outermost_cycle<T: Key + Copy>(frames: [T]) -> [T]? {
  last_at = last_positions(frames)
  var cycles = List<(Size, Size)>()
  for at, frame in frames {
    if last_at[frame] > at { cycles.push((at, last_at[frame])) }
  }

  (start, end) = try cycles.max_by(cycle => cycle.1)
  frames[start..end]
}

spec fn has_no_repeats<T: Exact + Equal>(frames: [T]) -> Bool {
  every j in 0..frames.size {
    every i in 0..j { frames[i] != frames[j] }
  }
}

fn last_positions<T: Key + Copy>(frames: [T]) -> Map<T, Size> {
  claim every i, frame in frames {
    result.get(frame) is some(last) and i <= last < frames.size and frames[last] == frame
  }

  var last_at = Map<T, Size>()
  for at, frame in frames { last_at[frame] = at }

  last_at
}

test "direct and mutual recursion collapse alike, at any depth" {
  cycle = each("w", "wl", "wlwo", "wlo").repeat(each(0..5))
  expect collapse("f{cycle}wm".bytes) == "fwm".bytes
}

test "separate recursions are each collapsed, and the calls between them stay" {
  expect collapse("aaabcdcdce".bytes) == "abce".bytes
}

test "the outermost cycle leaves out what called it and what it called" {
  expect outermost_cycle("ffwlwowm".bytes) == "wlwo".bytes
  expect outermost_cycle("fwm".bytes) is none
}
