// Takes the recursion out of a trace, so that its depth can't split one bug into many.

// Drops whatever lies between a function's first and last frames, and keeps that function once.
// So `fail, walk, list, walk, object, walk, main` becomes `fail, walk, main`.
pub fn collapse<T: Key + Copy>(frames: [T]) -> List<T> {
  // No recursion is left.
  claim has_no_repeats(result)

  // The trace still begins where the error was thrown, and ends at the same caller.
  claim result.first() == frames.first() and result.last() == frames.last()

  // A trace with no recursion loses nothing, so two such traces are never merged.
  claim if has_no_repeats(frames) { result == frames }

  // What's kept comes from the stack, in the order of each function's last frame.
  claim every frame in result { frames.has(frame) }
  claim every j in 0..result.size {
    every i in 0..j {
      last_index(frames, result[i]) < last_index(frames, result[j])
    }
  }

  // No call is made up: the next function in the trace called this one in the stack.
  claim every i in 1..result.size {
    frames.get(last_index(frames, result[i - 1]) + 1) == result[i]
  }

  // The lemmas below compare two stacks through this.
  claim result == collapsed(frames)

  last_at = last_positions(frames)
  var kept = List<T>(), at = 0
  while at < frames.size {
    // With no recursion, nothing is jumped over.
    invariant if has_no_repeats(frames) { kept == frames[..at] }
    invariant kept + collapsed(frames[at..]) == collapsed(frames)
    invariant every frame in kept { 0 <= last_index(frames, frame) < at }
    invariant if kept.last() is some(frame) { last_index(frames, frame) == at - 1 }

    prove last_at[frames[at]] == last_index(frames, frames[at])
    kept.push(frames[at])
    at = last_at[frames[at]] + 1
  }

  kept
}

// Going round a cycle of calls more times gives the same trace, wherever the cycle is in the stack.
pub proof fn depth_is_ignored<T: Key + Copy>(
  shallow: [T],
  deep: [T],
  inner: [T],
  cycle: [T],
  outer: [T],
  more_times: Size,
) {
  require shallow == inner + cycle + outer
  require deep == inner + repeated(cycle, more_times) + cycle + outer

  claim collapse(deep) == collapse(shallow)

  if cycle.size > 0 and more_times > 0 {
    detour_is_dropped(inner, repeated(cycle, more_times), cycle + outer)
  }
}

// So does a recursion that takes any route from a function back to itself, as walking a tree does,
// unless that route also passes through one of the calls that follow the recursion.
pub proof fn route_is_ignored<T: Key + Copy>(
  shallow: [T],
  deep: [T],
  inner: [T],
  function: T,
  route: [T],
  outer: [T],
) {
  require shallow == inner + [function] + outer
  require deep == inner + [function] + route + [function] + outer
  require every frame in route { frame == function or not inner.has(frame) }

  claim collapse(deep) == collapse(shallow)

  detour_is_dropped(inner, [function] + route, [function] + outer)
}

// Firefox keeps this many frames, and other browsers fewer, unless the console asks for more.
const max_usual_frames = 128

// Finds the frames of the recursion that overflowed a stack, if they show one.
pub fn runaway_cycle<T: Key + Copy>(frames: [T]) -> [T]? {
  claim if result is some(cycle) {
    cycle.size > 0 and every frame in cycle { frames.has(frame) }
  }

  // The innermost frames may be calls that the cycle was making when the stack ran out.
  quarter = frames.size / 4
  outer = frames[quarter..]

  // A long stack may also reach the cycle's callers, which can have recursions of their own.
  if frames.size > max_usual_frames { return outermost_cycle(outer[..outer.size - quarter]) }

  // A long cycle needs all the frames to show itself.
  outermost_cycle(if only_repeats(outer) { outer } else { frames })
}

// Whether the frames are nothing but one cycle, at least twice over.
fn only_repeats<T: Equal>(frames: [T]) -> Bool {
  for period in 1..=frames.size / 2 {
    if frames[period..] == frames[..frames.size - period] { return true }
  }

  false
}

// Finds the frames of the outermost recursion, if there is one.
fn outermost_cycle<T: Key + Copy>(frames: [T]) -> [T]? {
  claim if result is some(cycle) {
    cycle.size > 0 and every frame in cycle { frames.has(frame) }
  }

  last_at = last_positions(frames)
  var cycles = List<(Size, Size)>()
  for at, frame in frames {
    if last_at[frame] > at { cycles.push((at, last_at[frame])) }
  }

  (start, end) = try cycles.max_by(cycle => cycle.1)
  frames[start..end]
}

pub spec fn has_no_repeats<T: Exact + Equal>(frames: [T]) -> Bool {
  every j in 0..frames.size {
    every i in 0..j { frames[i] != frames[j] }
  }
}

spec fn collapsed<T: Exact + Equal>(frames: [T]) -> [T] {
  first = frames.first() else return []
  [first] + collapsed(frames[last_index(frames, first) + 1..])
}

// This is -1 if the frame isn't there.
spec fn last_index<T: Exact + Equal>(frames: [T], frame: T) -> Int {
  claim -1 <= result < frames.size
  claim result == -1 or frames[result] == frame
  claim every later in result + 1..frames.size { frames[later] != frame }

  last = frames.last() else return -1
  if last == frame { frames.size - 1 } else { last_index(frames[..frames.size - 1], frame) }
}

spec fn repeated<T: Exact + Equal>(cycle: [T], times: Int) -> [T] {
  claim every frame in result { cycle.has(frame) }
  claim if times > 0 { result.first() == cycle.first() }

  if times <= 0 { [] } else { cycle + repeated(cycle, times - 1) }
}

// Each jump in `collapsed` lands on the same frame with the detour as without it.
proof fn detour_is_dropped<T: Exact + Equal>(inner: [T], detour: [T], outer: [T]) {
  require detour.size > 0 and detour.first() == outer.first()
  require every frame in inner { outer.has(frame) or not detour.has(frame) }
  decreases inner.size

  claim collapsed(inner + detour + outer) == collapsed(inner + outer)

  shallow = inner + outer
  first = shallow[0]
  last_index_of_join(inner + detour, outer, first)

  // If `outer` has it, both jumps land there, and what's left is the same.
  if not outer.has(first) {
    rest = inner[last_index(inner, first) + 1..]
    detour_is_dropped(rest, detour, outer)
  }
}

proof fn last_index_of_join<T: Exact + Equal>(left: [T], right: [T], frame: T) {
  claim last_index(left + right, frame)
    == if right.has(frame) { left.size + last_index(right, frame) } else { last_index(left, frame) }
}

fn last_positions<T: Key + Copy>(frames: [T]) -> Map<T, Size> {
  claim every i, frame in frames {
    result.get(frame) is some(last) and i <= last < frames.size and frames[last] == frame
  }

  var last_at = Map<T, Size>()
  for at, frame in frames { last_at[frame] = at }

  last_at
}

test "direct and mutual recursion collapse alike, at any depth" {
  cycle = each("w", "wl", "wlwo", "wlo").repeat(each(0..5))
  expect collapse("f{cycle}wm".bytes) == "fwm".bytes
}

test "separate recursions are each collapsed, and the calls between them stay" {
  expect collapse("aaabcdcdce".bytes) == "abce".bytes
}

test "a recursion that passes through the function that threw can leave a part of its route" {
  expect collapse("lwlwm".bytes) == "lwm".bytes
  expect collapse("lwlowm".bytes) == "lowm".bytes
}

test "the outermost cycle leaves out what called it and what it called" {
  expect outermost_cycle("ffwlwowm".bytes) == "wlwo".bytes
  expect outermost_cycle("fwm".bytes) is none
}

test "a cycle is found even if it only just fits in Firefox's 128 frames" {
  expect runaway_cycle(List.filled_by(128, at => at % 127))?.size == 127
}
