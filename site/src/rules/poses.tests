// The next turn starts lower than this one by `fall`.
fn poses_of(levels: [Int], fall: Int = 0) -> List<(Int, Int, Int)> {
  ends = levels.map(level => level) + levels[..min(1, levels.size)].map(first => first - fall)
  find(ends.filter_map(level => Level.of(F64(level))))
    .map(pose => (pose.step, pose.left_reach, pose.right_reach))
}

test "each dip is found, with the way to the crest on either side" {
  expect poses_of([5, 3, 1, 4, 2, 3, 4, 6]) == [(2, 3, 1), (4, 1, 3)]
}

test "a dip across the ends of the turn is listed once" {
  expect poses_of([1, 2, 3, 2]) == [(0, 2, 2)]
  expect poses_of([1, 2, 3, 1]) == [(3, 1, 3)]
}

test "a wheel has no stable pose, and nor has a level stretch or a ledge" {
  expect poses_of([]).is_empty()
  expect poses_of([4, 4, 4, 4]).is_empty()
  expect poses_of([3, 1, 1, 1, 3]).is_empty()
  expect poses_of([5, 3, 3, 1, 4]) == [(3, 3, 2)]
}

test "on a slope, the step between the two ends of the list is neither a dip nor a crest" {
  expect poses_of([8, 6, 4, 2], fall: 8).is_empty()
  expect poses_of([2, 4, 6, 8], fall: -8).is_empty()
  expect poses_of([8, 5, 6, 3], fall: 6) == [(1, 3, 1)]
  expect poses_of([8, 9, 6, 3], fall: 6) == [(0, 3, 1)]
}

type SmallLevel = Int where 0 <= it <= 4

test "starting the turn a step later finds the same poses" (
  first: SmallLevel,
  rest: List<SmallLevel>,
  drop: SmallLevel,
) {
  fall = each(0, Int(drop), -drop)
  others = rest.map(level => Int(level))
  shifted = poses_of(others + [first - fall], fall: fall)
    .map(((step, left, right)) => ((step + 1) % (rest.size + 1), left, right))
  expect shifted.sorted() == poses_of([Int(first)] + others, fall: fall)
}
