fn poses_of(levels: [Int]) -> List<(Int, Int, Int)> {
  heights = levels.filter_map(level => Height.of(F64(level)))
  find(heights).map(pose => (pose.step, pose.left_reach, pose.right_reach))
}

test "each dip is found, with the way to the crest on either side" {
  expect poses_of([5, 3, 1, 4, 2, 3, 4, 6]) == [(2, 3, 1), (4, 1, 3)]
}

test "a dip across the ends of the turn is listed once" {
  expect poses_of([1, 2, 3, 2]) == [(0, 2, 2)]
  expect poses_of([1, 2, 3, 1]) == [(3, 1, 3)]
}

test "a wheel has no stable pose, and nor has a level stretch or a ledge" {
  expect poses_of([]).is_empty()
  expect poses_of([4, 4, 4, 4]).is_empty()
  expect poses_of([3, 1, 1, 1, 3]).is_empty()
  expect poses_of([5, 3, 3, 1, 4]) == [(3, 3, 2)]
}

type Level = Int where 0 <= it <= 4

test "starting the turn a step later finds the same poses" (first: Level, rest: List<Level>) {
  others = rest.map(level => Int(level))
  shifted = poses_of(others + [Int(first)])
    .map(((step, left, right)) => ((step + 1) % (rest.size + 1), left, right))
  expect shifted.sorted() == poses_of([Int(first)] + others)
}
