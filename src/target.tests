test "a match has the final particles in any order, and a lookalike has one more" {
  expect judge([2, 1, 2], [1, 2, 2]) == :exact
  expect judge([2, 3, 1], [1, 2]) == :lookalike(3)
  expect judge([2, 1, 2], [1, 2]) == :lookalike(2)
  expect judge([1, 2, 3, 3], [1, 2]) == :other
  expect judge([1, 1, 2], [1, 2, 2]) == :other
  expect judge([1], [1, 2]) == :other
}

test "a route is out of reach once it has two particles too many" {
  expect not is_out_of_reach(3, [1, 3], [1, 2])
  expect is_out_of_reach(4, [], [1, 2])
  expect is_out_of_reach(3, [3, 4], [1, 2])
  expect is_out_of_reach(3, [3, 3], [1, 2])
  expect is_out_of_reach(4, [1, 1, 1], [1, 2, 2])
}

type Kind = Int where 0 <= it <= 2

test "no part of a match or a lookalike is out of reach" (settled: List<Kind>, later: List<Kind>) {
  ends = (settled + later).map(kind => Int(kind))
  for undetected in 0..ends.size {
    final = ends[..undetected] + ends[undetected + 1..]
    expect not is_out_of_reach(ends.size, ends[..settled.size], final)
  }

  expect not is_out_of_reach(ends.size, ends[..settled.size], ends)
}
