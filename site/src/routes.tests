test "a cut moves up only the later forks of its own joint" {
  expect route_after_cut([1, 1, 5], [1, 2]) == some([1, 1, 5].list())
  expect route_after_cut([1, 3, 5], [1, 2]) == some([1, 2, 5].list())
  expect route_after_cut([1, 2], [1, 2]) is none
  expect route_after_cut([0, 3], [1, 2]) == some([0, 3].list())
  expect route_after_cut([1], [1, 2]) == some([1].list())
  expect route_after_cut([2, 0], [1]) == some([1, 0].list())
}
