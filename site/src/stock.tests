import ./skeleton { Figure }

test "a stock hydra has heads one, two and three necks from its body" (seed: u32) {
  depths =
    Figure.at_rest(hydra_from(seed)).bones.filter(bone => bone.is_head).map(bone => bone.route.size)
  expect depths.has(1) and depths.has(2) and depths.max() == 3
}
