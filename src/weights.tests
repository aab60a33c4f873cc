fn weights_of(take percents: List<Percent>) -> Weights {
  require percents.sum() == 100

  Weights { percents }
}

expect Weights.in_proportion([1, 1, 1]).percents == [33, 34, 33]
expect Weights.in_proportion([0, 3, 0, 1]).percents == [0, 75, 0, 25]
expect Weights.untied().with_new_bone().with_new_bone().percents == [100, 0]
expect weights_of([20, 30, 50]).without_bone(0, 2).percents == [30, 70]

test "the other bones keep their proportions" {
  expect weights_of([20, 20, 60, 0]).with_share(0, 60, 3).percents == [60, 10, 30, 0]
  expect weights_of([20, 20, 60, 0]).with_share(0, 0, 3).percents == [0, 25, 75, 0]
}

test "what's taken from a bone that had everything goes to the heir" {
  expect weights_of([100, 0, 0]).with_share(0, 70, 2).percents == [70, 0, 30]
}

test "each share is within one percent of its exact value" (first: u16, others: List<u16>) {
  var strengths = others.map(strength => Size(strength))
  strengths.push(Size(first) + 1)
  whole = strengths.sum()
  for bone, percent in Weights.in_proportion(strengths).percents {
    expect (percent * whole - 100 * strengths[bone]).abs() < whole
  }
}

test "giving one bone more never gives another more" (strengths: [u8; 4], percent: Percent) {
  before = Weights.in_proportion(strengths.map(strength => Size(strength) + 1))
  after = before.with_share(1, max(percent, before.percents[1]), 0)
  for other in [0, 2, 3] { expect after.percents[other] <= before.percents[other] }
}
