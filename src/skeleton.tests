import ./helpers { fork }

expect Skeleton.new().joints().is_empty()
expect fork().joints().size == 6
expect fork().chain_to(:tip(4)) == [4, 2, 0]
expect fork().chain_to(:root).is_empty()
expect fork().branch_count(:tip(0)) == 2

test "removing a bone leaves the others on the joints that they had" {
  var skeleton = fork()
  skeleton.remove_leaf(3)
  skeleton.remove_leaf(1)
  expect skeleton.bones.map(bone => (skeleton.spot_of(bone.start), bone.tip))
    == [(spot(0, 0), spot(0, -30)), (spot(0, -30), spot(20, -30)), (spot(20, -30), spot(40, -30))]
}
