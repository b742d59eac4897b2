import ./geometry { Geometry }
import ./tree { WorkingTree, hole }

fn sealed_copy(edit forest: Forest, edit tree: WorkingTree) -> Link {
  _ = forest.seal(tree.root)
  tree.base = tree.root
  tree.root
}

fn compare(forest: Forest, before: Link, after: Link) -> Diff {
  diff(forest, before, after, proof_only(Positions { before: 1, after: 2 }))
}

fn Diff.addresses(self) -> List<Int> { @differences.map(difference => Int(difference.address)) }

test "one changed block costs one path, however full the volume is" {
  var forest = Forest.new(Geometry { block_size: 1, block_count: 1 << 15 }), tree = WorkingTree {}
  for address in 0..each(0, 1000, 1 << 15) { forest.write(edit tree, address, "a") }
  before = sealed_copy(edit forest, edit tree)
  forest.write(edit tree, 777, "b")
  after = sealed_copy(edit forest, edit tree)

  found = compare(forest, before, after)
  expect found.addresses() == [777] and found.branches_opened == 3
  expect compare(forest, after, after) == Diff {}
}

test "an edit that was undone costs nothing" {
  var forest = Forest.new(Geometry { block_size: 1, block_count: 1 << 15 }), tree = WorkingTree {}
  forest.write(edit tree, 5, "a")
  before = sealed_copy(edit forest, edit tree)
  forest.write(edit tree, 5, "b")
  forest.write(edit tree, 5, "a")
  after = sealed_copy(edit forest, edit tree)
  expect before != after and compare(forest, before, after) == Diff {}
}

test "a write and a hole are found at the two ends of the largest volume" {
  var forest = Forest.new(Geometry { block_size: 1, block_count: 1 << 60 }), tree = WorkingTree {}
  last = (1 << 60) - 1
  forest.write(edit tree, 0, "a")
  before = sealed_copy(edit forest, edit tree)
  forest.move(edit tree, 0, last, 1)
  after = sealed_copy(edit forest, edit tree)

  found = compare(forest, before, after)
  block = forest.block_at(before, 0)
  expect found.branches_opened == 1 + 2 * 11
  expect found.differences == [
    Difference { address: 0, before: block, after: hole },
    Difference { address: last, before: hole, after: block },
  ]
}
