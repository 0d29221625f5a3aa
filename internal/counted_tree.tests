// Checks the links, the counts and the balance below a node, and returns the ids there in order.
fn checked_ids(tree: CountedTree, link: Id?, parent: Id?) -> List<Id> {
  id = link else return []
  node = tree.links.nodes[id]
  left = checked_ids(tree, node.left, id)
  right = checked_ids(tree, node.right, id)
  expect node.parent == parent and node.size == left.size + 1 + right.size
  expect left.size + 1 <= 3 * (right.size + 1) and right.size + 1 <= 3 * (left.size + 1)
  left + [id] + right
}

fn expect_sequence(tree: CountedTree, ids: [Id]) {
  expect checked_ids(tree, tree.links.root, none) == ids and tree.size() == ids.size
  expect tree.links.nodes.count(node => node.size > 0) == ids.size
  for position, id in ids {
    expect tree.has(id) and tree.id_at(position) == id and tree.position_of(id) == position
  }
}

type Picks = List<u8> where it.size <= 256

test "ids can be inserted anywhere" (picks: Picks) {
  var tree = CountedTree.new(), model = List<Id>()
  for id, pick in picks {
    position = Int(pick) % (model.size + 1)
    expect not tree.has(id)
    tree.insert(position, id)
    model.insert(position, id)
    expect_sequence(tree, model)
  }
}

test "it stays balanced when every insert is at the front, in the middle or at the back" {
  halves = each(0, 1, 2)
  var tree = CountedTree.new(), model = List<Id>()
  for id in 0..200 {
    position = model.size * halves / 2
    tree.insert(position, id)
    model.insert(position, id)
    expect_sequence(tree, model)
  }
}

test "an id can be removed from anywhere, and inserted again" (picks: Picks) {
  var tree = CountedTree.new(), model = List<Id>()
  for step, pick in picks {
    id = Int(pick) % 64
    if model.find(id) is some(position) {
      tree.remove(id)
      model.remove(position)
      expect not tree.has(id)
    } else {
      position = step * Int(pick) % (model.size + 1)
      tree.insert(position, id)
      model.insert(position, id)
    }

    expect_sequence(tree, model)
  }
}

test "it stays balanced while it's emptied from the front, the middle or the back" {
  halves = each(0, 1, 2)
  var tree = CountedTree.new(), model = List.filled_by(200, id => Id(id))
  for id in model { tree.insert(id, id) }
  while not model.is_empty() {
    tree.remove(model.remove((model.size - 1) * halves / 2))
    expect_sequence(tree, model)
  }
}

test "partition_point counts the ids that pass" {
  var tree = CountedTree.new()
  for id in 0..20 {
    for limit in 0..=id { expect tree.partition_point(other => other < limit) == limit }
    tree.insert(id, id)
  }
}
