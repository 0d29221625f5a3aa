// A sequence of distinct ids, in which an id can be found from its position, and a position from
// its id, in logarithmic time.
//
// It's a binary tree whose nodes count their descendants. The same counts keep it balanced, by the
// rules in Hirai and Yamamoto's "Balancing weight-balanced trees".

// The tree's user chooses the ids. They should be small, since they index a list.
pub type Id = Size

// A subtree's weight is its size plus one. Only these two whole numbers keep every tree balanced.
const max_weight_ratio = 3
const double_rotation_ratio = 2

// An id that isn't in the tree has a node whose size is 0.
type Node { parent: Id? = none, left: Id? = none, right: Id? = none, size: Int = 0 }

pub type CountedTree { nodes: List<Node> = [], root: Id? = none }

pub fn CountedTree.new() -> CountedTree { CountedTree {} }

pub fn CountedTree.size(self) -> Int { @size_of(@root) }

pub fn CountedTree.has(self, id: Id) -> Bool { id < @nodes.size and @nodes[id].size > 0 }

pub fn CountedTree.id_at(self, position: Int) -> Id {
  require 0 <= position < @size()

  var link = @root, start = 0
  loop {
    id = link else panic("the counts cover every position")
    node = @nodes[id]
    here = start + @size_of(node.left)
    if position == here { return id }
    if position < here {
      link = node.left
    } else {
      link = node.right
      start = here + 1
    }
  }
}

pub fn CountedTree.position_of(self, id: Id) -> Int {
  require @has(id)

  var child = id, position = @size_of(@nodes[id].left)
  while @nodes[child].parent is some(parent) {
    if @nodes[parent].right == child { position += @nodes[parent].size - @nodes[child].size }
    child = parent
  }

  position
}

// Counts the ids that pass a test. All of those have to come before the ones that fail it.
pub fn CountedTree.partition_point(self, is_before: fn(Id) -> Bool) -> Int {
  var link = @root, passed = 0
  while link is some(id) {
    node = @nodes[id]
    if is_before(id) {
      passed += node.size - @size_of(node.right)
      link = node.right
    } else {
      link = node.left
    }
  }

  passed
}

pub fn CountedTree.insert(edit self, position: Int, id: Id) {
  require 0 <= position <= @size(), not @has(id)

  var parent: Id? = none, link = @root, start = 0, is_left = false
  while link is some(next) {
    node = @nodes[next]
    here = start + @size_of(node.left)
    parent = next
    is_left = position <= here
    if is_left {
      link = node.left
    } else {
      link = node.right
      start = here + 1
    }
  }

  @attach(id, parent, is_left)
  @repair_from(parent)
}

pub fn CountedTree.remove(edit self, id: Id) {
  require @has(id)

  node = @nodes[id]
  if node.left is none or node.right is none { return @splice_out(id) }

  // The next id has no left child, so it's easy to take out. Then it takes this one's place.
  successor = @id_at(@position_of(id) + 1)
  @splice_out(successor)
  @substitute(id, successor)
}

fn CountedTree.size_of(self, link: Id?) -> Int {
  if link is some(id) { @nodes[id].size } else { 0 }
}

fn CountedTree.weight_of(self, link: Id?) -> Int { @size_of(link) + 1 }

// Adds a leaf. Its ancestors' counts are left for repair_from.
fn CountedTree.attach(edit self, id: Id, parent: Id?, is_left: Bool) {
  @nodes.grow_to(id + 1, Node {})
  @nodes[id] = Node { parent, size: 1 }
  match parent {
    none => @root = id
    some(above) if is_left => @nodes[above].left = id
    some(above) => @nodes[above].right = id
  }
}

// Removes a node that has at most one child.
fn CountedTree.splice_out(edit self, id: Id) {
  node = @nodes[id]
  @replace_subtree(id, node.left else node.right)
  @nodes[id] = Node {}
  @repair_from(node.parent)
}

// Gives an id's position to one that isn't in the tree.
fn CountedTree.substitute(edit self, id: Id, newcomer: Id) {
  node = @nodes[id]
  @replace_subtree(id, newcomer)
  @set_left(newcomer, node.left)
  @set_right(newcomer, node.right)
  @nodes[newcomer].size = node.size
  @nodes[id] = Node {}
}

// Restores the counts and the balance, from a node that gained or lost a descendant up to the root.
fn CountedTree.repair_from(edit self, lowest: Id?) {
  var link = lowest
  while link is some(id) {
    link = @nodes[id].parent
    @recount(id)
    @rebalance(id)
  }
}

fn CountedTree.recount(edit self, id: Id) {
  node = @nodes[id]
  @nodes[id].size = @size_of(node.left) + 1 + @size_of(node.right)
}

fn CountedTree.rebalance(edit self, id: Id) {
  node = @nodes[id]
  if node.left is some(left) and @outweighs(left, node.right) {
    @lift(left, inner: @nodes[left].right, outer: @nodes[left].left)
  } else if node.right is some(right) and @outweighs(right, node.left) {
    @lift(right, inner: @nodes[right].left, outer: @nodes[right].right)
  }
}

fn CountedTree.outweighs(self, id: Id, sibling: Id?) -> Bool {
  @weight_of(id) > max_weight_ratio * @weight_of(sibling)
}

// Evens out a node that outweighs its sibling. Its inner child is the one nearer to that sibling.
fn CountedTree.lift(edit self, heavy: Id, inner: Id?, outer: Id?) {
  if inner is some(middle) and @weight_of(middle) >= double_rotation_ratio * @weight_of(outer) {
    @rotate_up(middle)
    @rotate_up(middle)
  } else {
    @rotate_up(heavy)
  }
}

// Puts a node above its parent, without changing the order of the ids.
fn CountedTree.rotate_up(edit self, id: Id) {
  node = @nodes[id]
  parent = node.parent else panic("the root is never rotated up")
  @replace_subtree(parent, id)
  if @nodes[parent].left == id {
    @set_left(parent, node.right)
    @set_right(id, parent)
  } else {
    @set_right(parent, node.left)
    @set_left(id, parent)
  }

  @recount(parent)
  @recount(id)
}

// Hangs another subtree, or nothing, where a node hangs now.
fn CountedTree.replace_subtree(edit self, id: Id, replacement: Id?) {
  match @nodes[id].parent {
    none => @set_root(replacement)
    some(parent) if @nodes[parent].left == id => @set_left(parent, replacement)
    some(parent) => @set_right(parent, replacement)
  }
}

fn CountedTree.set_root(edit self, link: Id?) {
  @root = link
  if link is some(id) { @nodes[id].parent = none }
}

fn CountedTree.set_left(edit self, parent: Id, link: Id?) {
  @nodes[parent].left = link
  if link is some(id) { @nodes[id].parent = parent }
}

fn CountedTree.set_right(edit self, parent: Id, link: Id?) {
  @nodes[parent].right = link
  if link is some(id) { @nodes[id].parent = parent }
}
