// A sequence of distinct ids, in which an id can be found from its position, and a position from
// its id, in logarithmic time.
//
// It's a binary tree whose nodes count their descendants. The same counts keep it balanced, by the
// rules in Hirai and Yamamoto's "Balancing weight-balanced trees".

part counted_tree_shape

// The tree's user chooses the ids. They should be small, since they index a list.
pub type Id = Size

// A subtree's weight is its size plus one. Only these two whole numbers keep every tree balanced.
const max_weight_ratio = 3
const double_rotation_ratio = 2

// An id that isn't in the tree has a node whose size is 0.
type Node { parent: Id? = none, left: Id? = none, right: Id? = none, size: Size = 0 }

pub type CountedTree {
  nodes: List<Node> = [],
  root: Id? = none,

  // These are only for proofs. The spans are indexed by id, as the nodes are.
  pub readonly ids: ProofOnly<List<Id>> = proof_only([]),
  spans: ProofOnly<List<Span>> = proof_only([]),
}

pub spec fn CountedTree.is_valid(self) -> Bool { @is_shaped() and @has_true_counts() }

pub spec fn CountedTree.contains(self, id: Int) -> Bool {
  0 <= id < @nodes.size and @nodes[id].size > 0
}

// An id's index in `ids`, if the tree contains it.
pub spec fn CountedTree.rank(self, id: Int) -> Int {
  if 0 <= id < @spans.size { @spans[id].here } else { 0 }
}

// Whether this is an earlier tree with one id added at a position.
pub spec fn CountedTree.adds_to(self, before: CountedTree, position: Int, id: Id) -> Bool {
  0 <= position <= before.ids.size
    and @ids == before.ids[..position] + [id] + before.ids[position..]
    and @contains(id)
    and @rank(id) == position
    and every other: Id {
      if other != id {
        rank = before.rank(other)
        @contains(other) == before.contains(other)
          and (not @contains(other) or @rank(other) == rank + Int(rank >= position))
      }
    }
}

// Whether this is an earlier tree with one id taken out.
pub spec fn CountedTree.takes_from(self, before: CountedTree, id: Id) -> Bool {
  position = before.rank(id)
  0 <= position < before.ids.size
    and @ids == before.ids.without(position)
    and not @contains(id)
    and every other: Id {
      if other != id {
        rank = before.rank(other)
        @contains(other) == before.contains(other)
          and (not @contains(other) or @rank(other) == rank - Int(rank > position))
      }
    }
}

pub fn CountedTree.new() -> CountedTree {
  claim result.is_valid() and result.ids.size == 0

  CountedTree {}
}

pub fn CountedTree.size(self) -> Int {
  claim if @is_valid() { result == @ids.size }

  @size_of(@root)
}

pub fn CountedTree.has(self, id: Id) -> Bool { id < @nodes.size and @nodes[id].size > 0 }

pub fn CountedTree.id_at(self, position: Int) -> Id {
  require 0 <= position < @size()
  proved require @is_valid()
  claim result == @ids[position]

  var link = @root, start = 0
  loop {
    invariant link is some(top)
      and @contains(top)
      and @spans[top].start == start <= position < @spans[top].end

    id = link else panic("the counts cover every position")
    node = @nodes[id]
    here = start + @size_of(node.left)
    if position == here { return id }
    if position < here {
      link = node.left
    } else {
      link = node.right
      start = here + 1
    }
  }
}

pub fn CountedTree.position_of(self, id: Id) -> Int {
  require @has(id)

  // A closure of partition_point's calls this, and a `proved require` can't be met there.
  claim if @is_valid() { result == @rank(id) }

  var child = id, position = @size_of(@nodes[id].left)
  while @nodes[child].parent is some(parent) {
    invariant if @is_valid() {
      @contains(child) and position == @rank(id) - @spans[child].start
    }

    if @nodes[parent].right == child { position += @nodes[parent].size - @nodes[child].size }
    child = parent
  }

  position
}

// Counts the ids that pass a test. All of those have to come before the ones that fail it.
pub fn CountedTree.partition_point(self, is_before: fn(Id) -> Bool) -> Int {
  proved require @is_valid()
  claim 0 <= result <= @ids.size
  claim result == 0 or is_before(@ids[result - 1])
  claim result == @ids.size or not is_before(@ids[result])

  var link = @root, passed = 0
  while link is some(id) {
    spec end = if link is some(top) { @spans[top].end } else { passed }

    invariant if link is some(top) { @contains(top) and @spans[top].start == passed }
    invariant 0 <= passed <= end <= @ids.size
    invariant passed == 0 or is_before(@ids[passed - 1])
    invariant end == @ids.size or not is_before(@ids[end])

    node = @nodes[id]
    if is_before(id) {
      passed += node.size - @size_of(node.right)
      link = node.right
    } else {
      link = node.left
    }
  }

  passed
}

pub fn CountedTree.insert(edit self, position: Int, id: Id) {
  require 0 <= position <= @size(), not @has(id)
  proved require @is_valid()
  claim @is_valid() and @adds_to(old self, position, id)

  var parent: Id? = none, link = @root, start = 0, is_left = false
  while link is some(next) {
    spec end = if link is some(top) { @spans[top].end } else { start }

    invariant start <= position <= end and @covers(link, parent, start, end)
    invariant @is_child_link(link, parent, is_left)
    invariant if parent is some(above) {
      if is_left { end == @rank(above) } else { start == @rank(above) + 1 }
    }

    node = @nodes[next]
    here = start + @size_of(node.left)
    parent = next
    is_left = position <= here
    if is_left {
      link = node.left
    } else {
      link = node.right
      start = here + 1
    }
  }

  @attach(id, parent, is_left, proof_only(position))
  @repair_from(parent)
}

pub fn CountedTree.remove(edit self, id: Id) {
  require @has(id)
  proved require @is_valid()
  claim @is_valid() and @takes_from(old self, id)

  node = @nodes[id]
  if node.left is none or node.right is none { return @splice_out(id) }

  // The next id has no left child, so it's easy to take out. Then it takes this one's place.
  successor = @id_at(@position_of(id) + 1)
  proof if node.right is some(right) { first_has_no_left(self, right) }
  @splice_out(successor)
  @substitute(id, successor)
}

fn CountedTree.size_of(self, link: Id?) -> Int {
  if link is some(id) { @nodes[id].size } else { 0 }
}

fn CountedTree.weight_of(self, link: Id?) -> Int { @size_of(link) + 1 }

// Adds a leaf. Its ancestors' counts are left for repair_from.
fn CountedTree.attach(edit self, id: Id, parent: Id?, is_left: Bool, position: ProofOnly<Int>) {
  proved require @is_valid() and not @contains(id) and @is_child_link(none, parent, is_left)
  proved require position == if parent is some(above) { @rank(above) + Int(not is_left) } else { 0 }
  claim @is_shaped() and @adds_up_except(parent) and (parent is not some(above) or @contains(above))
  claim @ids == (old @ids)[..position] + [id] + (old @ids)[position..]

  proof if @root is some(top) and 0 < position < @ids.size { gap_has_one_link(self, top, position) }
  @nodes.grow_to(id + 1, Node {})
  @nodes[id] = Node { parent, size: 1 }
  match parent {
    none => @root = id
    some(above) if is_left => @nodes[above].left = id
    some(above) => @nodes[above].right = id
  }

  @ids = proof_only(@ids[..position] + [id] + @ids[position..])
  @spans = proof_only(with_leaf(@spans, id, position))
}

// Removes a node that has at most one child.
fn CountedTree.splice_out(edit self, id: Id) {
  proved require @is_valid() and @contains(id)
  proved require @nodes[id].left is none or @nodes[id].right is none
  claim @is_valid() and @ids == (old @ids).without((old self).rank(id))
  claim @nodes.size == old @nodes.size

  node = @nodes[id]
  @replace_subtree(id, node.left else node.right)
  @nodes[id] = Node {}
  spec position = @rank(id)
  @ids = proof_only(@ids.without(position))
  @spans = proof_only(@spans.map(span => span.narrowed(position)))
  @repair_from(node.parent)
}

// Gives an id's position to one that isn't in the tree.
fn CountedTree.substitute(edit self, id: Id, newcomer: Id) {
  proved require @is_valid()
    and @contains(id)
    and newcomer < @nodes.size
    and not @contains(newcomer)
  claim @is_valid() and @ids == (old @ids).with_item_at((old self).rank(id), newcomer)

  node = @nodes[id]
  @replace_subtree(id, newcomer)
  @set_left(newcomer, node.left)
  @set_right(newcomer, node.right)
  @nodes[newcomer].size = node.size
  @nodes[id] = Node {}
  @ids = proof_only(@ids.with_item_at(@rank(id), newcomer))
  @spans = proof_only(@spans.with_item_at(newcomer, @spans[id]))
}

// Restores the counts and the balance, from a node that gained or lost a descendant up to the root.
fn CountedTree.repair_from(edit self, lowest: Id?) {
  proved require @is_shaped() and @adds_up_except(lowest)
  proved require if lowest is some(id) { @contains(id) }
  claim @is_valid() and @ids == old @ids and @nodes.size == old @nodes.size

  var link = lowest
  while link is some(id) {
    invariant @is_shaped()
      and @adds_up_except(link)
      and @ids == old @ids
      and @nodes.size == old @nodes.size
    invariant if link is some(stale) { @contains(stale) }

    link = @nodes[id].parent
    @recount(id)
    @rebalance(id)
  }

  proof counts_are_true(self)
}

fn CountedTree.recount(edit self, id: Id) {
  node = @nodes[id]
  @nodes[id].size = @size_of(node.left) + 1 + @size_of(node.right)
}

fn CountedTree.rebalance(edit self, id: Id) {
  proved require @is_shaped() and @contains(id) and @adds_up_except(@nodes[id].parent)
  claim @is_rearranged_from(old self) and @adds_up_except((old @nodes)[id].parent)

  node = @nodes[id]
  if node.left is some(left) and @outweighs(left, node.right) {
    @lift(left, inner: @nodes[left].right, outer: @nodes[left].left)
  } else if node.right is some(right) and @outweighs(right, node.left) {
    @lift(right, inner: @nodes[right].left, outer: @nodes[right].right)
  }
}

fn CountedTree.outweighs(self, id: Id, sibling: Id?) -> Bool {
  @weight_of(id) > max_weight_ratio * @weight_of(sibling)
}

// Evens out a node that outweighs its sibling. Its inner child is the one nearer to that sibling.
fn CountedTree.lift(edit self, heavy: Id, inner: Id?, outer: Id?) {
  spec top = (old @nodes)[heavy].parent else heavy
  proved require @is_shaped() and @contains(heavy) and @nodes[heavy].parent is not none
  proved require @adds_up_except(@nodes[top].parent)
  proved require inner == @nodes[heavy].left or inner == @nodes[heavy].right
  claim @is_rearranged_from(old self) and @adds_up_except((old @nodes)[top].parent)

  if inner is some(middle) and @weight_of(middle) >= double_rotation_ratio * @weight_of(outer) {
    @rotate_up(middle)
    @rotate_up(middle)
  } else {
    @rotate_up(heavy)
  }
}

// Puts a node above its parent, without changing the order of the ids.
fn CountedTree.rotate_up(edit self, id: Id) {
  spec above = (old @nodes)[id].parent else id
  proved require @is_shaped() and @contains(id) and @nodes[id].parent is not none
  proved require @adds_up(id) and @adds_up(above)
  claim @is_rearranged_from(old self) and @nodes[id].parent == (old @nodes)[above].parent
  claim every other in 0..@nodes.size {
    if @contains(other) and (old self).adds_up(Id(other)) { @adds_up(Id(other)) }
  }

  node = @nodes[id]
  parent = node.parent else panic("the root is never rotated up")
  prove @is_linked(id) and @is_linked(parent)
  prove if @nodes[parent].parent is some(top) { @is_linked(top) }
  @replace_subtree(parent, id)
  if @nodes[parent].left == id {
    @set_left(parent, node.right)
    @set_right(id, parent)
  } else {
    @set_right(parent, node.left)
    @set_left(id, parent)
  }

  @recount(parent)
  @recount(id)
  @spans = proof_only(rotated(@spans, id, parent))
  proof rotation_keeps_shape(old self, self, id, parent)
}

// Hangs another subtree, or nothing, where a node hangs now.
fn CountedTree.replace_subtree(edit self, id: Id, replacement: Id?) {
  match @nodes[id].parent {
    none => @set_root(replacement)
    some(parent) if @nodes[parent].left == id => @set_left(parent, replacement)
    some(parent) => @set_right(parent, replacement)
  }
}

fn CountedTree.set_root(edit self, link: Id?) {
  @root = link
  if link is some(id) { @nodes[id].parent = none }
}

fn CountedTree.set_left(edit self, parent: Id, link: Id?) {
  @nodes[parent].left = link
  if link is some(id) { @nodes[id].parent = parent }
}

fn CountedTree.set_right(edit self, parent: Id, link: Id?) {
  @nodes[parent].right = link
  if link is some(id) { @nodes[id].parent = parent }
}
