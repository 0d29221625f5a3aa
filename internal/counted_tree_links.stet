// The nodes of a counted tree, and the steps that its edits are made of. The counts also keep the
// tree balanced, by the rules in Hirai and Yamamoto's "Balancing weight-balanced trees".

part of counted_tree

// A subtree's weight is its size plus one. Only these two whole numbers keep every tree balanced.
const max_weight_ratio = 3
const double_rotation_ratio = 2

// An id that isn't in the tree has a node whose size is 0.
type Node { parent: Id? = none, left: Id? = none, right: Id? = none, size: Size = 0 }

// This is a type of its own because it's invalid partway through an edit, as a CountedTree never
// is.
type Links {
  nodes: List<Node> = [],
  root: Id? = none,

  // These are only for proofs. The spans are indexed by id, as the nodes are.
  ids: ProofOnly<List<Id>> = proof_only([]),
  spans: ProofOnly<List<Span>> = proof_only([]),
}

fn Links.size_of(self, link: Id?) -> Int {
  if link is some(id) { @nodes[id].size } else { 0 }
}

fn Links.weight_of(self, link: Id?) -> Int { @size_of(link) + 1 }

// Adds a leaf. Its ancestors' counts are left for repair_from.
fn Links.attach(edit self, id: Id, parent: Id?, is_left: Bool, position: ProofOnly<Int>) {
  proved require @is_valid() and not @contains(id) and @is_child_link(none, parent, is_left)
  proved require position == if parent is some(above) { @rank(above) + Int(not is_left) } else { 0 }
  claim @is_shaped() and @adds_up_except(parent) and (parent is not some(above) or @contains(above))
  claim @ids == with_inserted(old @ids, position, id)
  claim if (old self).is_balanced() { @is_balanced_below(parent) } by {
    subtrees_have_parent(self, id)
  }

  proof if @root is some(top) and 0 < position < @ids.size { gap_has_one_link(self, top, position) }
  @nodes.grow_to(id + 1, Node {})
  @nodes[id] = Node { parent, size: 1 }
  match parent {
    none => @root = id
    some(above) if is_left => @nodes[above].left = id
    some(above) => @nodes[above].right = id
  }

  @ids = proof_only(with_inserted(@ids, position, id))
  @spans = proof_only(with_leaf(@spans, id, position))
}

// Removes a node that has at most one child.
fn Links.splice_out(edit self, id: Id) {
  proved require @is_valid() and @is_balanced() and @contains(id)
  proved require @nodes[id].left is none or @nodes[id].right is none
  claim @is_balanced()
  claim @is_valid() and @ids == (old @ids).without((old self).rank(id))
  claim @nodes.size == old @nodes.size
  claim never panics

  parent = @nodes[id].parent
  @detach(id)
  @repair_from(parent)
}

// Puts a node's only child, or nothing, in its place. Its ancestors are left for repair_from.
fn Links.detach(edit self, id: Id) {
  spec parent = (old @nodes)[id].parent
  proved require @is_valid() and @contains(id)
  proved require @nodes[id].left is none or @nodes[id].right is none
  claim @is_shaped() and @adds_up_except(parent) and (parent is not some(above) or @contains(above))
  claim @ids == (old @ids).without((old self).rank(id)) and @nodes.size == old @nodes.size
  claim if (old self).is_balanced() { @is_balanced_below(parent) } by {
    subtrees_have_parent(old self, id)
  }

  claim never panics

  prove @is_linked(id)
  node = @nodes[id]
  @replace_subtree(id, node.left else node.right)
  @nodes[id] = Node {}
  spec position = @rank(id)
  @ids = proof_only(@ids.without(position))
  @spans = proof_only(@spans.map(span => span.narrowed(position)))
}

// Gives an id's position to one that isn't in the tree.
fn Links.substitute(edit self, id: Id, newcomer: Id) {
  proved require @is_valid()
    and @contains(id)
    and newcomer < @nodes.size
    and not @contains(newcomer)
  claim @is_valid() and @ids == (old @ids).with_item_at((old self).rank(id), newcomer)
  claim if (old self).is_balanced() { @is_balanced() }
  claim never panics

  node = @nodes[id]
  @replace_subtree(id, newcomer)
  @set_left(newcomer, node.left)
  @set_right(newcomer, node.right)
  @nodes[newcomer].size = node.size
  @nodes[id] = Node {}
  @ids = proof_only(@ids.with_item_at(@rank(id), newcomer))
  @spans = proof_only(@spans.with_item_at(newcomer, @spans[id]))
}

// Restores the counts and the balance, from a node that gained or lost a descendant up to the root.
fn Links.repair_from(edit self, lowest: Id?) {
  proved require @is_shaped() and @adds_up_except(lowest)
  proved require if lowest is some(id) { @contains(id) }
  proved require @is_balanced_below(lowest)
  claim @is_balanced()
  claim @is_valid() and @ids == old @ids and @nodes.size == old @nodes.size
  claim never panics

  // No count can overflow, since there are no more ids than nodes.
  proof pigeonhole_in_range(@ids, id => Int(id), 0, @nodes.size)
  var link = lowest
  while link is some(id) {
    invariant @is_shaped()
      and @adds_up_except(link)
      and @ids == old @ids
      and @nodes.size == old @nodes.size
    invariant if link is some(stale) { @contains(stale) }
    invariant @is_balanced_below(link)
    decreases if link is some(stale) {
      @ids.size + 1 - (@spans[stale].end - @spans[stale].start)
    } else {
      0
    }

    prove @is_linked(id)
    proof if @nodes[id].left is some(left) { count_is_true(self, left, id) }
    proof if @nodes[id].right is some(right) { count_is_true(self, right, id) }
    prove @count_at(@nodes[id].left) + 1 + @count_at(@nodes[id].right) <= @nodes.size
    proof subtrees_have_parent(self, id)
    link = @nodes[id].parent
    @recount(id)
    @rebalance(id)
  }

  proof counts_are_true(self)
}

fn Links.recount(edit self, id: Id) {
  node = @nodes[id]
  @nodes[id].size = @size_of(node.left) + 1 + @size_of(node.right)
}

fn Links.rebalance(edit self, id: Id) {
  proved require @is_shaped() and @contains(id) and @adds_up_except(@nodes[id].parent)
  proved require @is_balanced_below(id)
  claim @has_evened_out(old self, id)
  claim @is_rearranged_from(old self) and @adds_up_except((old @nodes)[id].parent)
  claim if (old @nodes)[id].parent is some(above) { @spans[above] == (old @spans)[above] }
  claim never panics

  node = @nodes[id]
  prove @is_linked(id)
  proof if node.left is some(left) { count_is_true(self, left, node.parent) }
  proof if node.right is some(right) { count_is_true(self, right, node.parent) }
  if node.left is some(left) and @outweighs(left, node.right) {
    @lift(left, inner: @nodes[left].right, outer: @nodes[left].left)
  } else if node.right is some(right) and @outweighs(right, node.left) {
    @lift(right, inner: @nodes[right].left, outer: @nodes[right].right)
  }
}

fn Links.outweighs(self, id: Id, sibling: Id?) -> Bool {
  @weight_of(id) > max_weight_ratio * @weight_of(sibling)
}

// Evens out a node that outweighs its sibling. Its inner child is the one nearer to that sibling.
fn Links.lift(edit self, heavy: Id, inner: Id?, outer: Id?) {
  spec top = (old @nodes)[heavy].parent else heavy
  proved require @is_shaped() and @contains(heavy) and @nodes[heavy].parent is not none
  proved require @adds_up_except(@nodes[top].parent)
  proved require if @nodes[top].left == heavy {
    inner == @nodes[heavy].right
      and outer == @nodes[heavy].left
      and @spans[top].left_weight() > 3 * @spans[top].right_weight()
  } else {
    inner == @nodes[heavy].left
      and outer == @nodes[heavy].right
      and @spans[top].right_weight() > 3 * @spans[top].left_weight()
  }

  proved require @is_balanced_below(top)
  claim @has_evened_out(old self, top)
  claim @is_rearranged_from(old self) and @adds_up_except((old @nodes)[top].parent)
  claim if (old @nodes)[top].parent is some(above) { @spans[above] == (old @spans)[above] }
  claim never panics

  prove @is_linked(heavy) and @is_linked(top)
  proof if inner is some(child) { count_is_true(self, child, @nodes[top].parent) }
  proof if outer is some(child) { count_is_true(self, child, @nodes[top].parent) }
  prove @spans[heavy].is_balanced() and @spans[top].is_nearly_balanced()
  prove if inner is some(child) { @is_linked(child) and @spans[child].is_balanced() }
  if inner is some(middle) and @weight_of(middle) >= double_rotation_ratio * @weight_of(outer) {
    @rotate_up(middle)
    @rotate_up(middle)
  } else {
    @rotate_up(heavy)
  }
}

// Puts a node above its parent, without changing the order of the ids.
fn Links.rotate_up(edit self, id: Id) {
  spec above = (old @nodes)[id].parent else id
  proved require @is_shaped() and @contains(id) and @nodes[id].parent is not none
  proved require @adds_up(id) and @adds_up(above)
  claim @is_rearranged_from(old self) and @nodes[id].parent == (old @nodes)[above].parent
  claim @spans == rotated(old @spans, id, above)
  claim never panics
  claim every other in 0..@nodes.size {
    if @contains(other) and (old self).adds_up(Id(other)) { @adds_up(Id(other)) }
  }

  node = @nodes[id]
  parent = node.parent else panic("the root is never rotated up")
  prove @is_linked(id) and @is_linked(parent)
  prove if @nodes[parent].parent is some(top) { @is_linked(top) }
  @replace_subtree(parent, id)
  if @nodes[parent].left == id {
    @set_left(parent, node.right)
    @set_right(id, parent)
  } else {
    @set_right(parent, node.left)
    @set_left(id, parent)
  }

  @recount(parent)
  @recount(id)
  @spans = proof_only(rotated(@spans, id, parent))
  proof rotation_keeps_shape(old self, self, id, parent)
}

// Hangs another subtree, or nothing, where a node hangs now.
fn Links.replace_subtree(edit self, id: Id, replacement: Id?) {
  match @nodes[id].parent {
    none => @set_root(replacement)
    some(parent) if @nodes[parent].left == id => @set_left(parent, replacement)
    some(parent) => @set_right(parent, replacement)
  }
}

fn Links.set_root(edit self, link: Id?) {
  @root = link
  if link is some(id) { @nodes[id].parent = none }
}

fn Links.set_left(edit self, parent: Id, link: Id?) {
  @nodes[parent].left = link
  if link is some(id) { @nodes[id].parent = parent }
}

fn Links.set_right(edit self, parent: Id, link: Id?) {
  @nodes[parent].right = link
  if link is some(id) { @nodes[id].parent = parent }
}
