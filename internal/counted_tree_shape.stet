// What it means for a counted tree to be valid, and the lemmas about that. None of it is compiled.
//
// Following links would need a lemma for each kind of edit. So the tree keeps, for proofs only, its
// ids in order and the span of each subtree, and each node only has to agree with its neighbors.

part of counted_tree

// A subtree holds the positions in start..end, and its top node is at the position `here`.
spec data Span { start: Int = 0, here: Int = 0, end: Int = 0 }

spec fn Links.is_valid(self) -> Bool { @is_shaped() and @has_true_counts() }

spec fn Links.contains(self, id: Int) -> Bool { 0 <= id < @nodes.size and @nodes[id].size > 0 }

// An id's index in `ids`, if it's there.
spec fn Links.rank(self, id: Int) -> Int {
  if 0 <= id < @spans.size { @spans[id].here } else { 0 }
}

// The links agree with the ids and the spans. This leaves out the counts, which an edit mends last.
spec fn Links.is_shaped(self) -> Bool {
  @spans.size == @nodes.size
    and @covers(@root, none, 0, @ids.size)
    and (every id in 0..@nodes.size {
      if @contains(id) { @is_linked(Id(id)) }
    })
    and every position, id in @ids { @contains(id) and @spans[id].here == position }
}

spec fn Links.is_linked(self, id: Id) -> Bool {
  require id < @nodes.size, @spans.size == @nodes.size

  node = @nodes[id]
  span = @spans[id]
  0 <= span.start <= span.here < span.end <= @ids.size
    and @ids[span.here] == id
    and @covers(node.left, id, span.start, span.here)
    and @covers(node.right, id, span.here + 1, span.end)
    and match node.parent {
      none => @root == id
      some(parent) =>
        @contains(parent) and (@nodes[parent].left == id or @nodes[parent].right == id)
    }
}

// Whether a link from this parent leads to a subtree of exactly these positions.
spec fn Links.covers(self, link: Id?, parent: Id?, start: Int, end: Int) -> Bool {
  require @spans.size == @nodes.size

  id = link else return start == end
  @contains(id)
    and @nodes[id].parent == parent
    and @spans[id].start == start
    and @spans[id].end == end
}

spec fn Links.has_true_counts(self) -> Bool {
  require @spans.size == @nodes.size

  every id in 0..@nodes.size {
    if @contains(id) { @nodes[id].size == @spans[id].end - @spans[id].start }
  }
}

// Each count, apart from the stale one, is one more than the sum of its children's.
spec fn Links.adds_up_except(self, stale: Id?) -> Bool {
  every id in 0..@nodes.size {
    if @contains(id) and stale != Id(id) { @adds_up(Id(id)) }
  }
}

spec fn Links.adds_up(self, id: Id) -> Bool {
  require id < @nodes.size

  @nodes[id].size == @count_at(@nodes[id].left) + 1 + @count_at(@nodes[id].right)
}

spec fn Links.count_at(self, link: Id?) -> Int {
  if link is some(id) and id < @nodes.size { @nodes[id].size } else { 0 }
}

// Whether this is the link on one side of a parent, or else the link to the root.
spec fn Links.is_child_link(self, link: Id?, parent: Id?, is_left: Bool) -> Bool {
  above = parent else return link == @root
  @contains(above) and link == if is_left { @nodes[above].left } else { @nodes[above].right }
}

spec fn Links.is_rearranged_from(self, before: Links) -> Bool {
  @is_shaped()
    and @ids == before.ids
    and @nodes.size == before.nodes.size
    and every id in 0..@nodes.size { @contains(id) == before.contains(id) }
}

// The spans after a leaf is added at a position.
spec fn with_leaf(spans: [Span], leaf: Id, position: Int) -> List<Span> {
  range_list(0, max(spans.size, leaf + 1)).map(id => {
    if id == leaf {
      return Span { start: position, here: position, end: position + 1 }
    }

    (spans.get(id) else Span {}).widened(position)
  })
}

// The spans after a node is put above its parent.
spec fn rotated(spans: [Span], id: Id, parent: Id) -> List<Span> {
  require id < spans.size, parent < spans.size

  whole = spans[parent]
  here = spans[id].here
  rest = if here < whole.here {
    Span { ..whole, start: here + 1 }
  } else {
    Span { ..whole, end: here }
  }

  spans.with_item_at(id, Span { ..whole, here }).with_item_at(parent, rest)
}

// The span after an id is inserted at a position.
spec fn Span.widened(self, position: Int) -> Span {
  Span {
    start: @start + Int(@start > position),
    here: @here + Int(@here >= position),
    end: @end + Int(@end >= position),
  }
}

// The span after the id at a position is removed.
spec fn Span.narrowed(self, position: Int) -> Span {
  Span {
    start: @start - Int(@start > position),
    here: @here - Int(@here > position),
    end: @end - Int(@end > position),
  }
}

// The gap before a position has just one empty link. This looks for it below a node.
proof fn gap_has_one_link(tree: Links, id: Id, position: Int) {
  require tree.is_shaped(), tree.contains(id)
  require tree.spans[id].start < position < tree.spans[id].end
  decreases tree.spans[id].end - tree.spans[id].start
  claim tree.nodes[tree.ids[position - 1]].right is not none
    or tree.nodes[tree.ids[position]].left is not none

  node = tree.nodes[id]
  if position < tree.spans[id].here and node.left is some(left) {
    gap_has_one_link(tree, left, position)
  }

  if position > tree.spans[id].here + 1 and node.right is some(right) {
    gap_has_one_link(tree, right, position)
  }
}

// A count is the width of its node's span, unless the stale one is in that span.
proof fn count_is_true(tree: Links, id: Id, stale: Id?) {
  require tree.is_shaped(), tree.adds_up_except(stale), tree.contains(id)
  require if stale is some(other) {
    not tree.spans[id].start <= tree.rank(other) < tree.spans[id].end
  }

  decreases tree.spans[id].end - tree.spans[id].start
  claim tree.nodes[id].size == tree.spans[id].end - tree.spans[id].start

  if tree.nodes[id].left is some(left) { count_is_true(tree, left, stale) }
  if tree.nodes[id].right is some(right) { count_is_true(tree, right, stale) }
}

proof fn counts_are_true(tree: Links) {
  require tree.is_shaped(), tree.adds_up_except(none)
  claim tree.has_true_counts()

  prove every id in 0..tree.nodes.size {
    if tree.contains(id) {
      tree.nodes[id].size == tree.spans[id].end - tree.spans[id].start
    }
  } by {
    count_is_true(tree, Id(id), none)
  }
}

// The first node of a subtree has no left child.
proof fn first_has_no_left(tree: Links, id: Id) {
  require tree.is_shaped(), tree.contains(id)
  decreases tree.spans[id].end - tree.spans[id].start
  claim tree.nodes[tree.ids[tree.spans[id].start]].left is none

  if tree.nodes[id].left is some(left) { first_has_no_left(tree, left) }
}

// What a rotation does to the links of one node.
spec fn is_rotated_node(before: [Node], after: Node, other: Int, id: Id, parent: Id) -> Bool {
  require 0 <= other < before.size, id < before.size, parent < before.size

  was = before[other]
  is_left = before[parent].left == id
  inner = if is_left { before[id].right } else { before[id].left }
  if other == id {
    after.parent == before[parent].parent
      and after.size == before[parent].size
      and after.left == (if is_left { was.left } else { some(parent) })
      and after.right == (if is_left { some(parent) } else { was.right })
  } else if other == parent {
    after.parent == id
      and after.size > 0
      and after.left == (if is_left { inner } else { was.left })
      and after.right == (if is_left { was.right } else { inner })
  } else if was.size == 0 {
    after.size == 0
  } else {
    after.size == was.size
      and after.parent == (if inner == Id(other) { some(parent) } else { was.parent })
      and after.left == (if was.left == parent { some(id) } else { was.left })
      and after.right == (if was.right == parent { some(id) } else { was.right })
  }
}

// A rotation leaves a valid shape with the same ids, and spoils no count.
proof fn rotation_keeps_shape(before: Links, after: Links, id: Id, parent: Id) {
  require before.is_shaped(),
    before.contains(id),
    before.nodes[id].parent == parent,
    before.contains(parent)
  require after.nodes.size == before.nodes.size, after.ids == before.ids
  require after.spans == rotated(before.spans, id, parent)
  require after.root == if before.root == parent { some(id) } else { before.root }
  require every other, node in after.nodes {
    is_rotated_node(before.nodes, node, other, id, parent)
  }

  require before.adds_up(id), before.adds_up(parent), after.adds_up(id), after.adds_up(parent)
  claim after.is_rearranged_from(before)
  claim every other in 0..after.nodes.size {
    if after.contains(other) and before.adds_up(Id(other)) { after.adds_up(Id(other)) }
  }

  prove before.is_linked(id) and before.is_linked(parent)
  prove every other in 0..after.nodes.size { after.contains(other) == before.contains(other) }
  prove after.is_linked(id)
  prove after.is_linked(parent)
  prove every other in 0..after.nodes.size {
    if after.contains(other) { after.is_linked(Id(other)) }
  } by {
    if other != id and other != parent and after.contains(other) {
      prove before.is_linked(Id(other))
      node = after.nodes[other]
      span = after.spans[other]
      prove span == before.spans[other]
      prove after.covers(node.left, Id(other), span.start, span.here)
      prove after.covers(node.right, Id(other), span.here + 1, span.end)
    }
  }
}
