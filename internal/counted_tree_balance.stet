// What it means for a counted tree to be balanced, and the lemmas about that. None of it is
// compiled. It goes by the spans, which are true even while the counts are being mended.

part of counted_tree

spec fn Span.left_weight(self) -> Int { @here - @start + 1 }

spec fn Span.right_weight(self) -> Int { @end - @here }

spec fn Span.has(self, position: Int) -> Bool { @start <= position < @end }

// Neither side weighs more than three times the other.
spec fn Span.is_balanced(self) -> Bool {
  @left_weight() <= 3 * @right_weight() and @right_weight() <= 3 * @left_weight()
}

// This is as far as one insertion or removal can tip a balanced node.
spec fn Span.is_nearly_balanced(self) -> Bool {
  @left_weight() <= 3 * (@right_weight() + 1) and @right_weight() <= 3 * (@left_weight() + 1)
}

spec fn Links.is_balanced(self) -> Bool {
  opaque
  @is_balanced_below(none)
}

// Only this node and its ancestors may be out of balance, and none of them by much.
spec fn Links.is_balanced_below(self, lowest: Id?) -> Bool {
  every id, span in @spans {
    if @contains(id) and not span.is_balanced() {
      span.is_nearly_balanced() and lowest is some(below) and span.has(@rank(below))
    }
  }
}

// Whether this node is balanced now, along with each other whose subtree has changed.
spec fn Links.has_evened_out(self, before: Links, id: Id) -> Bool {
  @spans.size == before.spans.size and every other, span in @spans {
    span.is_balanced() or (other != id and span == before.spans[other])
  }
}

// A subtree that has a node somewhere below its top has that node's parent too.
proof fn subtree_has_parent(tree: Links, top: Id, id: Id) {
  require tree.is_shaped(), tree.contains(top), tree.contains(id)
  require top != id, tree.spans[top].has(tree.rank(id))
  decreases tree.spans[top].end - tree.spans[top].start
  claim tree.nodes[id].parent is some(parent) and tree.spans[top].has(tree.rank(parent))

  link = if tree.rank(id) < tree.rank(top) { tree.nodes[top].left } else { tree.nodes[top].right }
  if link is some(child) and child != id { subtree_has_parent(tree, child, id) }
}

proof fn subtrees_have_parent(tree: Links, id: Id) {
  require tree.is_shaped(), tree.contains(id)
  claim every top, span in tree.spans {
    if tree.contains(top) and top != id and span.has(tree.rank(id)) {
      tree.nodes[id].parent is some(parent) and span.has(tree.rank(parent))
    }
  } by {
    subtree_has_parent(tree, Id(top), id)
  }
}

proof fn max_height_rises(smaller: Int, larger: Int) {
  require smaller <= larger
  decreases max(larger, 0)
  claim max_height(smaller) <= max_height(larger)

  if smaller > 0 {
    max_height_rises((smaller + 1) * 3 / 4 - 1, (larger + 1) * 3 / 4 - 1)
  }
}

proof fn children_are_lower(tree: Links, id: Id) {
  spec node = tree.nodes[id]

  require tree.is_valid(), tree.is_balanced(), tree.contains(id)

  claim max_height(tree.count_at(node.left)) < max_height(node.size)
  claim max_height(tree.count_at(node.right)) < max_height(node.size)

  max_height_rises(tree.count_at(node.left), (node.size + 1) * 3 / 4 - 1)
  max_height_rises(tree.count_at(node.right), (node.size + 1) * 3 / 4 - 1)
}
