// A sequence of distinct ids, in which an id can be found from its position, and a position from
// its id, in logarithmic time. It's a balanced binary tree whose nodes count their descendants.

part counted_tree_balance, counted_tree_links, counted_tree_shape

import ./lists { with_inserted }

// The tree's user chooses the ids. They should be small, since they index a list.
pub type Id = Size

pub type CountedTree { links: Links }
  claim @links.is_valid()
  claim @links.is_balanced()

pub fn CountedTree.new() -> CountedTree {
  claim result.ids().size == 0

  CountedTree { links: Links {} }
}

pub fn CountedTree.size(self) -> Int {
  claim result == @ids().size

  @links.size_of(@links.root)
}

pub fn CountedTree.has(self, id: Id) -> Bool {
  id < @links.nodes.size and @links.nodes[id].size > 0
}

pub fn CountedTree.id_at(self, position: Int) -> Id {
  require 0 <= position < @size()
  claim result == @ids()[position]
  claim never panics
  claim terminates

  var link = @links.root, start = 0
  loop {
    invariant link is some(top)
      and @contains(top)
      and @links.spans[top].start == start <= position < @links.spans[top].end

    // This measure also limits the passes, to the logarithm that it starts at.
    decreases max_height(@links.size_of(link))

    id = link else panic("the counts cover every position")
    proof children_are_lower(@links, id)
    node = @links.nodes[id]
    here = start + @links.size_of(node.left)
    if position == here { return id }
    if position < here {
      link = node.left
    } else {
      link = node.right
      start = here + 1
    }
  }
}

pub fn CountedTree.position_of(self, id: Id) -> Int {
  require @has(id)
  claim result == @rank(id)
  claim never panics
  claim terminates

  var child = id, position = @links.size_of(@links.nodes[id].left)
  while @links.nodes[child].parent is some(parent) {
    invariant @contains(child) and position == @rank(id) - @links.spans[child].start

    // This measure also limits the passes, as it does in id_at.
    decreases max_height(@ids().size) - max_height(@links.size_of(child))

    proof children_are_lower(@links, parent)
    proof max_height_rises(@links.size_of(parent), @ids().size)
    if @links.nodes[parent].right == child {
      position += @links.nodes[parent].size - @links.nodes[child].size
    }

    child = parent
  }

  position
}

// Returns an id's position, or none if the tree doesn't have it.
pub fn CountedTree.find(self, id: Id) -> Int? {
  claim result == @rank_if_present(id)

  if @has(id) { @position_of(id) } else { none }
}

// Counts the ids that pass a test. All of those have to come before the ones that fail it.
pub fn CountedTree.partition_point(self, is_before: fn(Id) -> Bool) -> Int {
  claim 0 <= result <= @ids().size
  claim result == 0 or is_before(@ids()[result - 1])
  claim result == @ids().size or not is_before(@ids()[result])
  claim terminates

  var link = @links.root, passed = 0
  while link is some(id) {
    spec end = if link is some(top) { @links.spans[top].end } else { passed }

    invariant if link is some(top) { @contains(top) and @links.spans[top].start == passed }

    // The answer is between `passed` and `end`.
    invariant 0 <= passed <= end <= @ids().size

    // The id just before those passed the test, and the one just after them failed it.
    invariant passed == 0 or is_before(@ids()[passed - 1])
    invariant end == @ids().size or not is_before(@ids()[end])
    decreases @links.size_of(link)

    node = @links.nodes[id]
    if is_before(id) {
      passed += node.size - @links.size_of(node.right)
      link = node.right
    } else {
      link = node.left
    }
  }

  passed
}

pub fn CountedTree.insert(edit self, position: Int, id: Id) {
  require 0 <= position <= @size(), not @has(id)
  claim @adds_to(old self, position, id)
  claim never panics
  claim terminates

  var parent: Id? = none, link = @links.root, start = 0, is_left = false
  while link is some(next) {
    spec end = if link is some(top) { @links.spans[top].end } else { start }

    invariant start <= position <= end and @links.covers(link, parent, start, end)

    // When the link runs out, the new leaf goes on this side of this parent.
    invariant @links.is_child_link(link, parent, is_left)

    // That puts it right next to its parent in the order.
    invariant if parent is some(above) {
      if is_left { end == @rank(above) } else { start == @rank(above) + 1 }
    }

    decreases @links.size_of(link)

    node = @links.nodes[next]
    here = start + @links.size_of(node.left)
    parent = next
    is_left = position <= here
    if is_left {
      link = node.left
    } else {
      link = node.right
      start = here + 1
    }
  }

  @links.attach(id, parent, is_left, proof_only(position))
  @links.repair_from(parent)
}

pub fn CountedTree.remove(edit self, id: Id) {
  require @has(id)
  claim @takes_from(old self, id)
  claim never panics
  claim terminates

  node = @links.nodes[id]
  if node.left is none or node.right is none { return @links.splice_out(id) }

  // The next id has no left child, so it's easy to take out. Then it takes this one's place.
  successor = @id_at(@position_of(id) + 1)
  proof if node.right is some(right) { first_has_no_left(@links, right) }
  @links.splice_out(successor)
  @links.substitute(id, successor)
}

// The claims above are written in terms of these definitions, which are never compiled.

pub spec fn CountedTree.ids(self) -> List<Id> { @links.ids }

pub spec fn CountedTree.contains(self, id: Int) -> Bool { @links.contains(id) }

// A limit on the height of a balanced tree of this many ids. It's the logarithm of the tree's
// weight to the base 4/3, or less, since a child has at most three quarters of its parent's weight.
pub spec fn max_height(size: Int) -> Int {
  decreases max(size, 0)
  claim result >= 0

  if size <= 0 { 0 } else { 1 + max_height((size + 1) * 3 / 4 - 1) }
}

// An id's index in `ids`, if the tree contains it.
pub spec fn CountedTree.rank(self, id: Int) -> Int { @links.rank(id) }

pub spec fn CountedTree.rank_if_present(self, id: Int) -> Int? {
  if @contains(id) { @rank(id) } else { none }
}

// Whether this is an earlier tree with one id added at a position.
pub spec fn CountedTree.adds_to(self, before: CountedTree, position: Int, id: Id) -> Bool {
  0 <= position <= before.ids().size
    and @ids() == with_inserted(before.ids(), position, id)
    and @contains(id)
    and @rank(id) == position
    and every other: Id {
      if other != id {
        rank = before.rank(other)
        @contains(other) == before.contains(other)
          and (not @contains(other) or @rank(other) == rank + Int(rank >= position))
      }
    }
}

// Whether this is an earlier tree with one id taken out.
pub spec fn CountedTree.takes_from(self, before: CountedTree, id: Id) -> Bool {
  position = before.rank(id)
  0 <= position < before.ids().size
    and @ids() == before.ids().without(position)
    and not @contains(id)
    and every other: Id {
      if other != id {
        rank = before.rank(other)
        @contains(other) == before.contains(other)
          and (not @contains(other) or @rank(other) == rank - Int(rank > position))
      }
    }
}
