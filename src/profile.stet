// The heights along one path.
//
// They're kept in a tree with one node for each spot. The root covers the longest possible path,
// and a node's children cover the two halves of what it does. So the tree is never more than 31
// deep, whatever order reports come in, and needs no balancing.
import ./units { Height, Spot, Stretch }

type Tree = empty | node(Node)

type Node {
  spot: Spot,  // the first one that was reported in what this node covers
  height: Height,
  tallest: Height,  // of this node and all those below it
  west: Tree = :empty,
  east: Tree = :empty,
}

// What a node covers, in millimeters from the west end. It stops just short of `end`.
type Span { start: u32, end: u32 }

const whole_path = Span { start: 0, end: u32(units.max_spot.units + 1) }

spec fn Span.has(self, spot: Spot) -> Bool { @start <= spot.units < @end }
fn Span.middle(self) -> u32 { u32((Int(@start) + @end) / 2) }
fn Span.west(self) -> Span { Span { start: @start, end: @middle() } }
fn Span.east(self) -> Span { Span { start: @middle(), end: @end } }

fn Span.misses(self, stretch: Stretch) -> Bool {
  stretch.to.units < @start or @end <= stretch.from.units
}

pub type Profile { root: Tree = :empty }
  claim @root.is_well_formed(whole_path)

// The stored height at a spot, or 0 if nobody has reported one.
pub spec fn Profile.height_at(self, spot: Spot) -> Height { @root.height_at(spot) }

// This tells a report of height 0 from no report.
pub spec fn Profile.is_reported(self, spot: Spot) -> Bool {
  claim result or @height_at(spot) == 0

  @root.is_reported(spot)
}

pub spec fn Profile.is_empty(self) -> Bool { @root is :empty }

pub fn Profile.new() -> Profile {
  claim every spot: Spot { result.height_at(spot) == 0 and not result.is_reported(spot) }

  Profile {}
}

pub fn Profile.raise(edit self, spot: Spot, height: Height) {
  claim @height_at(spot) == max((old self).height_at(spot), height)
  claim every other: Spot {
    other == spot or @height_at(other) == (old self).height_at(other)
  }

  claim every other: Spot {
    @is_reported(other) == (other == spot or (old self).is_reported(other))
  }

  @root.raise(whole_path, spot, height)
}

// Takes in all of `other`'s reports.
pub fn Profile.merge(edit self, take other: Profile) {
  claim every spot: Spot {
    @height_at(spot) == max((old self).height_at(spot), (old other).height_at(spot))
      and @is_reported(spot) == ((old self).is_reported(spot) or (old other).is_reported(spot))
  }

  if @has_fewer_spots(other) { swap(edit self, edit other) }
  @root.absorb(take other.root)
}

// This only walks as far as the smaller of the two goes.
fn Profile.has_fewer_spots(self, other: Profile) -> Bool {
  var own = @walk(units.everywhere)
  for _ in other.walk(units.everywhere) {
    if own.next() is none { return true }
  }

  false
}

pub fn Profile.tallest(self, stretch: Stretch) -> Height {
  claim every spot: Spot {
    if stretch.has(spot) { @height_at(spot) <= result }
  }

  claim result == 0 or any spot: Spot { stretch.has(spot) and @height_at(spot) == result }

  @root.tallest(whole_path, stretch)
}

// Each reported spot in the stretch with its height, in the order that `walk` gives them.
pub spec fn Profile.spots(self, stretch: Stretch) -> [(Spot, Height)] {
  claim every item in result {
    stretch.has(item.0) and @is_reported(item.0) and item.1 == @height_at(item.0)
  }

  claim every spot: Spot {
    if stretch.has(spot) and @is_reported(spot) { result.has((spot, @height_at(spot))) }
  }

  claim result.all_distinct(item => item.0.units)
  claim result.size <= whole_path.end

  proof lists_each_once(@root, whole_path, stretch)
  proof pigeonhole_in_range(@root.spots(stretch), item => item.0.units, 0, whole_path.end)

  @root.spots(stretch)
}

pub fn Profile.walk(self, stretch: Stretch) -> Walk {
  claim result.remaining() == @spots(stretch)

  Walk { stretch, pending: [Branch { tree: @root, span: whole_path }] }
}

pub fn Profile.has_report_in(self, stretch: Stretch) -> Bool {
  claim result == any spot: Spot { stretch.has(spot) and @is_reported(spot) }

  var walk = @walk(stretch)
  walk.next() is not none
}

// This looks through the whole tree, so it doesn't depend on where a spot ought to be.
spec fn Tree.height_at(self, spot: Spot) -> Height {
  :node(node) = self else return 0
  below = max(node.west.height_at(spot), node.east.height_at(spot))
  if node.spot == spot { max(node.height, below) } else { below }
}

spec fn Tree.is_reported(self, spot: Spot) -> Bool {
  claim result or @height_at(spot) == 0

  :node(node) = self else return false
  node.spot == spot or node.west.is_reported(spot) or node.east.is_reported(spot)
}

spec fn Tree.max_height(self) -> Height {
  if self is :node(node) { node.tallest } else { 0 }
}

spec fn Tree.is_well_formed(self, span: Span) -> Bool {
  :node(node) = self else return true
  span.has(node.spot)
    and not node.west.is_reported(node.spot)
    and not node.east.is_reported(node.spot)
    and node.tallest == max(node.height, max(node.west.max_height(), node.east.max_height()))
    and node.west.is_well_formed(span.west())
    and node.east.is_well_formed(span.east())
}

// A tree has nothing outside its span, and nothing above its `max_height`.
proof fn is_bounded(tree: Tree, span: Span) {
  require tree.is_well_formed(span)
  claim every spot: Spot {
    tree.height_at(spot) <= if span.has(spot) { tree.max_height() } else { 0 }
  }

  if tree is :node(node) {
    is_bounded(node.west, span.west())
    is_bounded(node.east, span.east())
  }
}

proof fn stays_in_span(tree: Tree, span: Span) {
  require tree.is_well_formed(span)
  claim every spot: Spot {
    if tree.is_reported(spot) { span.has(spot) }
  }

  if tree is :node(node) {
    stays_in_span(node.west, span.west())
    stays_in_span(node.east, span.east())
  }
}

// Where a tree reaches its `max_height`.
spec fn Tree.peak(self) -> Spot {
  :node(node) = self else return 0
  if node.height == node.tallest { return node.spot }
  if node.west.max_height() == node.tallest { node.west.peak() } else { node.east.peak() }
}

proof fn reaches_max_height(tree: Tree, span: Span) {
  require tree.is_well_formed(span)
  claim tree.height_at(tree.peak()) == tree.max_height()

  is_bounded(tree, span)
  if tree is :node(node) {
    reaches_max_height(node.west, span.west())
    reaches_max_height(node.east, span.east())
  }
}

fn Tree.raise(edit self, span: Span, spot: Spot, height: Height) {
  proved require @is_well_formed(span) and span.has(spot)
  claim @is_well_formed(span)
  claim @max_height() == max((old self).max_height(), height)
  claim @height_at(spot) == max((old self).height_at(spot), height)
  claim every other: Spot {
    other == spot or @height_at(other) == (old self).height_at(other)
  }

  claim every other: Spot {
    @is_reported(other) == (other == spot or (old self).is_reported(other))
  }

  :node(node) = edit self else {
    self = :node(Node { spot, height, tallest: height })
    return
  }

  node.tallest = max(node.tallest, height)
  if spot == node.spot {
    node.height = max(node.height, height)
  } else if spot.units < span.middle() {
    node.west.raise(span.west(), spot, height)
  } else {
    node.east.raise(span.east(), spot, height)
  }
}

// Frees each of `other`'s nodes as it goes, since there may be no memory for a second copy.
fn Tree.absorb(edit self, take other: Tree) {
  proved require @is_well_formed(whole_path)
  claim @is_well_formed(whole_path)
  claim every spot: Spot {
    @height_at(spot) == max((old self).height_at(spot), (old other).height_at(spot))
      and @is_reported(spot) == ((old self).is_reported(spot) or (old other).is_reported(spot))
  }

  :node(node) = take other else return
  @raise(whole_path, node.spot, node.height)
  @absorb(take node.west)
  @absorb(take node.east)
}

// This only goes below the nodes that an end of the stretch cuts through, of which each level has
// at most two.
fn Tree.tallest(self, span: Span, stretch: Stretch) -> Height {
  proved require @is_well_formed(span)
  claim every spot: Spot {
    if stretch.has(spot) { @height_at(spot) <= result }
  }

  claim result == 0 or any spot: Spot { stretch.has(spot) and @height_at(spot) == result }

  proof is_bounded(self, span)
  proof reaches_max_height(self, span)
  :node(node) = self else return 0
  if span.misses(stretch) { return 0 }
  if stretch.from.units <= span.start and span.end <= stretch.to.units + 1 { return node.tallest }

  below = max(node.west.tallest(span.west(), stretch), node.east.tallest(span.east(), stretch))
  if stretch.from <= node.spot <= stretch.to { max(node.height, below) } else { below }
}

spec fn Tree.spots(self, stretch: Stretch) -> [(Spot, Height)] {
  :node(node) = self else return []
  below = node.west.spots(stretch) + node.east.spots(stretch)
  if stretch.has(node.spot) { [(node.spot, node.height)] + below } else { below }
}

proof fn lists_each_once(tree: Tree, span: Span, stretch: Stretch) {
  require tree.is_well_formed(span)
  claim every item in tree.spots(stretch) {
    stretch.has(item.0) and tree.is_reported(item.0) and item.1 == tree.height_at(item.0)
  }

  claim every spot: Spot {
    if stretch.has(spot) and tree.is_reported(spot) {
      tree.spots(stretch).has((spot, tree.height_at(spot)))
    }
  }

  claim tree.spots(stretch).all_distinct(item => item.0.units)

  if tree is :node(node) {
    stays_in_span(node.west, span.west())
    stays_in_span(node.east, span.east())
    lists_each_once(node.west, span.west(), stretch)
    lists_each_once(node.east, span.east(), stretch)
  }
}

proof fn can_be_skipped(tree: Tree, span: Span, stretch: Stretch) {
  require tree.is_well_formed(span)
  claim if span.misses(stretch) { tree.spots(stretch).is_empty() }

  stays_in_span(tree, span)
  lists_each_once(tree, span, stretch)
}

type Branch { tree: read Tree, span: Span }
  claim @tree.is_well_formed(@span)

// Goes through a stretch's spots without listing them, since there may be no memory to spare. Each
// node comes before those below it, so reporting them in this order builds the same tree.
pub type Walk { stretch: Stretch, pending: List<Branch> }

pub spec fn Walk.remaining(self) -> [(Spot, Height)] { stacked_spots(@pending, @stretch) }

spec fn stacked_spots(branches: [Branch], stretch: Stretch) -> [(Spot, Height)] {
  branch = branches.last() else return []
  branch.tree.spots(stretch) + stacked_spots(branches[..branches.size - 1], stretch)
}

pub Walk is Iterator {
  fn next(edit self) -> (Spot, Height)? {
    claim if result is some(item) {
      (old self).remaining() == [item] + @remaining()
    } else {
      (old self).remaining().is_empty() and @remaining().is_empty()
    }

    while @pending.pop() is some(branch) {
      invariant @remaining() == (old self).remaining()

      proof can_be_skipped(branch.tree, branch.span, @stretch)
      if branch.tree is :node(node) and not branch.span.misses(@stretch) {
        @pending.push(Branch { tree: node.east, span: branch.span.east() })
        @pending.push(Branch { tree: node.west, span: branch.span.west() })
        if @stretch.from <= node.spot <= @stretch.to { return (node.spot, node.height) }
      }
    }

    none
  }
}
