// The heights along one path.
//
// They're kept in a tree with one node for each spot. The root covers the longest possible path,
// and a node's children cover the two halves of what it does. So the tree is never more than 31
// deep, whatever order reports come in, and needs no balancing.
import ./units { Height, Spot, Stretch }

type Tree = empty | node(Node)

type Node {
  spot: Spot,  // the first one that was reported in what this node covers
  height: Height,
  tallest: Height,  // of this node and all those below it
  west: Tree = :empty,
  east: Tree = :empty,
}

// What a node covers, in millimeters from the west end. It includes both ends.
type Span { first: Int, last: Int }

const whole_path = Span { first: 0, last: units.max_spot.units }

fn Span.middle(self) -> Int { (@first + @last) / 2 }
fn Span.west(self) -> Span { Span { first: @first, last: @middle() } }
fn Span.east(self) -> Span { Span { first: @middle() + 1, last: @last } }

pub type Profile { root: Tree = :empty }

pub fn Profile.new() -> Profile { Profile {} }

pub fn Profile.raise(edit self, spot: Spot, height: Height) {
  @root.raise(whole_path, spot, height)
}

pub fn Profile.tallest(self, stretch: Stretch) -> Height { @root.tallest(whole_path, stretch) }

pub fn Profile.each_spot(self, visit: fn(Spot, Height)) { @root.each_spot(visit) }

fn Tree.raise(edit self, span: Span, spot: Spot, height: Height) {
  :node(node) = edit self else {
    self = :node(Node { spot, height, tallest: height })
    return
  }

  node.tallest = max(node.tallest, height)
  if spot == node.spot {
    node.height = max(node.height, height)
  } else if spot.units <= span.middle() {
    node.west.raise(span.west(), spot, height)
  } else {
    node.east.raise(span.east(), spot, height)
  }
}

// This only goes below the nodes that an end of the stretch cuts through, of which each level has
// at most two.
fn Tree.tallest(self, span: Span, stretch: Stretch) -> Height {
  :node(node) = self else return 0
  if stretch.to.units < span.first or span.last < stretch.from.units { return 0 }
  if stretch.from.units <= span.first and span.last <= stretch.to.units { return node.tallest }

  below = max(node.west.tallest(span.west(), stretch), node.east.tallest(span.east(), stretch))
  if stretch.from <= node.spot <= stretch.to { max(node.height, below) } else { below }
}

fn Tree.each_spot(self, visit: fn(Spot, Height)) {
  :node(node) = self else return
  visit(node.spot, node.height)
  node.west.each_spot(visit)
  node.east.each_spot(visit)
}
