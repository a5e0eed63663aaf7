// Groups the names that stand for one path, and says which of them is the path's first name. The
// others are its aliases.
//
// A group is a tree. Two are joined by hanging the shallower tree under the other's root. That
// changes two nodes however many names there are, and a tree only gets deeper by meeting its equal,
// so none is ever more than 32 deep.

// Names are numbered from 0, in the order that they were added.
pub type NameId = u32

type NameNode = under(NameId) | root(Root)

// The name at the root needn't be the path's first, so it says which is. `tree_depth` is the most
// steps that any name in the tree is below it.
type Root { first: NameId, tree_depth: u8 }

pub type NameGroups { nodes: List<NameNode> = [], places: ProofOnly<List<Place>> = proof_only([]) }
  claim @places.size == @nodes.size <= 1 << 32
  claim every id in 0..@nodes.size { is_placed(@nodes, @places, id) }

  // However many names there are, none is more than 32 steps from the root of its tree.
  claim every place in @places { 0 <= place.depth <= 32 }

  // Each level of a tree doubles the names that it needs.
  claim every id, node in @nodes {
    if node is :root(root) {
      root.tree_depth <= 32 and 1 << root.tree_depth <= count_under(@places, id)
    }
  }

pub fn NameGroups.new() -> NameGroups {
  claim result.size() == 0

  NameGroups {}
}

pub fn NameGroups.size(self) -> Int { @nodes.size }

// The id of the first name in this name's group, for claims. Code calls `climb_to_first_id`.
pub spec fn NameGroups.first_id(self, id: Int) -> Int {
  opaque

  claim if 0 <= id < @size() { 0 <= result < @size() } else { result == id }

  place = @places.get(id) else return id
  if @nodes.get(place.root) is some(:root(root)) { Int(root.first) } else { id }
}

pub proof fn first_is_no_alias(groups: NameGroups, id: Int) {
  about groups.first_id(id)
  claim groups.first_id(groups.first_id(id)) == groups.first_id(id)
}

pub fn NameGroups.climb_to_first_id(self, id: NameId) -> NameId {
  proved require id < @size()
  claim result == @first_id(id)

  @climb_to_root(id).1.first
}

fn NameGroups.climb_to_root(self, id: NameId) -> (NameId, Root) {
  proved require id < @size()
  claim result.0 == @places[id].root and @nodes[result.0] == :root(result.1)
  claim terminates

  var at = id
  loop {
    // Each step stays in the same tree, and is one level nearer to its root.
    invariant at < @size() and @places[at].root == @places[id].root
    decreases @places[at].depth

    match @nodes[at] {
      :root(root) => return (at, root)
      :under(above) => at = above
    }
  }
}

// Adds the next name, as a path of its own.
pub fn NameGroups.add(edit self) {
  proved require @size() < 1 << 32
  claim @size() == (old self).size() + 1
  claim every id: Int { @first_id(id) == (old self).first_id(id) }

  id = NameId(@nodes.size)
  @nodes.push(:root(Root { first: id, tree_depth: 0 }))
  @places = proof_only(@places + [Place { root: id, depth: 0 }])
}

// Makes every name of `from`'s path stand for `to`'s.
pub fn NameGroups.join(edit self, from: NameId, to: NameId) {
  proved require from < @size() and to < @size() and @first_id(from) != @first_id(to)
  claim @size() == (old self).size()
  claim every id: Int {
    is_moved = (old self).first_id(id) == (old self).first_id(from)
    @first_id(id) == (old self).first_id(if is_moved { Int(to) } else { id })
  }

  // However many names there are, it needs no room.
  claim never allocates

  (a, a_root) = @climb_to_root(from)
  (b, b_root) = @climb_to_root(to)
  (lower, upper) = if a_root.tree_depth > b_root.tree_depth { (b, a) } else { (a, b) }
  tree_depth =
    max(max(a_root.tree_depth, b_root.tree_depth), min(a_root.tree_depth, b_root.tree_depth) + 1)
  proof counts_add_up(@places, lower, upper)
  @nodes[lower] = :under(upper)
  @nodes[upper] = :root(Root { first: b_root.first, tree_depth })
  @places = proof_only(moved(@places, lower, upper))
}

// ## For the proofs

// The root of a name's tree, and how many steps lead up to it.
spec data Place { root: Int, depth: Int }

// Whether the nodes lead from `id` to where `places` says, in a tree that has its first name.
spec fn is_placed(nodes: [NameNode], places: [Place], id: Int) -> Bool {
  if not 0 <= id < nodes.size == places.size { return false }
  place = places[id]
  :root(root) = nodes.get(place.root) else return false
  root.first < nodes.size
    and places[root.first].root == place.root
    and 0 <= place.depth <= root.tree_depth
    and match nodes[id] {
      :root(_) => place.root == id and place.depth == 0
      :under(above) => above < nodes.size
        and places[above].root == place.root
        and places[above].depth == place.depth - 1
    }
}

spec fn count_under(places: [Place], root: Int) -> Int { places.count(place => place.root == root) }

// Where the names are once the tree at `lower` hangs under `upper`.
spec fn moved(places: [Place], lower: Int, upper: Int) -> [Place] {
  places.map(place => {
    if place.root == lower { Place { root: upper, depth: place.depth + 1 } } else { place }
  })
}

proof fn counts_add_up(places: [Place], lower: Int, upper: Int) {
  require lower != upper
  claim count_under(moved(places, lower, upper), upper)
    == count_under(places, lower) + count_under(places, upper)
    <= places.size
  claim every root: Int {
    root == lower
      or root == upper
      or count_under(moved(places, lower, upper), root) == count_under(places, root)
  }
}
