// Which names stand for one path, and which of them is its first.
//
// A path's names form a tree. Two paths are joined by hanging the lower tree under the other's top.
// That changes two links however many names there are, and a tree only gets higher by meeting its
// equal, so none is ever more than 32 high.

// Names are numbered from 0, in the order that they were added.
pub type NameId = u32

type Link = under(NameId) | top(Top)

// The name at the top needn't be the path's first, so it says which is.
type Top { first: NameId, height: u8 }

pub type Aliases { links: List<Link> = [], places: ProofOnly<List<Place>> = proof_only([]) }
  claim @places.size == @links.size <= 1 << 32
  claim every name in 0..@links.size { is_placed(@links, @places, name) }

  // However many names there are, none is more than 32 links from the top of its tree.
  claim every place in @places { 0 <= place.depth <= 32 }

  // Each level of a tree doubles the names that it needs.
  claim every name, link in @links {
    if link is :top(top) {
      top.height <= 32 and 1 << top.height <= count_under(@places, name)
    }
  }

pub fn Aliases.new() -> Aliases {
  claim result.size() == 0

  Aliases {}
}

pub fn Aliases.size(self) -> Int { @links.size }

// The first name of the path that `name` stands for.
pub spec fn Aliases.first_of(self, name: Int) -> Int {
  opaque

  claim if 0 <= name < @size() { 0 <= result < @size() } else { result == name }

  place = @places.get(name) else return name
  if @links.get(place.top) is some(:top(top)) { Int(top.first) } else { name }
}

pub proof fn first_is_no_alias(aliases: Aliases, name: Int) {
  about aliases.first_of(name)
  claim aliases.first_of(aliases.first_of(name)) == aliases.first_of(name)
}

pub fn Aliases.resolve(self, name: NameId) -> NameId {
  proved require name < @size()
  claim result == @first_of(name)

  @climb(name).1.first
}

// Finds the top of the name's tree.
fn Aliases.climb(self, name: NameId) -> (NameId, Top) {
  proved require name < @size()
  claim result.0 == @places[name].top and @links[result.0] == :top(result.1)
  claim terminates

  var at = name
  loop {
    // Each step stays in the same tree, and is one level nearer to its top.
    invariant at < @size() and @places[at].top == @places[name].top
    decreases @places[at].depth

    match @links[at] {
      :top(top) => return (at, top)
      :under(above) => at = above
    }
  }
}

// Adds the next name, as a path of its own.
pub fn Aliases.add(edit self) {
  proved require @size() < 1 << 32
  claim @size() == (old self).size() + 1
  claim every name: Int { @first_of(name) == (old self).first_of(name) }

  name = NameId(@links.size)
  @links.push(:top(Top { first: name, height: 0 }))
  @places = proof_only(@places + [Place { top: name, depth: 0 }])
}

// Makes every name of `from`'s path stand for `to`'s.
pub fn Aliases.join(edit self, from: NameId, to: NameId) {
  proved require from < @size() and to < @size() and @first_of(from) != @first_of(to)
  claim @size() == (old self).size()
  claim every name: Int {
    is_moved = (old self).first_of(name) == (old self).first_of(from)
    @first_of(name) == (old self).first_of(if is_moved { Int(to) } else { name })
  }

  // However many names there are, it needs no room.
  claim never allocates

  (a, a_top) = @climb(from)
  (b, b_top) = @climb(to)
  (lower, upper) = if a_top.height > b_top.height { (b, a) } else { (a, b) }
  height = max(max(a_top.height, b_top.height), min(a_top.height, b_top.height) + 1)
  proof counts_add_up(@places, lower, upper)
  @links[lower] = :under(upper)
  @links[upper] = :top(Top { first: b_top.first, height })
  @places = proof_only(moved(@places, lower, upper))
}

// ## For the proofs

// The top of a name's tree, and how many links lead up to it.
spec data Place { top: Int, depth: Int }

// Whether the links lead from `name` to where `places` says, in a tree that has its first name.
spec fn is_placed(links: [Link], places: [Place], name: Int) -> Bool {
  if not 0 <= name < links.size == places.size { return false }
  place = places[name]
  :top(top) = links.get(place.top) else return false
  top.first < links.size
    and places[top.first].top == place.top
    and 0 <= place.depth <= top.height
    and match links[name] {
      :top(_) => place.top == name and place.depth == 0
      :under(above) => above < links.size
        and places[above].top == place.top
        and places[above].depth == place.depth - 1
    }
}

spec fn count_under(places: [Place], top: Int) -> Int { places.count(place => place.top == top) }

// Where the names are once the tree at `lower` hangs under `upper`.
spec fn moved(places: [Place], lower: Int, upper: Int) -> [Place] {
  places.map(place => {
    if place.top == lower { Place { top: upper, depth: place.depth + 1 } } else { place }
  })
}

proof fn counts_add_up(places: [Place], lower: Int, upper: Int) {
  require lower != upper
  claim count_under(moved(places, lower, upper), upper)
    == count_under(places, lower) + count_under(places, upper)
    <= places.size
  claim every top: Int {
    top == lower
      or top == upper
      or count_under(moved(places, lower, upper), top) == count_under(places, top)
  }
}
