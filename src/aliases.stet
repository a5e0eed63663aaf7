// Which names stand for one path, and which of them is its first.
//
// A path's names form a tree. Two paths are joined by hanging the lower tree under the other's top.
// That changes two links however many names there are, and a tree only gets higher by meeting its
// equal, so none is ever more than 32 high.

// Names are numbered from 0, in the order that they were added.
pub type NameId = u32

type Link = under(NameId) | top(Top)

// The name at the top needn't be the path's first, so it says which is.
type Top { first: NameId, height: u8 }

pub type Aliases { links: List<Link> = [] }

pub fn Aliases.new() -> Aliases { Aliases {} }

pub fn Aliases.size(self) -> Int { @links.size }

// The first name of the path that `name` stands for.
pub fn Aliases.resolve(self, name: NameId) -> NameId { @climb(name).1.first }

// Finds the top of the name's tree.
fn Aliases.climb(self, name: NameId) -> (NameId, Top) {
  var at = name
  loop {
    match @links[at] {
      :top(top) => return (at, top)
      :under(above) => at = above
    }
  }
}

// Adds the next name, as a path of its own.
pub fn Aliases.add(edit self) {
  name = NameId(@links.size)
  @links.push(:top(Top { first: name, height: 0 }))
}

// Makes every name of `from`'s path stand for `to`'s, which has to be a different one.
pub fn Aliases.join(edit self, from: NameId, to: NameId) {
  (a, a_top) = @climb(from)
  (b, b_top) = @climb(to)
  (lower, upper) = if a_top.height > b_top.height { (b, a) } else { (a, b) }
  height = max(max(a_top.height, b_top.height), min(a_top.height, b_top.height) + 1)
  @links[lower] = :under(upper)
  @links[upper] = :top(Top { first: b_top.first, height })
}
