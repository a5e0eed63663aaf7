// The second names that paths go by.
import ./units { PathName }

// Each alias leads straight to its path's first name, and never to another alias.
pub type Aliases { pub readonly targets: Map<PathName, PathName> = Map() }

pub fn Aliases.new() -> Aliases { Aliases {} }

pub fn Aliases.has(self, name: PathName) -> Bool { @targets.has(name) }

// The first name of the path that `name` stands for.
pub fn Aliases.resolve(self, name: PathName) -> read PathName { @targets.get(name) else name }

pub fn Aliases.add(edit self, name: PathName, target: PathName) { @targets[name] = target }

// This looks through every alias.
pub fn Aliases.redirect(edit self, from: PathName, to: PathName) {
  claim every name: PathName {
    @targets.get(name)
      == if (old @targets).get(name) == from { to } else { (old @targets).get(name) }
  }

  for _, edit target in @targets {
    if target == from { target = to }
  }
}
