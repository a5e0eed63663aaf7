// The requests that tests generate, and a slow model of their replies for one caller at a time.
// It shares no rule with the server's code, so that a slip in either shows up.
import ../units { Meters }
import ./helpers { name_taken }

// There are only a few names and spots, so that clients collide.
pub type Name = ridge | hop | creek | span
pub type Post = Int where 0 <= it < 3
pub type WholeHeight = Int where 1 <= it <= 20

// One request.
pub type Step = by(Name, Action) | alias(Name, Name)

// What a step does with the path that it names. A link is level, and runs over all the posts.
pub type Action =
  | report(Post, WholeHeight)
  | tallest(Post, Post)
  | clears(WholeHeight)
  | sight(WholeHeight)
  | blockers(WholeHeight)
  | mast

pub fn Step.line(self) -> Text {
  match self {
    :by(path, :report(post, height)) => "REPORT {path.name} {post} {height}"
    :by(path, :tallest(a, b)) => "TALLEST {path.name} {min(a, b)} {max(a, b)}"
    :by(path, :clears(height)) => "CLEARS {path.name} {height}"
    :by(path, :sight(height)) => "SIGHT {path.name} 0 {height} 2 {height} 100"
    :by(path, :blockers(height)) => "BLOCKERS {path.name} 0 {height} 2 {height} 100"
    :by(path, :mast) => "MAST {path.name} 0 ? 2 ? 100"
    :alias(name, path) => "ALIAS {name.name} {path.name}"
  }
}

// Steps that all use one path, by one name.
pub fn on_ridge(actions: [Action]) -> List<Step> { actions.map(action => Step.by(:ridge, action)) }

// Asks about every spot by every name.
pub fn audit_steps() -> List<Step> {
  Name.all.flat_map(name => List.filled_by(3, post => Step.by(name, :tallest(post, post))))
}

// This keeps each report and alias just as it was sent, and never moves one.
pub data Model { reports: Set<(Name, Post, WholeHeight)> = Set(), aliases: Map<Name, Name> = Map() }

pub fn Model.reply(edit self, step: Step) -> Text {
  match step {
    :by(name, :report(post, height)) => {
      @reports.add((name, post, height))
      "OK"
    }
    :by(name, :tallest(a, b)) => tallest_reply(@reports_on(name), min(a, b), max(a, b))
    :by(name, :clears(limit)) => clears_reply(@reports_on(name), limit)
    :by(name, :sight(level)) => sight_reply(@reports_on(name), level)
    :by(name, :blockers(level)) => blockers_reply(@reports_on(name), level)
    :by(name, :mast) => mast_reply(@reports_on(name))
    :alias(name, path) => {
      if @reports_on(path).is_empty() { return "UNSURVEYED" }
      if @path_of(name) == @path_of(path) { return "OK" }
      if @aliases.has(name) { return name_taken }
      @aliases[name] = path
      "OK"
    }
  }
}

fn Model.path_of(self, name: Name) -> Name { @path_of(@aliases.get(name) else return name) }

type Reports = Set<(Post, WholeHeight)>

fn Model.reports_on(self, name: Name) -> Reports {
  on_path = @reports.filter(report => @path_of(report.0) == @path_of(name))
  Set.of(on_path.map(((_, post, height)) => (post, height)))
}

fn tallest_reply(reports: Reports, from: Post, to: Post) -> Text {
  inside = reports.filter(((post, _)) => from <= post <= to)
  "HEIGHT {inside.map(report => report.1).max() else 0}"
}

fn clears_reply(reports: Reports, limit: WholeHeight) -> Text {
  if reports.all(((_, height)) => height < limit) { "YES" } else { "NO" }
}

fn sight_reply(reports: Reports, level: WholeHeight) -> Text {
  worst = obstacles(reports, level).first() else return "UNSURVEYED"
  "{if worst.margin > 0 { "CLEAR" } else { "BLOCKED" }} {worst.words()}"
}

fn blockers_reply(reports: Reports, level: WholeHeight) -> Text {
  if reports.is_empty() { return "UNSURVEYED" }
  blocking = obstacles(reports, level).filter(obstacle => obstacle.margin <= 0)
  "BLOCKERS {blocking.size}" + blocking.map(obstacle => " {obstacle.words()}").join("")
}

fn mast_reply(reports: Reports) -> Text {
  worst = obstacles(reports, 0).first() else return "UNSURVEYED"
  "MAST {(0.001 - worst.margin).text().without_trailing_zeros()}"
}

type Obstacle { margin: Meters, post: Post, height: WholeHeight }

// The reported posts under a level link, worst first. Bare ground is never as bad as any of them.
fn obstacles(reports: Reports, level: Int) -> List<Obstacle> {
  highest =
    reports.filter(((post, height)) => reports.all(other => other.0 != post or other.1 <= height))
  highest
    .map(((post, height)) => {
      bulge_and_room: Meters = if post == 1 { 0.025 } else { 0 }
      Obstacle { margin: Meters(level - height) - bulge_and_room, post, height }
    })
    .sorted_by(obstacle => (obstacle.margin, obstacle.post))
}

fn Obstacle.words(self) -> Text {
  "{@post} {@height} {@margin.text().without_trailing_zeros()}"
}
