// The lines that clients send, and the replies. README.md describes them.
import ./changes { Alias, Entry, Report }
import ./link { Hop, Link, Obstacle, Plan }
import ./sight { Blockers }
import ./state { Reply, Request }
import ./units { Frequency, Gigahertz, Height, Meters, PathName, Spot, Stretch }

pub const max_line_size = 1024

// Why a line isn't a request.
pub table Mistake | reply: Str {
  unknown         | "ERR unknown command"
  report_usage    | "ERR usage: REPORT path spot height"
  alias_usage     | "ERR usage: ALIAS name path"
  tallest_usage   | "ERR usage: TALLEST path from to"
  clears_usage    | "ERR usage: CLEARS path height"
  sight_usage     | "ERR usage: SIGHT path from west to east ghz"
  blockers_usage  | "ERR usage: BLOCKERS path from west to east ghz"
  mast_usage      | "ERR usage: MAST path from west to east ghz, with ? for west, east or both"
  path            | "ERR path: use 1 to 64 letters, digits, dashes, underscores or dots"
  spot            | "ERR spot: use meters from 0 to 1000000, with up to 3 decimals"
  height          | "ERR height: use meters from 0 to 10000, with up to 3 decimals"
  stretch         | "ERR stretch: give the west end first"
  hop             | "ERR link: give two different spots, the west one first"
  frequency       | "ERR frequency: use GHz from 0.1 to 100, with up to 3 decimals"
}

// Whether the line's words ask for exactly this request. std says what a number's spelling means.
spec fn asks_for(line: [u8], request: Request) -> Bool {
  words = line.utf8_lossy().lower_ascii().word_list()
  match request {
    :execute(Entry { change: :report(report) }) => words.size == 4
      and words[0] == "report"
      and words[1] == report.path
      and Meters.read(words[2]) == report.spot
      and Meters.read(words[3]) == report.height
    :execute(Entry { change: :alias(alias) }) =>
      words.size == 3 and words[0] == "alias" and words[1] == alias.name and words[2] == alias.path
    :look_up(:tallest(path, stretch)) => words.size == 4
      and words[0] == "tallest"
      and words[1] == path
      and Meters.read(words[2]) == stretch.from
      and Meters.read(words[3]) == stretch.to
    :look_up(:clears(path, height)) => words.size == 3
      and words[0] == "clears"
      and words[1] == path
      and Meters.read(words[2]) == height
    :look_up(:sight(path, link)) => asks_about(line, "sight", path, link.hop)
      and Meters.read(words[3]) == link.west
      and Meters.read(words[5]) == link.east
    :look_up(:blockers(path, link)) => asks_about(line, "blockers", path, link.hop)
      and Meters.read(words[3]) == link.west
      and Meters.read(words[5]) == link.east
    :look_up(:mast(path, plan)) => asks_about(line, "mast", path, plan.hop)
      and spells_antenna(words[3], plan.west)
      and spells_antenna(words[5], plan.east)
  }
}

spec fn spells_antenna(word: Str, height: Height?) -> Bool {
  if height is some(known) { Meters.read(word) == known } else { word == "?" }
}

// All of a question about a link, but for the antennas' heights.
spec fn asks_about(line: [u8], command: Str, path: PathName, hop: Hop) -> Bool {
  words = line.utf8_lossy().lower_ascii().word_list()
  words.size == 7
    and words[0] == command
    and words[1] == path
    and Meters.read(words[2]) == hop.from
    and Meters.read(words[4]) == hop.to
    and Gigahertz.read(words[6]) == hop.frequency
}

pub fn parse(line: [u8]) -> Request fails Mistake {
  // A line is never taken for a request that it doesn't ask for.
  claim if succeeds { asks_for(line, result) }

  // A line that asks for a valid request is never refused.
  claim every request: Request {
    if asks_for(line, request) { succeeds }
  }

  claim never panics

  text = line.utf8_lossy().lower_ascii()
  match text.words().list() {
    ["report", path, spot, height] =>
      :execute(Entry { change: :report(parse_report(path, spot, height)) })
    ["alias", name, path] =>
      :execute(Entry { change: :alias(Alias { name: parse_path(name), path: parse_path(path) }) })
    ["tallest", path, from, to] => :look_up(:tallest(parse_path(path), parse_stretch(from, to)))
    ["clears", path, height] => :look_up(:clears(parse_path(path), parse_height(height)))
    ["sight", path, from, west, to, east, ghz] =>
      :look_up(:sight(parse_path(path), parse_link(from, west, to, east, ghz)))
    ["blockers", path, from, west, to, east, ghz] =>
      :look_up(:blockers(parse_path(path), parse_link(from, west, to, east, ghz)))
    ["mast", path, from, west, to, east, ghz] =>
      :look_up(:mast(parse_path(path), parse_plan(from, west, to, east, ghz)))
    ["report", ..] => fail Mistake.report_usage
    ["alias", ..] => fail Mistake.alias_usage
    ["tallest", ..] => fail Mistake.tallest_usage
    ["clears", ..] => fail Mistake.clears_usage
    ["sight", ..] => fail Mistake.sight_usage
    ["blockers", ..] => fail Mistake.blockers_usage
    ["mast", ..] => fail Mistake.mast_usage
    else => fail Mistake.unknown
  }
}

fn parse_report(path: Str, spot: Str, height: Str) -> Report {
  Report { path: parse_path(path), spot: parse_spot(spot), height: parse_height(height) }
}

fn parse_path(word: Str) -> PathName { PathName.of(word) else fail Mistake.path }

fn parse_spot(word: Str) -> Spot {
  Spot.of(Meters.read(word) else fail Mistake.spot) else fail Mistake.spot
}

fn parse_height(word: Str) -> Height {
  Height.of(Meters.read(word) else fail Mistake.height) else fail Mistake.height
}

// A backward stretch is refused, because answering 0 for it would make it look clear.
fn parse_stretch(from_word: Str, to_word: Str) -> Stretch {
  from = parse_spot(from_word)
  to = parse_spot(to_word)
  if from > to { fail Mistake.stretch }
  Stretch { from, to }
}

fn parse_frequency(word: Str) -> Frequency {
  Frequency.of(Gigahertz.read(word) else fail Mistake.frequency) else fail Mistake.frequency
}

fn parse_hop(from_word: Str, to_word: Str, ghz: Str) -> Hop {
  from = parse_spot(from_word)
  to = parse_spot(to_word)
  if from >= to { fail Mistake.hop }
  Hop { from, to, frequency: parse_frequency(ghz) }
}

fn parse_link(from: Str, west: Str, to: Str, east: Str, ghz: Str) -> Link {
  Link { hop: parse_hop(from, to, ghz), west: parse_height(west), east: parse_height(east) }
}

fn parse_plan(from: Str, west: Str, to: Str, east: Str, ghz: Str) -> Plan {
  if west != "?" and east != "?" { fail Mistake.mast_usage }
  Plan { hop: parse_hop(from, to, ghz), west: parse_antenna(west), east: parse_antenna(east) }
}

fn parse_antenna(word: Str) -> Height? {
  if word == "?" { none } else { parse_height(word) }
}

pub fn format_reply(reply: Reply) -> Text {
  // OK is said exactly when the engine has saved this very report or alias in its log.
  claim (result == "OK") == (reply is :answered(_))

  // A planner is told YES or NO exactly when the survey said so.
  claim (result == "YES") == (reply is :looked_up(:clears(true)))
  claim (result == "NO") == (reply is :looked_up(:clears(false)))

  // A link is called clear exactly when its worst obstacle's margin is above zero.
  claim result.starts_with("CLEAR") == (reply is :looked_up(:sight(worst)) and worst.margin > 0)
  claim result.starts_with("BLOCKED") == (reply is :looked_up(:sight(worst)) and worst.margin <= 0)
  claim (result == "NONE") == (reply is :looked_up(:mast(none)))
  claim (result == "UNSURVEYED") == (reply is :looked_up(:unsurveyed) | :refused(:unsurveyed))
  claim result.starts_with("ERR ") == (reply is :refused(:taken))

  // A request that failed is told to retry, and is never given a height.
  claim if reply is :failed(_) { result.starts_with("RETRY ") }

  match reply {
    :answered(_) => "OK"
    :looked_up(:tallest(height)) => "HEIGHT {format_meters(height)}"
    :looked_up(:clears(true)) => "YES"
    :looked_up(:clears(false)) => "NO"
    :looked_up(:sight(worst)) if worst.blocks() => "BLOCKED {format_obstacle(worst)}"
    :looked_up(:sight(worst)) => "CLEAR {format_obstacle(worst)}"
    :looked_up(:blockers(blockers)) => "BLOCKERS {format_blockers(blockers)}"
    :looked_up(:mast(some(height))) => "MAST {format_meters(height)}"
    :looked_up(:mast(none)) => "NONE"
    :looked_up(:unsurveyed) | :refused(:unsurveyed) => "UNSURVEYED"
    :refused(:taken) => "ERR name: it's already an alias for another path"
    :failed(_) => "RETRY unavailable"
  }
}

fn format_blockers(blockers: Blockers) -> Text {
  var text = "{blockers.count}"
  for obstacle in blockers.listed { text.add(" {format_obstacle(obstacle)}") }
  text
}

fn format_obstacle(obstacle: Obstacle) -> Text {
  Obstacle { spot, height, margin } = obstacle
  "{format_meters(spot)} {format_meters(height)} {format_meters(margin)}"
}

fn format_meters(length: Meters) -> Text { length.text().without_trailing_zeros() }
