// The lines that clients send. README.md describes them.
import ./survey { Report }
import ./units { Height, Meters, PathName, Spot }

pub const max_line_size = 1024

pub type Request = report(Report)

// Why a line isn't a request.
pub table Mistake | reply: Str {
  unknown         | "ERR unknown command"
  usage           | "ERR usage: REPORT path spot height"
  path            | "ERR path: use 1 to 64 letters, digits, dashes, underscores or dots"
  spot            | "ERR spot: use meters from 0 to 1000000, with up to 3 decimals"
  height          | "ERR height: use meters from 0 to 10000, with up to 3 decimals"
}

pub fn parse(line: [u8]) -> Request fails Mistake {
  text = line.utf8_lossy().lower_ascii()
  match text.words().list() {
    ["report", path, spot, height] => {
      :report(Report {
        path: parse_path(path),
        spot: parse_spot(spot),
        height: parse_height(height),
      })
    }
    ["report", ..] => fail Mistake.usage
    else => fail Mistake.unknown
  }
}

fn parse_path(word: Str) -> PathName { PathName.of(word) else fail Mistake.path }

fn parse_spot(word: Str) -> Spot {
  Spot.of(Meters.read(word) else fail Mistake.spot) else fail Mistake.spot
}

fn parse_height(word: Str) -> Height {
  Height.of(Meters.read(word) else fail Mistake.height) else fail Mistake.height
}
