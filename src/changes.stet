// The changes that can be made to the survey. These types are what's saved on disk, so `stet check`
// compares them with their earlier versions in saved/.
import bytes { Bytes }
import ./units { Height, PathName, Spot }

pub data Report { path: PathName, spot: Spot, height: Height }
pub Report is Bytes

// Makes `name` another name for `path`.
pub data Alias { name: PathName, path: PathName }

pub type Change = report(Report) | alias(Alias)

// What the log and a snapshot are made of. Earlier builds saved bare reports.
pub data Entry { change: Change }

pub Entry is Bytes {
  is_saved = true
  version = 2
  fn upgrade(take old: Report) -> Entry { Entry { change: :report(old) } }
}
