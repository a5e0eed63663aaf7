// The names and measures that reports and questions are made of.

// Exact to the millimeter.
pub type Meters = Decimal(3)

pub const max_spot: Meters = 1_000_000  // This is far beyond any radio link.

// A distance from a path's west end.
pub type Spot = Meters where 0 <= it <= max_spot

// It includes both ends.
pub data Stretch { from: Spot, to: Spot } where from <= to

pub const everywhere: Stretch = Stretch { from: 0, to: max_spot }

pub spec fn Stretch.has(self, spot: Spot) -> Bool { @from <= spot <= @to }

pub type Height = Meters where 0 <= it <= 10_000

const name_bytes = ascii_set("abcdefghijklmnopqrstuvwxyz0123456789-_.")

// It has no capitals, so that each path has only one spelling.
pub type PathName = Text where 1 <= it.size <= 64 and it.bytes.all(byte => name_bytes.has(byte))

// Exact to the megahertz.
pub type Gigahertz = Decimal(3)

pub type Frequency = Gigahertz where 0.1 <= it <= 100
