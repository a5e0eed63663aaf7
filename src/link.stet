// The geometry of a radio link. It's all in whole millimeters, so that each length is rounded just
// once, from its exact value.
import ./units { Frequency, Height, Meters, Spot, Stretch }

// Where a link's antennas stand, and what they send.
pub data Hop { from: Spot, to: Spot, frequency: Frequency } where from < to

// A hop with the heights of its antennas.
pub data Link { hop: Hop, west: Height, east: Height }

// A link in which one antenna's height, or a height for both, is still to be found.
pub data Plan { hop: Hop, west: Height?, east: Height? } where west is none or east is none

pub data Obstacle { spot: Spot, height: Height, margin: Meters }

pub spec fn Hop.has(self, spot: Spot) -> Bool { @from <= spot <= @to }

pub fn Hop.stretch(self) -> Stretch { Stretch { from: @from, to: @to } }

fn Hop.length(self) -> Int { @to.units - @from.units }
fn Hop.west_of(self, spot: Spot) -> Int { spot.units - @from.units }
fn Hop.east_of(self, spot: Spot) -> Int { @to.units - spot.units }

// The claims measure a spot for themselves: it's a millimeters past `from`, and b short of `to`.
spec fn Hop.a(self, spot: Spot) -> Int { spot.units - @from.units }
spec fn Hop.b(self, spot: Spot) -> Int { @to.units - spot.units }

// In meters it's a × b / 17,000,000, rounded up.
fn Hop.bulge(self, spot: Spot) -> Int {
  require @from <= spot <= @to
  claim (result - 1) * 17_000_000 * 1000 < @a(spot) * @b(spot) <= result * 17_000_000 * 1000
  claim 0 <= result <= 15_000_000

  (@west_of(spot) * @east_of(spot)).ceil_div(17_000_000_000)
}

// The beam needs 60% of the first Fresnel zone, which in meters is
// 0.6 × √(0.3 × a × b / (ghz × (a + b))). This is that, squared and with no fractions.
spec fn Hop.is_enough_room(self, spot: Spot, room: Int) -> Bool {
  room * room * (@frequency.units * (@a(spot) + @b(spot)))
    >= 600 * 600 * 3 / 10 * (@a(spot) * @b(spot))
}

// The least room that's enough.
fn Hop.room(self, spot: Spot) -> Int {
  require @from <= spot <= @to
  claim @is_enough_room(spot, result) and (result == 0 or not @is_enough_room(spot, result - 1))
  claim 0 <= result <= 4_000_000_000

  // A whole number's square reaches a fraction exactly when it reaches that fraction rounded up.
  numerator = i128(108_000) * (@west_of(spot) * @east_of(spot))
  denominator = @frequency.units * @length()
  square = Int((numerator + denominator - 1) / denominator)
  root = square.isqrt()
  if root * root == square { root } else { root + 1 }
}

// The straight line between the antennas, rounded down.
fn Link.line(self, spot: Spot) -> Int {
  require @hop.from <= spot <= @hop.to
  spec a = @hop.a(spot)
  spec b = @hop.b(spot)
  claim result * (a + b) <= @west.units * b + @east.units * a < (result + 1) * (a + b)
  claim 0 <= result <= 10_000_000

  (@west.units * @hop.east_of(spot) + @east.units * @hop.west_of(spot)) / @hop.length()
}

// The margin of an obstacle of height 0, in millimeters. It means nothing outside the link.
pub spec fn Link.headroom(self, spot: Spot) -> Int {
  opaque
  if @hop.has(spot) { @line(spot) - @hop.bulge(spot) - @hop.room(spot) } else { 0 }
}

pub fn Link.obstacle(self, spot: Spot, height: Height) -> Obstacle {
  require @hop.from <= spot <= @hop.to
  claim result.spot == spot and result.height == height
  claim result.margin.units == @headroom(spot) - height.units

  margin = @line(spot) - @hop.bulge(spot) - @hop.room(spot) - height.units
  Obstacle { spot, height, margin: Meters.units(margin) }
}

// The link with `mast` in place of each height that's to be found.
pub spec fn Plan.link(self, mast: Height) -> Link {
  Link { hop: @hop, west: @west else mast, east: @east else mast }
}

// The lowest height that takes the link over one obstacle, or none if even the highest doesn't.
pub fn Plan.mast_over(self, spot: Spot, height: Height) -> Height? {
  require @hop.from <= spot <= @hop.to
  claim every mast: Height {
    (@link(mast).headroom(spot) > height.units) == (result is some(lowest) and lowest <= mast)
  }

  // The line has to reach this, or the margin isn't above zero.
  line = @hop.bulge(spot) + @hop.room(spot) + height.units + 1

  // These two are multiplied by the link's length, so that nothing is rounded until the end: how
  // far a mast of 0 leaves the line below that, and how far each millimeter of mast lifts it.
  var shortfall = line * @hop.length(), lift = 0
  if @west is some(west) {
    shortfall -= west.units * @hop.east_of(spot)
  } else {
    lift += @hop.east_of(spot)
  }

  if @east is some(east) {
    shortfall -= east.units * @hop.west_of(spot)
  } else {
    lift += @hop.west_of(spot)
  }

  prove every mast: Height {
    (@link(mast).headroom(spot) > height.units) == (mast.units * lift >= shortfall)
  } by {
    spec link = @link(mast)
    line_reaches(link, spot, line)
    prove link.headroom(spot) - height.units == link.line(spot) - line + 1
    prove link.west.units * @hop.b(spot) + link.east.units * @hop.a(spot) - line * @hop.length()
      == mast.units * lift - shortfall
  }

  if shortfall <= 0 { return 0 }
  if lift == 0 { return none }  // The obstacle is at the other antenna.
  Height.of(Meters.units(shortfall.ceil_div(lift)))
}

// Rounding the line down doesn't change whether it reaches a whole number of millimeters.
proof fn line_reaches(link: Link, spot: Spot, level: Int) {
  require link.hop.has(spot)
  claim (link.line(spot) >= level)
    == (link.west.units * link.hop.b(spot) + link.east.units * link.hop.a(spot)
      >= level * link.hop.length())
}

pub fn Obstacle.blocks(self) -> Bool { @margin <= 0 }

pub fn Obstacle.is_worse_than(self, other: Obstacle) -> Bool {
  @margin < other.margin or (@margin == other.margin and @spot < other.spot)
}
