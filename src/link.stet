// The geometry of a radio link. It's all in whole millimeters, so that each length is rounded just
// once, from its exact value.
import ./units { Frequency, Height, Meters, Spot, Stretch }

// Where a link's antennas stand, and what they send.
pub data Hop { from: Spot, to: Spot, frequency: Frequency } where from < to

// A hop with the heights of its antennas.
pub data Link { hop: Hop, west: Height, east: Height }

// A link in which one antenna's height, or a height for both, is still to be found.
pub data Plan { hop: Hop, west: Height?, east: Height? } where west is none or east is none

pub data Obstacle { spot: Spot, height: Height, margin: Meters }

pub fn Hop.stretch(self) -> Stretch { Stretch { from: @from, to: @to } }

fn Hop.length(self) -> Int { @to.units - @from.units }
fn Hop.west_of(self, spot: Spot) -> Int { spot.units - @from.units }
fn Hop.east_of(self, spot: Spot) -> Int { @to.units - spot.units }

// In meters it's a × b / 17,000,000, rounded up.
fn Hop.bulge(self, spot: Spot) -> Int {
  require @from <= spot <= @to

  (@west_of(spot) * @east_of(spot)).ceil_div(17_000_000_000)
}

// 60% of the first Fresnel zone. In meters it's 0.6 × √(0.3 × a × b / (ghz × (a + b))), rounded up.
fn Hop.room(self, spot: Spot) -> Int {
  require @from <= spot <= @to

  // A whole number's square reaches a fraction exactly when it reaches that fraction rounded up.
  numerator = i128(108_000) * (@west_of(spot) * @east_of(spot))
  denominator = @frequency.units * @length()
  square = Int((numerator + denominator - 1) / denominator)
  root = square.isqrt()
  if root * root == square { root } else { root + 1 }
}

// The straight line between the antennas, rounded down.
fn Link.line(self, spot: Spot) -> Int {
  require @hop.from <= spot <= @hop.to

  (@west.units * @hop.east_of(spot) + @east.units * @hop.west_of(spot)) / @hop.length()
}

pub fn Link.obstacle(self, spot: Spot, height: Height) -> Obstacle {
  require @hop.from <= spot <= @hop.to

  margin = @line(spot) - @hop.bulge(spot) - @hop.room(spot) - height.units
  Obstacle { spot, height, margin: Meters.units(margin) }
}

// The lowest height that takes the link over one obstacle, or none if even the highest doesn't.
pub fn Plan.mast_over(self, spot: Spot, height: Height) -> Height? {
  require @hop.from <= spot <= @hop.to

  // The line has to reach this, or the margin isn't above zero.
  line = @hop.bulge(spot) + @hop.room(spot) + height.units + 1

  // These two are multiplied by the link's length, so that nothing is rounded until the end: how
  // far a mast of 0 leaves the line below that, and how far each millimeter of mast lifts it.
  var shortfall = line * @hop.length(), lift = 0
  if @west is some(west) {
    shortfall -= west.units * @hop.east_of(spot)
  } else {
    lift += @hop.east_of(spot)
  }

  if @east is some(east) {
    shortfall -= east.units * @hop.west_of(spot)
  } else {
    lift += @hop.west_of(spot)
  }

  if shortfall <= 0 { return 0 }
  if lift == 0 { return none }  // The obstacle is at the other antenna.
  Height.of(Meters.units(shortfall.ceil_div(lift)))
}

pub fn Obstacle.blocks(self) -> Bool { @margin <= 0 }

pub fn Obstacle.is_worse_than(self, other: Obstacle) -> Bool {
  @margin < other.margin or (@margin == other.margin and @spot < other.spot)
}
