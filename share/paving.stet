// What the crew have recorded of a street as paved.
import json { Json }
import ./plan { Pass, Plan }
import ./street { Metres, Side, Spot }

// A pass as it was published, and the point at which it ended.
pub data Paved { pass: Pass, stop: Metres }

// A pass begins at an end of the street or at an earlier stop, so all that's behind it is paved.
pub fn Paved.has(self, metres: Metres) -> Bool {
  if @pass.direction is :up { metres <= @stop } else { metres >= @stop }
}

// Each side's are in the order that they were worked.
pub data Paving { odd: List<Paved> = [], even: List<Paved> = [] }

pub fn Paving.along(self, side: Side) -> [Paved] {
  match side {
    :odd => @odd
    :even => @even
  }
}

pub fn Paving.has(self, spot: Spot) -> Bool { @along(spot.side).any(it => it.has(spot.metres)) }

// How far each side got, if that's been recorded since the last plan. These can still be undone.
pub data Stops { odd: Metres? = none, even: Metres? = none }
pub Stops is Json

pub fn Stops.along(self, side: Side) -> Metres? {
  match side {
    :odd => @odd
    :even => @even
  }
}

// What's paved once the crew, working to `plan`, have made these stops.
pub fn Paving.after(self, plan: Plan, stops: Stops) -> Paving {
  // The rules and the code both call this, so only this claim would notice a mistake in it.
  claim every side: Side {
    (was, now) = (@along(side), result.along(side))
    match stops.along(side) {
      none => now == was
      some(stop) => now.size == was.size + 1
        and now.starts_with(was)
        and now.last() == Paved { pass: plan.pass(side), stop }
    }
  }

  var paving = copy self
  if stops.odd is some(stop) { paving.odd.push(Paved { pass: plan.odd, stop }) }
  if stops.even is some(stop) { paving.even.push(Paved { pass: plan.even, stop }) }
  paving
}
