// Looks for signs that the components' clocks don't agree.
import ./exchanges { Exchange }

const tolerated_gap = 1s

// One component left an exchange `gap` before another arrived. Either their clocks differ or their
// coupling lags, and the logs can't tell which.
pub data Mismatch { leaver: Size, arriver: Size, gap: Duration }

// Returns the largest that's over a second, and of equals the latest.
pub fn worst_mismatch(window: [Exchange]) -> Mismatch? {
  claim (result is none) == every exchange in window {
    every one in exchange.parts {
      every other in exchange.parts { other.arrived - one.left_by() <= 1s }
    }
  }

  claim if result is some(worst) {
    every exchange in window {
      every one in exchange.parts {
        every other in exchange.parts { other.arrived - one.left_by() <= worst.gap }
      }
    }
  }

  var worst: Mismatch? = none
  for exchange in window {
    found = mismatch_at(exchange)
    if found.gap > tolerated_gap and found.gap >= (worst?.gap else 0s) { worst = found }
  }

  worst
}

// The gap is zero or less if all of them were there at once.
fn mismatch_at(exchange: Exchange) -> Mismatch {
  parts = exchange.parts
  first =
    parts.min_by(part => (part.left_by(), part.component)) else panic("an exchange has a part")
  last = parts.max_by(part => (part.arrived, -part.component)) else panic("an exchange has a part")
  Mismatch { leaver: first.component, arriver: last.component, gap: last.arrived - first.left_by() }
}
