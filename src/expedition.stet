// An expedition is three descents, each with a waterfall of its own.
import ../share/flips { Waterfall }
import ../share/leg { Leg }

// `waterfall` is that of the leg which has come up, and is none once the expedition is over.
pub data Expedition { number: Int, waterfall: Waterfall? }

// The leg that's under way, or that begins next. Returns none if the expedition is over.
pub fn Expedition.leg(self) -> Leg? {
  Leg { expedition: @number, stage: :first, waterfall: try @waterfall }
}
