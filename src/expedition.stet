// An expedition is three descents, each with a waterfall of its own.
import ../share/flips { Waterfall }
import ../share/leg { Leg, Stage, Stars }
import ./descent { Descent }
import ./waterfall { draw }

// `descent` is the leg's number in the logbook.
pub data PlayedLeg { descent: Int, explorer_id: Text, stars: Stars }

// `waterfall` is that of the leg which has come up, and is none once the expedition is over.
// `earlier_best` was the party's best when it started.
pub data Expedition {
  number: Int,
  waterfall: Waterfall?,
  played: List<PlayedLeg> = [],
  earlier_best: Int? = none,
}

// The leg that's under way, or that begins next. Returns none if the expedition is over.
pub fn Expedition.leg(self) -> Leg? {
  Leg { expedition: @number, stage: try @next_stage(), waterfall: try @waterfall }
}

fn Expedition.next_stage(self) -> Stage? { Stage.all.get(@played.size) }

// Whoever explored the last leg, if there's another to come.
pub fn Expedition.resting_id(self) -> Text? {
  if @leg() is none { none } else { @played.last()?.explorer_id }
}

pub fn Expedition.is_finished(self) -> Bool { @next_stage() is none }

pub fn Expedition.total(self) -> Int { @played.sum(leg => leg.stars) }

// The party's best finished total, counting this expedition's once it has one.
pub fn Expedition.best(self) -> Int? {
  if @is_finished() { max(@total(), @earlier_best else 0) } else { @earlier_best }
}

// Scores a leg that has ended, and brings up the next.
pub fn Expedition.finish_leg(edit self, ended: Descent, explorer_id: Str) {
  @played.push(PlayedLeg { descent: ended.number, explorer_id, stars: ended.stars() })
  @waterfall = @next_stage().map(stage => draw(stage, ended.next_lot))
}
