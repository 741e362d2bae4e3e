// The line at each start. It's read afresh from the children at each tick, so it can't fall out of
// step with them.
import ./child { Child }
import ./day { tick_seconds }
import ./mind { RunId, run_count }

// `index` is the child's position in the crowd.
data Waiter { index: Size, number: Size, since: Size }

// `headways` has the seconds for which the last sled on each run has been under way, if there is
// one.
pub type Lines { waiting: List<List<Waiter>>, headways: List<F32> }
  where waiting.size == run_count and headways.size == run_count

pub fn Lines.of(children: [Child]) -> Lines {
  var waiting = List.filled(run_count, List<Waiter>())
  var headways = List.filled(run_count, F32.max_value())
  for index, child in children {
    if child.activity is :queueing(since) and child.mind.choice is some(run) {
      waiting[run].push(Waiter { index, number: child.number, since })
    } else if child.activity is :riding(ride) {
      headways[ride.run] = min(headways[ride.run], ride.seconds)
    }
  }

  for edit line in waiting { line.sort_by(waiter => waiter.since) }

  Lines { waiting, headways }
}

pub fn Lines.length(self, run: RunId) -> Size { @waiting[run].size }

// How many are ahead of this child. For one who isn't in the line, that's all of it.
pub fn Lines.ahead_of(self, run: RunId, number: Size) -> Size {
  @waiting[run].find_where(waiter => waiter.number == number) else @length(run)
}

// The seconds that this child can expect to wait. Each of those ahead takes one as a rule, or else
// as long as the line has now stood still.
pub fn Lines.wait(self, run: RunId, number: Size, tick: Size) -> F32 {
  head = @waiting[run].first() else return 0
  standstill = min(F32(tick - head.since) * tick_seconds, @headways[run])
  F32(@ahead_of(run, number)) * max(standstill, 1)
}

// The position in the crowd of whoever has waited longest.
pub fn Lines.first(self, run: RunId) -> Size? { @waiting[run].first()?.index }
