// The line at each start. It's read afresh from the children at each tick, so it can't fall out of
// step with them.
import ./child { Child }
import ./mind { RunId, run_count }

// `index` is the child's position in the crowd.
data Waiter { index: Size, number: Size, since: Size }

pub type Lines { waiting: List<List<Waiter>> } where waiting.size == run_count

pub fn Lines.of(children: [Child]) -> Lines {
  var waiting = List.filled(run_count, List<Waiter>())
  for index, child in children {
    if child.activity is :queueing(since) and child.mind.choice is some(run) {
      waiting[run].push(Waiter { index, number: child.number, since })
    }
  }

  for edit line in waiting { line.sort_by(waiter => waiter.since) }

  Lines { waiting }
}

pub fn Lines.length(self, run: RunId) -> Size { @waiting[run].size }

// How many are ahead of this child. For one who isn't in the line, that's all of it.
pub fn Lines.ahead_of(self, run: RunId, number: Size) -> Size {
  @waiting[run].find_where(waiter => waiter.number == number) else @length(run)
}

// The position in the crowd of whoever has waited longest.
pub fn Lines.first(self, run: RunId) -> Size? { @waiting[run].first()?.index }
