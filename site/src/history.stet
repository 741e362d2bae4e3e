// Who first rode each run, and how often it has been ridden.
import bytes { Bytes }
import ./mind { RunId, run_count }

// `pioneer` is the number of the child who set off first, and `rides` counts those that have ended.
pub data Story { pioneer: Size, rides: Size }

pub type History { stories: List<Story?> } where stories.size == run_count
pub History is Bytes

pub fn History.new() -> History { History { stories: List.filled(run_count, none) } }

pub fn History.note_rider(edit self, run: RunId, rider: Size) {
  if @stories[run] is none { @stories[run] = Story { pioneer: rider, rides: 0 } }
}

pub fn History.count_ride(edit self, run: RunId) {
  edit story = @stories[run] else panic("a rider is noted before their ride ends")
  story.rides += 1
}

pub fn History.of(self, run: RunId) -> Story? { @stories[run] }

pub fn History.rides(self) -> Int { @stories.sum(story => story?.rides else 0) }

test "a run remembers its first rider, and counts them all" {
  var history = History()
  for (run, rider) in [(3, 40), (5, 41), (3, 7)] { history.note_rider(run, rider) }
  for run in [3, 5, 3] { history.count_ride(run) }

  expect history.of(3) == Story { pioneer: 40, rides: 2 }
  expect history.of(4) is none and history.rides() == 3
}
