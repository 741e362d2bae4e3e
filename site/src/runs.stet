// The runs' starts, along the brow of the hill. A run is only a place to push off from. Where it
// goes from there is up to the slope, and to the grooves that earlier sleds have left.
import shading { Vec2, vec2 }
import ./cocoa_stand
import ./hill { BowlId }
import ./mind { RunId, run_count }

const runs_per_bowl = run_count / hill.bowl_count
const spacing: F32 = 12

const names: [Literal; run_count] = [
  "Teacup", "Mitten", "Duckling", "Snail Mail", "Marshmallow",
  "Otter", "Ribbon", "Foxtrot", "Shoelace", "Magpie",
  "Corkscrew", "Comet", "Dragon", "Thunder", "Icicle",
  "Hare", "Whistler", "Pretzel", "Chimney", "Last Biscuit",
]

const starts: List<Vec2> = List.filled_by(run_count, run => {
  x = hill.bowl_center(run / runs_per_bowl) + F32(run % runs_per_bowl - runs_per_bowl / 2) * spacing
  vec2(x, hill.brow(x))
})

pub fn name(run: RunId) -> Str { names[run] }

pub fn bowl(run: RunId) -> BowlId { run / runs_per_bowl }

pub fn start(run: RunId) -> Vec2 { starts[run] }

pub fn flag(run: RunId) -> Vec2 { start(run) + vec2(3.2, 1) }

// Anyone in this patch, on the start or just below it, is in the way of the next sled.
pub fn is_in_the_way(run: RunId, at: Vec2) -> Bool {
  offset = at - start(run)
  offset.x.abs() <= 3 and -0.4 <= offset.y <= 5.5
}

// Whether any of that patch is under the cocoa stand.
pub fn is_under_stand(run: RunId, stand: Vec2) -> Bool {
  offset = stand - start(run)
  offset.x.abs() <= 3 + cocoa_stand.half_width and -0.4 <= offset.y <= 5.5 + cocoa_stand.depth
}

// The build works this out, since the prover can't follow the hill's curves.
const starts_are_apart: Bool = List.filled_by(run_count, run => run).all(run => {
  List
    .filled_by(run_count, other => other)
    .all(other => is_in_the_way(run, start(other)) == (other == run))
})

// Someone on a start is in the way of that run, and of no other.
pub proof fn blocks_one_run(run: RunId, other: RunId) {
  claim is_in_the_way(run, start(other)) == (other == run)

  prove starts_are_apart
}

pub fn is_below_a_start(at: Vec2) -> Bool {
  0 < at.y - hill.brow(at.x) < 10 and starts.any(start => (at.x - start.x).abs() < spacing * 0.55)
}

// Where the child who has `ahead` others in front of them stands. The line zigzags back from the
// start, and a very long one bunches up at the end.
pub fn place_in_line(run: RunId, ahead: Size) -> Vec2 {
  along = F32(ahead)
  back = 10 - 10 / (1 + along * 0.09)
  start(run) + vec2((along * 0.45).sin() * min(along * 0.9, 4.6), -1.2 - back * 1.15)
}
