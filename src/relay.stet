// Lets several cores work through numbered batches, when some steps have to see them in order. A
// core takes its batch through every step, so the batch stays in its cache, and only each step's
// small state is handed from core to core.
import cores
import tasks

// Each lane has one state, which batches 0, 1, 2 and so on take in turn.
pub port type Relay<S: Owned> { lanes: List<Lane<S>> }

// `state` is none while batch number `turn` has it.
type Lane<S: Owned> { turn: Int, state: S?, handed_over: tasks.Notify }

// Another core failed, so this one's turn will never come.
pub data Abandoned {}

pub fn new<S: Owned>(lanes: Size, start: fn() -> S) -> Relay<S> {
  of(List.filled_by(lanes, _ => start()))
}

// Has a lane for each of the states.
pub fn of<S: Owned>(take states: List<S>) -> Relay<S> {
  var lanes = List<Lane<S>>()
  for state in take states {
    lanes.push(Lane { turn: 0, state, handed_over: tasks.Notify.new() })
  }

  Relay { lanes }
}

// With more than this, the steps that go in order would keep the others waiting.
const max_cores = 8

// How many cores to share so many batches among. Core c takes batch c, and every n-th after it.
pub fn cores_for(batches: Int) -> Int {
  claim 1 <= result <= max_cores

  min(cores.count(), batches.clamp(1, max_cores))
}

// Calls `work` on a lane's state, once every earlier batch has had it. If `work` fails, no later
// batch gets a turn.
pub inline fn in_turn<S: Owned, R, E>(
  relay: port Relay<S>,
  lane: Size,
  batch: Int,
  work: fn(edit S) -> R fails E,
) -> R fails E | Abandoned {
  wait_for_turn(relay, lane, batch)
  var state = relay.take_state(lane)
  result = work(edit state)
  relay.hand_over(lane, state)
  result
}

// Returns a lane's state, after the last batch.
pub fn finish<S: Owned>(relay: port Relay<S>, lane: Size) -> S { relay.take_state(lane) }

fn wait_for_turn<S: Owned>(relay: port Relay<S>, lane: Size, batch: Int) fails Abandoned {
  if relay.turn(lane) == batch { return }
  if not relay.handed_over(lane).wait_until(() => relay.turn(lane) == batch) { fail Abandoned {} }
}

internal fn Relay.turn(self, lane: Size) -> Int { @lanes[lane].turn }

internal fn Relay.handed_over(self, lane: Size) -> tasks.Notify { @lanes[lane].handed_over }

internal fn Relay.take_state(edit self, lane: Size) -> S {
  @lanes[lane].state.take() else panic("one batch has the state at a time")
}

internal fn Relay.hand_over(edit self, lane: Size, take state: S) uses tasks {
  edit held = @lanes[lane]
  held.state = state
  held.turn += 1
  held.handed_over.wake_all()
}
