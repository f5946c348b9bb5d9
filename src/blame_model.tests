// Plays runs whose steps vary, in turns or not, and compares the board's figures with a slow model
// of the rules. The model knows when each component began and arrived, and reads no logs.
import ./blame
import ./causes { Cause }
import ./history { History }
import ./replay { Speedup }
import ./samples { entries, job_of, order_of }
import ./timeline { Timeline }

// Times are small so that ties are common.
type Seconds = Int where 0 <= it <= 3

// A component that `jumps_in` doesn't wait for its turn.
data Work { delay: Seconds, computing: Seconds, saving: Seconds, jumps_in: Seconds }
type Steps = List<[Work; 4]> where 2 <= it.size <= 6

// The second component leads, so that the order isn't that of the components.
const sequence: List<Size> = [1, 3, 0, 2]

// Each may run after any that are earlier in the sequence.
fn lists_from(bits: u8) -> List<List<Size>> {
  var lists = List<List<Size>>.filled(4, []), left = bits
  for place, follower in sequence {
    for leader in sequence[..place] {
      if left % 2 == 1 { lists[follower].push(leader) }
      left /= 2
    }

    if bits >= 128 { lists[follower].reverse() }
  }

  lists
}

data Played { began: Int, arrived: Int, work: Work }

fn play(lists: [List<Size>], steps: Steps) -> List<List<Played>> {
  var played = List<List<Played>>(), met = 0
  for step in steps {
    var own = step.map(work => Played { began: 0, arrived: 0, work })
    for component in sequence {
      work = step[component]
      turn = if work.jumps_in == 3 {
        none
      } else {
        lists[component].map(one => own[one].arrived).max()
      }

      own[component].began = (turn else met) + work.delay / 2
      own[component].arrived = own[component].began + work.computing + work.saving
    }

    met = own.map(one => one.arrived).max() else 0
    played.push(own)
  }

  played
}

fn script(played: [List<Played>], component: Size) -> Text {
  var lines = "0 start 0"
  for date, step in played {
    Played { began, arrived, work } = step[component]
    lines += ", {began} compute {date}, {began + work.computing} save {date + 1}, "
      + "{arrived} saved {date + 1}, {arrived} wait {date + 1}"
  }

  lines
}

data Model { lists: List<List<Size>>, played: List<List<Played>> }

// The one that this component waited for, of those whose order counts.
fn Model.waited_for(self, step: Size, component: Size) -> Size? {
  own = @played[step]
  var latest: Size? = none
  for leader in @lists[component] {
    if own[leader].arrived > own[component].began { continue }
    if latest is some(other) and own[other].arrived >= own[leader].arrived { continue }
    latest = leader
  }

  latest
}

fn Model.turn_wait(self, step: Size, component: Size) -> Int {
  if step == 0 or @waited_for(step, component) is none { return 0 }
  @played[step][component].began - (@played[step].map(one => one.began).min() else 0)
}

fn Model.wait_at(self, step: Size, component: Size) -> Int {
  @played[step + 1][component].began
    - @played[step][component].arrived
    - @turn_wait(step + 1, component)
}

// The earliest member comes first.
fn Model.chain(self, step: Size, last: Size) -> List<Size> {
  earlier = @waited_for(step, last) else return [last]
  @chain(step, earlier) + [last]
}

fn Model.chains(self, step: Size) -> List<List<Size>> {
  sequence
    .filter(last => @played[step].all(other => other.arrived <= @played[step][last].arrived))
    .map(last => @chain(step, last))
}

fn Model.caused(self, step: Size) -> List<Duration> {
  (own, chains) = (@played[step], @chains(step))
  met = own.map(one => one.arrived).max() else 0
  members = Set.of(chains.flat_map(chain => chain)).keys()
  to_blame = own.sum(one => met - one.arrived) + members.sum(member => @turn_wait(step, member))
  portion = 1s * to_blame / chains.size
  var caused = List.filled(4, 0s)
  for chain in chains {
    whole = chain.sum(member => own[member].arrived - own[member].began)
    for member in chain {
      took = own[member].arrived - own[member].began
      caused[member] += if whole == 0 { portion / chain.size } else { portion * took / whole }
    }
  }

  caused
}

fn Model.cause(self, step: Size, chain: [Size]) -> Cause {
  var cause = Cause.transfer, most = @wait_at(step, chain[chain.size - 1]) - 1
  for member in chain {
    work = @played[step][member].work
    if work.computing > most { (cause, most) = (:late(member, :computing), work.computing) }
    if work.saving > most { (cause, most) = (:late(member, :saving), work.saving) }
  }

  cause
}

fn history_from(model: Model, flushes: [u8]) -> History {
  var unread = List.filled_by(4, component => entries(script(model.played, component)).reversed())
  var timelines = List.filled(4, Timeline.new()), history = History.new(4)
  var next = flushes.map(choice => choice % 4)
  while not unread.all(lines => lines.is_empty()) {
    component = next.pop() else unread.find_max_by(lines => lines.size) else 0
    if unread[component].pop() is some(line) { timelines[component].add(line, :equal_months) }
    history.catch_up(job_of(timelines), order_of(model.lists))
  }

  history
}

test "the waiting, the blame and the causes are as the rules say, however the logs are flushed" (
  bits: u8,
  steps: Steps,
  flushes: List<u8>,
) {
  lists = lists_from(bits)
  model = Model { lists, played: play(lists, steps) }
  history = history_from(model, flushes)
  expect history.exchanges.size == steps.size - 1 and history == history_from(model, [])

  for step, exchange in history.exchanges {
    for part in exchange.parts {
      waiting = model.turn_wait(step, part.component) + model.wait_at(step, part.component)
      expect part.times_in_step().waiting == 1s * waiting
    }

    blamed = blame.over([exchange], 4)
    expect blamed.map(own => own.waiting) == model.caused(step)
    expect blamed.all(own => (own.exchanges == 1) == (own.waiting > 0s))
    if model.chains(step) is [chain] and chain.size > 1 {
      expect causes.cause_of(history.exchanges, step) == model.cause(step, chain)
    }
  }

  // No waiting is blamed twice, even at different exchanges.
  expect history.blame == blame.over(history.exchanges, 4)
  logged =
    sequence.sum(component => samples.timeline_of(script(model.played, component)).totals.waiting)
  expect history.exchanges.sum(exchange => exchange.total_waiting()) <= logged
  expect history.blame.sum(own => own.waiting) <= logged
}

// The same steps, with one component computing in no time or nobody saving.
fn without(steps: Steps, change: replay.Change) -> Steps {
  steps.map(step => {
    var changed = step
    for component in 0..4 {
      match change {
        :no_saves => changed[component].saving = 0
        :faster(speedup) => if speedup.component == component { changed[component].computing = 0 }
      }
    }

    changed
  })
}

test "a replay has the arrivals and the blame of a run that really had less to do" (
  bits: u8,
  drawn: Steps,
  quicker: Seconds?,
) {
  change: replay.Change = if quicker is some(component) {
    :faster(Speedup { component, percent: 100 })
  } else {
    :no_saves
  }

  lists = lists_from(bits)
  var steps = drawn
  for edit step in steps {
    for edit work in step { work.jumps_in = 0 }
  }

  real = history_from(Model { lists, played: play(lists, steps) }, [])
  less = Model { lists, played: play(lists, without(steps, change)) }
  for step, exchange in replay.replay(real.exchanges, 4, change) {
    for part in exchange.parts {
      expect part.arrived == samples.at(less.played[step][part.component].arrived)
    }

    expect blame.over([exchange], 4).map(own => own.waiting) == less.caused(step)
  }
}
