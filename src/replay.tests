import ./samples { at, coupled_run, history_of }

type Days = List<(u8, u8, u8)> where it.size > 0

fn timing(window: [Exchange]) -> List<(Moment, Duration)> {
  window.flat_map(exchange => exchange.parts.map(part => (part.arrived, part.times.waiting)))
}

test "a preview matches a run in which the component really was faster" (
  days: Days,
  percent: Percent,
) {
  real =
    history_of(coupled_run(days.map(((a, b, c)) => [100 * Int(a), 100 * Int(b), 100 * Int(c)])))
  faster = history_of(coupled_run(days.map(((a, b, c)) => [
    100 * Int(a),
    (100 - percent) * b,
    100 * Int(c),
  ])))
  expect timing(replay(real.exchanges, 3, :faster(Speedup { component: 1, percent })))
    == timing(faster.exchanges)
}

test "taking the saves out matches a run whose saves took no time" (days: Days, save_seconds: u8) {
  seconds: List<List<Int>> = days.map(((a, b, c)) => [Int(a), Int(b), Int(c)])
  real = history_of(coupled_run(seconds, 2, save_seconds))
  expect timing(replay(real.exchanges, 3, :no_saves))
    == timing(history_of(coupled_run(seconds, 2, 0)).exchanges)
}

test "a component that couples less often limits the gain only at its own exchanges" {
  history = history_of([
    "0 compute 0, 10 wait 1, 10 compute 1, 20 wait 2, 20 compute 2",
    "0 compute 0, 17 wait 2, 20 compute 2",
    "0 compute 0, 1 wait 1, 10 compute 1, 11 wait 2, 20 compute 2",
  ])
  replayed = replay(history.exchanges, 3, :faster(Speedup { component: 0, percent: 50 }))
  expect replayed.map(exchange => exchange.met()) == [at(5), at(17)]
}
