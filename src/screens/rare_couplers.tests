// Hangs and delays beside an ice sheet that couples once a year.
import system { FakeDisk }
import ../pretend { Component, Hang, Model }
import ../samples { RunJson, at }
import ../view { Rig }
import ../wording { duration }
import ./runs { from_1850, usual_air, usual_ocean }

with Fs, Disk, FileInfo, FileControl = FakeDisk.new()

// It exchanges only on each 1 January, when there's a restart.
fn with_ice_sheet(computing: Int = 5) -> Model {
  ice_sheet = Component { step: computing, save: 60, saves: :after, days_per_step: 360 }
  from_1850([usual_air, usual_ocean, ice_sheet], :months(12))
}

// The model may have the ice sheet or not.
fn Rig.yearly(model: Model, now: Int, booking_ends: Int = 44_500) -> Rig {
  names: List<Text> = ["atmosphere", "ocean", "icesheet"]
  components = copy names[..model.components.size]
  Rig.watching(model, now, RunJson { components, restart_every: "1 year", booking_ends })
}

// The ocean logs `compute 1853-02-01`, and hangs.
fn hanging(model: Model, lasts: Duration) -> Model {
  date = model.plan.calendar.parse("1853-02-02")
  line = model.played(4).logs[1].find_where(line => line.date == date) else panic("it gets there")
  model.played(4, Hang { component: 1, line, lasts })
}

test "exchanges are listed and blamed while an ice sheet waits for next January" {
  var rig = Rig.yearly(with_ice_sheet().played(1), 3601)
  expect rig.waiting_caused() == [30m, 0s, 0s]
  expect rig.screen().contains("30m 00s") and rig.screen().contains("Pace not known")
  expect rig.screen("2o").contains("Latest of 180 exchanges")
  expect rig.screen().contains("On the way to 1850-07-01")
}

test "a hang is seen as soon as it would be without the ice sheet, whether that waits or computes" {
  (model, hung_at) = each(
    (from_1850([usual_air, usual_ocean], :months(12)), 22_380),
    (with_ice_sheet(), 22_380),
    (with_ice_sheet(9000), 27_780),
  )
  hung = hanging(model, 24h)
  var rig = Rig.yearly(hung, hung_at + 140)
  expect rig.screen().contains("1854-01-01 IN TIME")
  for seconds in [141, 200, 3600] {
    rig.now = at(hung_at + seconds)
    screen = rig.screen("s")
    expect screen.contains("STALLED progress is {duration(1s * (seconds - 20))} overdue")
    expect screen.contains("the others are stuck waiting for ocean\n")
    expect screen.contains("Stop at no date to recommend") and screen.contains("Not saved")
  }
}

test "a delay between the ice sheet's exchanges puts the predictions back" {
  var rig = Rig.yearly(hanging(with_ice_sheet(), 3610s), 28_380)
  rig.expect_stop("1855-01-01", 39_900)
}

test "a healthy run isn't stalled, even while it waits for a slow ice sheet" {
  (computing, now, date, finishes) =
    each((5, 22_380, "1856-01-01", 43_560), (9000, 26_900, "1854-01-01", 36_240))
  var rig = Rig.yearly(with_ice_sheet(computing).played(4), now)
  rig.expect_stop(date, finishes)
}

test "a hang is seen before the ice sheet's pace is known, but waiting for it isn't one" {
  model = with_ice_sheet(each(5, 9000))
  var healthy = Rig.yearly(model.played(2), 7199 + each(0, 1000))
  expect healthy.screen().contains("Next restart not known until the pace is")

  // These are the ocean's `wait 1850-02-21`, and the line with which it leaves that exchange.
  (line, is_named) = each((100, true), (101, false))
  var rig = Rig.yearly(model.played(1, Hang { component: 1, line, lasts: 24h }), 1200)
  expect rig.screen().contains("STALLED")
  expect rig.screen().contains("waiting for ocean\n") == is_named
}

test "a delay puts the predictions back only by what a slow ice sheet doesn't leave room for" {
  // The others wait 30 minutes a year for it, and 1854-01-01 would be complete at 36,240 s.
  (lasts, date, finishes) = each((1010s, "1854-01-01", 36_240), (3610s, "1854-01-01", 38_040))
  var rig = Rig.yearly(hanging(with_ice_sheet(9000), lasts), 33_000)
  rig.expect_stop(date, finishes)
}

test "the predictions go back as soon as the ocean is late, and stay there once it carries on" {
  model = hanging(with_ice_sheet(), 3610s)
  (now, finishes) = each((22_400, 43_560), (22_450, 43_610), (26_000, 39_900), (26_005, 39_900))
  var rig = Rig.yearly(model, now)
  rig.expect_stop(if now < 26_000 { "1856-01-01" } else { "1855-01-01" }, finishes)
}

test "a delay counts even before the exchange that it holds up has been left" {
  var model = with_ice_sheet()
  for edit component in model.components { component.transfer = 2 }

  // A year takes 7,980 s. The ocean arrives at 28,220 s, an hour late, and leaves 2 s later.
  var rig = Rig.yearly(hanging(model, 3610s), 28_221)
  rig.expect_stop("1855-01-01", 43_500)
}

test "a long first save shows as STALLED, with the ice sheet or without" {
  var model = each(with_ice_sheet(), from_1850([usual_air, usual_ocean], :months(12)))
  for edit component in model.components[..2] { component.save = 300 }
  (now, is_stalled) = each((7230, false), (7450, true), (7510, false))
  var rig = Rig.yearly(model.played(2), now)
  expect rig.screen().contains("STALLED") == is_stalled
  expect rig.screen().contains("STALLED progress is 4m 10s overdue") == is_stalled
}

test "a hang in the ice sheet itself is a stall only after three of its steps" {
  // It logs `compute 1853-01-01` at 21,780 s, and hangs.
  healthy = with_ice_sheet().played(4)
  line = healthy.logs[2].find_where(line => line.time > at(21_780)) else panic("it goes on")
  model = with_ice_sheet().played(4, Hang { component: 2, line, lasts: 24h })

  var rig = Rig.yearly(model, 50_600, booking_ends: 86_400)
  expect not rig.screen().contains("STALLED")
  expect rig.stop_row() == "Stop at 1858-01-01 (margin 5m 00s)"

  rig.now = at(50_750)
  expect rig.screen().contains("STALLED")
  expect rig.screen().contains("the others are stuck waiting for icesheet\n")
  expect rig.stop_row() == "Stop at no date to recommend"
}
