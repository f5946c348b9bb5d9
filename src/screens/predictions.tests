// What restarts and extra saves cost, as the predictions on the screen show it.
import system { FakeDisk }
import ../pretend { Component }
import ../samples { RunJson, at, day }
import ../view { Rig, down }
import ./runs { evenly_matched, from_1850, quick_ocean, saving_on, usual_air, usual_ocean }

with Fs, Disk, FileInfo, FileControl = FakeDisk.new()

test "a restart costs both saves when one comes before the exchange and one after" {
  var rig = Rig.watching(evenly_matched(:before), 2360, RunJson { booking_ends: 31_160 })
  summary = rig.screen()
  expect summary.contains("Pace 12.00 simulated years per day")
  expect summary.contains("Next restart 1850-05-01 IN TIME due in 8m 40s")
  expect summary.contains("Final restart 1853-08-01 should be the last, with 3m 20s to spare")
  expect rig.screen("4").contains("Final restart 1853-08-01 ")
  expect rig.screen("3").contains("1850-05-01 1970-01-01 00:48:00 IN TIME")
  last_rows = rig.screen(down.repeat(50))
  expect last_rows.contains("1853-07-01 1970-01-01 08:24:00 IN TIME ← stop here")
  expect last_rows.contains("1853-08-01 1970-01-01 08:36:00 TIGHT")
  rig.expect_stop("1853-07-01", 30_240)
}

test "a slow save costs less when its component would have been waiting" {
  var after = Rig.watching(quick_ocean(:after), 2090, RunJson { booking_ends: 30_890 })
  expect after.screen().contains("Next restart 1850-05-01 IN TIME due in 7m 25s")
  after.expect_stop("1854-01-01", 30_255)

  var before = Rig.watching(quick_ocean(:before), 2090, RunJson { booking_ends: 30_890 })
  expect before.screen().contains("Next restart 1850-05-01 IN TIME due in 7m 10s")
  before.expect_stop("1854-01-01", 30_240)
}

test "saves that are alike cost as long as one of them" {
  var rig = Rig.watching(evenly_matched(:after), 2180, RunJson { booking_ends: 30_980 })
  rig.expect_stop("1853-11-01", 30_360)
}

test "the stop date is the same in the middle of a restart" {
  (now, next) = each(
    (2790, "1850-05-01 IN TIME due in 1m 30s"),
    (2850, "1850-05-01 IN TIME due in 30s"),
    (2890, "1850-06-01 IN TIME due in 11m 50s"),
  )
  var rig = Rig.watching(evenly_matched(:before), now, RunJson { booking_ends: 31_160 })
  expect rig.screen().contains("Next restart {next}")
  rig.expect_stop("1853-07-01", 30_240)
}

test "the stop date is the same after either of a date's two exchanges" {
  // Restart n is complete at 630n.
  model = from_1850(
    [
      Component { step: 4, second_step: 16, save: 30, saves: :after_second },
      Component { step: 3, second_step: 10, save: 30, saves: :after_second },
    ],
    second_exchange: :on_every_date,
  ).played(4)
  var rig = Rig.watching(model, each(1461, 1466), RunJson { booking_ends: 86_400 })
  expect rig.screen().contains("Pace 12.00 simulated years per day")
  rig.expect_stop("1861-05-01", 85_680)
}

test "a restart isn't due at once when the components meet again after saving it" {
  // Restart n is complete at 1000n, so the 20th is a second too late.
  model = from_1850(
    [
      Component { step: 20, save: 400, saves: :after },
      Component { step: 10, save: 30, saves: :after },
    ],
    second_exchange: :on_restarts,
  ).played(4)
  var rig = Rig.watching(model, 2610, RunJson { booking_ends: 20_299 })
  expect rig.screen().contains("Next restart 1850-04-01 IN TIME due in 6m 30s")
  rig.expect_stop("1851-08-01", 19_000)
}

test "a pause after each save is part of what a restart costs" {
  // A year takes 720 s, then its save 30 s and the pause 20 s, so restart n is complete at
  // 770n - 20.
  components: List<Component> =
    [2, 1].map(step => Component { step, save: 30, saves: :after, pause: 20 })
  model = from_1850(components, :months(12)).played(3)
  described = RunJson { restart_every: "1 year", booking_ends: 86_400 }
  var rig = Rig.watching(model, each(1560, 1820), described)
  rig.expect_stop("1961-01-01", 85_450)
}

test "a new job goes by what the old job's restarts cost" {
  var model = evenly_matched(:before)
  model.kill(at(2360))
  model.launch(at(10_000), 1850 * 360 + 90)
  model.play(1)
  var rig = Rig.watching(model, 10_200, RunJson { booking_ends: 39_000 })
  expect rig.screen().contains("Next restart 1850-05-01 IN TIME due in 8m 40s")
  rig.expect_stop("1853-07-01", 38_080)
}

test "saves between restarts put the predictions back, and stay out of the pace" {
  model = from_1850([saving_on(usual_air, [11, 21]), usual_ocean]).played(4)
  var rig = Rig.watching(model, 2620)
  expect rig.screen().contains("Pace 12.00") and rig.screen().contains("Final restart 1853-04-01")
  rig.expect_stop("1853-03-01", 29_640)
}

test "saves between restarts cost nothing if they hold nobody up" {
  model = from_1850([usual_air, saving_on(usual_ocean, [11, 21], 5)]).played(4)
  var rig = Rig.watching(model, 2200)
  rig.expect_stop("1853-10-01", 29_700)
}

test "monthly saves count when restarts are yearly, whether one component makes them or both" {
  components: List<Component> = [
    saving_on(usual_air, [1]),
    each(usual_ocean, saving_on(usual_ocean, [1])),
  ]
  described = RunJson { restart_every: "1 year", booking_ends: 38_400 }
  var rig = Rig.watching(from_1850(components, :months(12)).played(2), 8800, described)
  rig.expect_stop("1854-01-01", 31_680)
}

test "a single extra save is taken to recur, until a whole interval has gone by without one" {
  var model = from_1850([usual_air, usual_ocean]).played(2)
  model.components[0] = saving_on(usual_air, [11])
  model.play(1)
  model.components[0] = usual_air
  model.play(2)

  (now, date, finishes) = each((2240, "1853-07-01", 30_120), (2900, "1853-10-01", 29_760))
  var rig = Rig.watching(model, now)
  rig.expect_stop(date, finishes)
}
