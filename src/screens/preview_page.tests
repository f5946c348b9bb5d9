// Page 4, which previews a speed-up. Previews of components that take turns are in turns.tests.
import system { FakeDisk }
import ../pretend { Component }
import ../samples { RunJson, at, day, ocean_and_ice, steady_logs }
import ../view { Rig, down, first_screen, write_config }
import ./runs { evenly_matched, from_1850, quick_ocean, usual_run }

with Fs, Disk, FileInfo, FileControl = FakeDisk.new()

test "speeding up the bottleneck helps until another component is the slowest" {
  var rig = Rig.new(steady_logs(7), 100)
  screen = rig.screen("4")
  expect screen.contains("If ocean computed in 20% less time")
  expect screen.contains("Years per day 24.00 29.27") and screen.contains("Bottleneck ocean ocean")

  // Ice's 4 s and the transfer's 1 s are all that's left of a day.
  at_most = rig.screen("+".repeat(20))
  expect at_most.contains("in 95% less time") and at_most.contains("would run 100% faster")
  expect at_most.contains("Bottleneck ocean ice")
  expect at_most.contains("Final restart 0000-03-01 0000-03-26")
}

test "the arrows change the speed-up as + and - do, and it goes no lower than 5%" {
  var rig = Rig.watching(usual_run(), 2180)
  (left, right) = ("\x1b[D", "\x1b[C")
  trials = [
    ("4", 20, "15.00"),
    (right, 25, "16.00"),
    (left.repeat(2), 15, "14.12"),
    ("-".repeat(9), 5, "12.63"),
  ]
  for (keys, percent, pace) in trials {
    screen = rig.screen(keys)
    expect screen.contains("If atmosphere computed in {percent}% less time")
    expect screen.contains("Years per day 12.00 {pace}")
  }
}

test "with empty logs, there's no preview" {
  expect first_screen(["", ""], 100, keys: "4")
    .contains("A preview needs a run that's making progress.")
}

test "speeding up a component that waits gains nothing" {
  screen = first_screen(steady_logs(7), 100, keys: "4" + down)
  expect screen.contains("Years per day 24.00 24.00") and screen.contains("No gain")
}

test "a preview doesn't change the date that's saved" {
  expect first_screen(steady_logs(7), 100, 860, "4++++++s").contains("Saved 0000-02-21")
}

test "a preview allows for a save that the quicker component would have to wait for" {
  // A day would take the ocean's 5 s, but the one with a restart would still take 50 s.
  var rig = Rig.watching(quick_ocean(:after), 2090, RunJson { booking_ends: 30_890 })
  expect rig.screen("4" + "+".repeat(20)).contains("Final restart 1854-02-01 1862-07-01")
}

test "a preview takes nothing off computing that's been done already" {
  // The ocean is 10 s from the end of its month, so 1850-05-01 can't be complete before 4,118 s.
  model = from_1850([
    Component { step: 1, save: 30, saves: :after },
    Component { step: 1000, save: 30, saves: :after, days_per_step: 30 },
  ]).played(4)
  var rig = Rig.watching(model, 4080, RunJson { booking_ends: 4110 })
  expect rig.screen("4").contains("If ocean computed in 20% less time")
  expect rig.screen().contains("Next restart TOO LATE TOO LATE")
}

test "a preview says when only the restarts would be quicker" {
  var rig = Rig.watching(evenly_matched(:before), 2360, RunJson { booking_ends: 31_160 })
  expect rig.screen("4").contains("No gain in pace, but each restart would cost 4.0s less.")
}

test "a preview promises no more than is left to cut, if the sampled restart had slower steps" {
  // In the old job, a quicker ocean would have hidden 200 s of its save. But it now computes for
  // only 300 s a month, of which a fifth is 60 s.
  var model = from_1850([
    Component { step: 1000, save: 0, saves: :before },
    Component { step: 1000, save: 600, saves: :before },
  ]).played(4)
  for edit component in model.components { component.step = 10 }
  model.launch(at(200_000), 1850 * 360 + 120)
  model.play(1)

  // Restarts are 900 s apart, so the 14th is just in time.
  // The 15th would be too, if there were 20 s more than the 880 s to cut before it.
  var rig = Rig.watching(model, 200_100, RunJson { booking_ends: 212_600 })
  screen = rig.screen("4" + down)
  expect screen.contains("Final restart 1851-07-01 1851-07-01")
  expect screen.contains("each restart would cost 1m 00s")
}

test "a preview takes nothing off computing that was done around a damaged line" {
  // The ocean has finished its month, and its save makes 1850-05-01 complete at 4,120 s.
  model = from_1850([
    Component { step: 1, save: 0, saves: :before },
    Component { step: 1000, save: 30, saves: :before, days_per_step: 30 },
  ]).played(4)
  var rig = Rig.watching(model, 4100, RunJson { booking_ends: 4110 })
  save_line = "{at(4090)} save"
  Fs.write_file("run/ocean.log", model.log_at(1, at(4100)).replace(save_line, "oops\n" + save_line))
  _ = rig.screen("4")
  rig.poll()
  expect rig.screen().contains("1 line skipped") and rig.screen().contains("If ocean computed")
  expect rig.screen().contains("Next restart TOO LATE TOO LATE")
}

test "the preview goes on when run.json loses the chosen component" {
  var rig = Rig.new(steady_logs(7), 100)
  expect rig.screen("4" + down).contains("If ice computed")
  write_config(RunJson { ..ocean_and_ice, components: ["ocean"] })
  rig.poll()
  expect rig.screen().contains("If ocean computed")
}
