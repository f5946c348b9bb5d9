const sample = `{"name": "control", "components": ["ocean", "ice"], "calendar": "360_day", `
  + `"start": "0000-02-30", "restart_every": "2 years", "booking_ends": "1970-01-01T01:00:00Z"}`

test "a run's description is read" {
  expect Config.parse(sample) == Config {
    name: "control",
    components: ["ocean", "ice"],
    plan: Schedule { calendar: :equal_months, start: 59 * 86_400, interval: :months(24) },
    booking_ends: Moment.epoch() + 1h,
    margin: 5m,
  }
}

fn field_at_fault(before: Str, after: Str) -> Text? {
  _ = Config.parse(sample.replace(before, after)) catch e { return e.path }
  none
}

test field_at_fault {
  "360_day", "standard"               => "calendar"
  "360_day", "noleap"                 => "start"
  "2 years", "0 days"                 => "restart_every"
  "ice", "ocean"                      => "components"
  `"ocean", "ice"`, ""                => "components"
  "ice", "../ice"                     => "components[1]"
  "01:00:00Z", "01:00"                => "booking_ends"
  `"name"`, `"margin": "-1m", "name"` => "margin"
  `"name"`, `"margn": "1m", "name"`   => "margn"
  `"name"`, `"margin": "0s", "name"`  => none
}
