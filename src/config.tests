const sample = `{"name": "control", "components": ["ocean", "ice"], "calendar": "360_day", `
  + `"start": "0000-02-30", "restart_every": "2 years", "booking_ends": "1970-01-01T01:00:00Z"}`

test "a run's description is read" {
  expect Config.parse(sample) == Config {
    name: "control",
    components: ["ocean", "ice"],
    plan: Schedule { calendar: :equal_months, start: 59 * 86_400, interval: :months(24) },
    booking_ends: Moment.epoch() + 1h,
    margin: 5m,
  }
}

fn field_at_fault(before: Str, after: Str) -> Text? {
  _ = Config.parse(sample.replace(before, after)) catch e { return e.path }
  none
}

test field_at_fault {
  "360_day", "standard"               => "calendar"
  "360_day", "noleap"                 => "start"
  "2 years", "0 days"                 => "restart_every"
  "ice", "ocean"                      => "components"
  `"ocean", "ice"`, ""                => "components"
  "ice", "../ice"                     => "components[1]"
  "01:00:00Z", "01:00"                => "booking_ends"
  `"name"`, `"margin": "-1m", "name"` => "margin"
  `"name"`, `"margn": "1m", "name"`   => "margn"
  `"name"`, `"margin": "0s", "name"`  => none
}

fn stop_interval(written: Str) -> Interval? {
  Config.parse(sample.replace(`"name"`, `"stop_every": ` + written + `, "name"`)).stop_every
}

test stop_interval {
  `"1 year"`   => :months(12)
  `"6 months"` => :months(6)
  `"720 days"` => :days(720)
}

fn with_order(lists: Str) -> Config {
  Config.parse(
    sample.replace(`"ocean", "ice"]`, `"atmosphere", "ocean", "ice"], "runs_after": ` + lists)
  )
}

test "each follower is placed after those in its list, which keeps its own order" {
  expect with_order(`{"atmosphere": ["ice", "ocean"], "ocean": ["ice"]}`).order.followers
    == [order.Follower { component: 1, after: [2] }, order.Follower { component: 0, after: [2, 1] }]
  expect with_order(each(`{}`, `{"atmosphere": []}`)).order == Order.side_by_side()
}

fn order_fault(lists: Str) -> Text? {
  _ = with_order(lists) catch e { return "{e.path}: {e.reason}" }
  none
}

test order_fault {
  `{"atmosphere": ["snow"]}`       => `runs_after: "snow" isn't one of the components`
  `{"snow": ["ice"]}`              => `runs_after: "snow" isn't one of the components`
  `{"snow": []}`                   => `runs_after: "snow" isn't one of the components`
  `{"ice": ["ice"]}`               => "runs_after: goes round in a circle"
  `{"atmosphere": ["ice", "ice"]}` => `runs_after: "ice" is in the same list twice`
  `{"atmosphere": ["ice"], "ice": ["ocean"], "ocean": ["atmosphere"]}` => "runs_after: goes round in a circle"
}

test "a follower that's named twice, or a list of the wrong shape, is refused too" {
  lists = each(`{"ice": ["ocean"], "ice": []}`, `{"ice": "ocean"}`, `["ice"]`, `null`)
  expect order_fault(lists) is some(message) and message.starts_with("runs_after")
}
