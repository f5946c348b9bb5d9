test "a line is read in the run's calendar" {
  line = "1970-01-01T01:00:02.5+01:00\twait  0000-02-30T06:00  # a comment\r"
  expect Entry.parse(line, :equal_months)
    == Entry { time: Moment.epoch() + 2500ms, event: :wait, date: 59 * 86_400 + 6 * 3600 }
  expect Entry.parse(line, :gregorian) fails :bad_date
}

expect Entry.parse("  ", :no_leap) is none
expect Entry.parse("# ocean, 512 ranks", :no_leap) is none
expect Entry.parse("Segmentation fault", :no_leap) fails :wrong_shape
expect Entry.parse("06:00:00 wait 1850-01-01", :no_leap) fails :bad_time
expect Entry.parse("2027-01-08T06:00:00Z nap 1850-01-01", :no_leap) fails :bad_event

test "a comment that has swallowed a line is damage" {
  line = each(
    "2027-01-08T06:00:00Z compute 1850-01-01 # st2027-01-08T06:00:09Z wait 1850-01-02",
    "# ste2027-01-08T06:00:09Z wait 1850-01-02# step",
    "#027-01-08T06:00:09Z wait 1850-01-02",
    "# st\0\0\0\0it 1850-01-02",
  )
  expect Entry.parse(line, :no_leap) fails :bad_comment
}

test "a comment may still speak of times, events and dates" {
  line = each("# will save 1850-01-02", "# 06:00:00 start of run", "# 06:00:00 at 1850-01-02")
  expect Entry.parse(line, :no_leap) is none
}
