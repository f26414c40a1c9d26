test "the end of time is the last moment that there is" {
  expect Moment.checked_from_micros(end_of_time) is not none
  expect Moment.checked_from_micros(end_of_time + 1) is none
}
