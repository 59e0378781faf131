fn status(sequence: Int, is_jammed: Bool = false) -> Status {
  Status { sequence, is_jammed, speed: 60, forecasts: Map() }
}

fn Watch.health_at(edit self, now: Duration) -> Health {
  @check_for_silence(now)
  @health
}

test "a status that was overtaken is neither news nor a sign of life" {
  var watch = Watch.new(60)
  watch.hear(10s, status(2, is_jammed: true))
  watch.hear(20s, status(each(1, 2)))
  expect watch.health_at(99s) == :jammed
  expect watch.health_at(100s) == :silent
}

test "a scanner that comes back is given longer the next time" {
  var watch = Watch.new(60)
  expect watch.health_at(89s) == :ready
  expect watch.health_at(90s) == :silent
  watch.hear(100s, status(1))
  expect watch.health_at(279s) == :ready
  expect watch.health_at(280s) == :silent
}
