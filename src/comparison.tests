test "an early yes is counted from the moment that its time ends, and no sooner" {
  start = Moment.epoch()
  deals = [Deal("ann", :b, start, 3).with_outcome(:yes)]
  (just_before, at_the_end) = (compare(deals, start + 72h - 1ms), compare(deals, start + 72h))
  expect just_before.b.counted.total == 0 and just_before.b.running.yes == 1
  expect at_the_end.b.counted.yes == 1 and at_the_end.b.running.total == 0
  expect at_the_end.a.counted.total == 0
}
