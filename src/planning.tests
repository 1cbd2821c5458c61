// A search takes no time on a scene's clock, so a sleep stands in for it.
test "the time that a search takes is part of the wait, and isn't added to it" {
  search_time = each(0ms, 350us, 5ms, 249ms)
  began = Clock.monotonic()
  expect in_planning_time(() => tasks.sleep(search_time)) is :woke
  expect Clock.monotonic() - began == 250ms
}
