fn hour(n: Int) -> Moment { Moment.epoch() + 1h * n }

test "a change counts from its very instant, and the last of several at once stands" {
  var caps: History<Int> = store.Table()
  replace_at(edit caps, "book", hour(1), none)
  for was in [10, 5] { replace_at(edit caps, "book", hour(2), was) }

  moments = [hour(1) - 1us, hour(1), hour(2) - 1us, hour(2)]
  expect moments.map(at => value_at(caps, "book", at, 0)) == [none, some(10), some(10), some(0)]
}

test "what was saved before there were histories has always had its present value" {
  var caps: History<Int> = store.Table()
  replace_at(edit caps, "book", hour(2), 10)
  expect value_at(caps, "book", hour(-999), 0) == 10 and value_at(caps, "boo", hour(-999), 7) == 7
}

test "a change overrides those that were saved while the clock was ahead" {
  var caps: History<Int> = store.Table()
  replace_at(edit caps, "book", hour(99), 10)
  replace_at(edit caps, "book", hour(2), 5)
  expect [1, 2, 99].map(at => value_at(caps, "book", hour(at), 0)) == [some(10), some(0), some(0)]
}
