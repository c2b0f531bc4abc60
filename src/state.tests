// These tests break each rule in `State.rules` on purpose. The routes never do, so nothing else
// would notice if a rule were weakened or removed.

fn production(id: Str, producer: Str) -> Production {
  Production { producer, film: Private(id, Film { title: "Moon Fox" }) }
}

// Pat produces the film "fox".
fn sample_state() -> State {
  var state = State {}
  state.films.put("fox", production("fox", "pat"))
  state
}

fn is_allowed(user_id: Str, make_edit: fn(edit State)) -> Bool {
  before = sample_state()
  var after = copy before, tx = saved_state.fake_tx(user_id, Moment.epoch())
  make_edit(edit after)
  saved_state.run_rules(before, after, edit tx)
  tx.broken_rule is none
}

test "a film stays with the producer who started it" {
  expect is_allowed("bo", state => state.films.put("owl", production("owl", "bo")))
  expect not is_allowed("bo", state => state.films.put("owl", production("owl", "pat")))
  expect not is_allowed("bo", state => state.films.put("fox", production("fox", "bo")))
  expect not is_allowed("pat", state => state.films.remove("fox"))
}

test "a producer has at most 20 films" {
  count = each(20, 21)
  allowed = is_allowed("bo", state => {
    for i in 0..count { state.films.put("{i}", production("{i}", "bo")) }
  })

  expect allowed == (count == 20)
}
