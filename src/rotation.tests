fn new_circle(size: Size) -> List<Writer> { List.filled_by(size, i => Writer { id: "{i + 1}" }) }

fn written(casts: [Cast]) -> Text { casts.map(it => "{it.offer}{it.cut}{it.pick}").join(" ") }

test "a round needs three writers" {
  expect assign(new_circle(each(0, 1, 2))) is none
  expect forecast(new_circle(2), 0, 12).is_empty()
}

test "a new circle's turns go round as worked out by hand" {
  expect written(forecast(new_circle(3), 0, 4)) == "123 312 231 123"
  expect written(forecast(new_circle(4), 0, 5)) == "123 432 214 341 123"
  expect written(forecast(new_circle(6), 0, 6)) == "123 456 312 645 231 564"
}

test "whoever is most overdue for every step takes the offer, and the next in line take the rest" {
  writers = [
    Writer { id: "ann", offered: 7, cut: 6, picked: 4 },
    Writer { id: "bo", offered: 1, cut: 2, picked: 3 },
    Writer { id: "cy", offered: 6, cut: 4, picked: 7 },
    Writer { id: "di", offered: 5, cut: 7, picked: 6 },
  ]

  expect assign(writers) == Cast { offer: "bo", cut: "cy", pick: "ann" }
  expect next_up(writers, :offer, ["bo"]) == "di"
  expect next_up(writers, :offer, ["ann", "bo", "cy", "di"]) is none
}

test "never having had a step counts as the longest wait" {
  writers = [Writer { id: "ann", cut: 1 }, Writer { id: "new", offered: 9 }]
  expect next_up(writers, :cut, []) == "new"
}

test "in a new circle, everyone has each step once before anyone has it twice" {
  size = each(3..=30)
  casts = forecast(new_circle(size), 0, size)
  for step in Step.all {
    expect Set.of(casts.map(cast => cast.holder(step))).size == size
  }
}

test "whatever has gone before, nobody is left out of a step" (history: List<(u8, u8, u8)>) {
  var writers = new_circle(3)
  for i, (offered, cut, picked) in history {
    if i < 12 { writers.push(Writer { id: "old {i}", offered, cut, picked }) }
  }

  casts = forecast(writers, 255, 2 * writers.size)
  for step in Step.all {
    expect Set.of(casts.map(cast => cast.holder(step))).size == writers.size
  }
}
