import ./rig/samples { af, ba, lh, sample_config }

const noon = Moment.epoch() + 12h

fn leaving(airline: Str, after: Duration) -> Flight { Flight { airline, departs: noon + after } }

fn ranked(flights: [Flight]) -> List<Slot> { rank(flights, sample_config(), noon) }

test "a flight counts from three hours before it leaves until half an hour before" {
  expect ranked([leaving("BA", each(3h, 1h, 30m + 1s))]) == [ba]
  expect ranked([leaving("BA", each(900_000h, 3h + 1s, 30m, 0s, -1h))]) == []
}

test "canceled flights and other airlines' flights don't count" {
  expect ranked([Flight { ..leaving("BA", 1h), canceled: true }, leaving("ZZ", 1h)]) == []
  expect ranked([]) == []
}

test "the most open flights come first, then the first to leave, then the config's order" {
  expect ranked([leaving("BA", 1h), leaving("LH", 3h), leaving("LH", 2h)]) == [lh, ba]
  expect ranked([leaving("BA", 2h), leaving("BA", 2h), leaving("LH", 3h), leaving("LH", 1h)])
    == [lh, ba]
  expect ranked([leaving("AF", 1h), leaving("BA", 1h)]) == [ba, af]
}

test "a feed may use local times, and have fields of its own" {
  feed = `[{"airline": "LH", "gate": "A4", "departs": "1970-01-01T15:00:00+02:00"}]`
  expect json.decode<List<Flight>>(feed) == [leaving("LH", 1h)]
}
