fn at(text: Str) -> Moment { time.parse(text) else panic("a test's time is valid") }

expect "{month_of(at("2027-12-31T23:59:59.999Z"))}" == "2027-12-01"
expect "{month_of(at("2028-01-01T00:00:00Z"))}" == "2028-01-01"
expect end_of(month_of(at("2027-12-15T12:00:00Z"))) == at("2028-01-01T00:00:00Z")
expect end_of(month_of(at("2028-02-01T00:00:00Z"))) == at("2028-03-01T00:00:00Z")
