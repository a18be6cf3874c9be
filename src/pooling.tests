fn offset_km(cars: [(Text?, SignedKm)]) -> List<SignedKm> {
  offsets(cars.map(((pool, km)) => Position { pool, km })).map(offset => offset.km)
}

test "an unused kilometer is offset once, however many cars could use it" {
  expect offset_km([("a", 600), ("a", -300), ("a", 300)]) == [200, -300, 100]
  expect offset_km([("a", -600), ("a", 300), ("a", -300)]) == [-200, 300, -100]
}

test "nothing is offset between pools, or without one" {
  expect offset_km([("a", 500), ("b", -500), (none, 500), (none, -500)]) == [0, 0, 0, 0]
  expect offset_km([]) == []
}

test "a kilometer that can't be split goes to the later car" {
  expect offset_km([("a", 1), ("a", 1), ("a", -1)]) == [0, 1, -1]
}

test "a huge pool doesn't overflow" {
  positions = List.filled_by(200_000, i => {
    Position { pool: "a", km: if i % 2 == 0 { 9_999_999 } else { -9_999_999 } }
  })

  expect offsets(positions) == positions
}

type Pool = city | airport

test "each share is within a kilometer of its proportion" (cars: List<(Pool, i16)>) {
  positions = cars.map(((pool, km)) => Position { pool: pool.name, km })
  for at, offset in offsets(positions) {
    km = positions[at].km
    mates = positions.filter(position => position.pool == offset.pool)
    same = mates.filter(mate => mate.km * km > 0).sum(mate => mate.km.abs())
    opposite = mates.filter(mate => mate.km * km < 0).sum(mate => mate.km.abs())
    expect (offset.km * same - km * min(same, opposite)).abs() < max(same, 1)
  }
}
