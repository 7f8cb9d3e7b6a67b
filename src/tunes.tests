test "no two players are dealt the same tune, and any tune can come up" {
  var seen = Set<Tune>()
  for _ in 0..300 {
    drawn = draw(6)
    expect Set.of(drawn).size == 6
    for tune in drawn { seen.add(tune) }
  }

  expect seen.size == 60
}
