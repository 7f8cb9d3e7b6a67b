test "no two players are dealt the same tune, and any tune can come up" {
  var seen = Set<Tune>()
  for _ in 0..300 {
    drawn = draw(6)
    expect Set.of(drawn).size == 6
    for tune in drawn { seen.add(tune) }
  }

  expect seen.size == 60
}

// A deal that gave out neighbors from the deck would pass the test above.
test "a player can't work out a rival's tune from their own" {
  deals = List.filled_by(2000, _ => draw(6))
  for rival in 0..6 {
    for seat in 0..rival {
      // Fair deals give about 1,528 of the 3,540 possible pairs, give or take 15.
      expect Set.of(deals.map(tunes => (tunes[seat], tunes[rival]))).size > 1440
    }
  }
}
