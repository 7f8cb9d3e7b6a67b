test "each fork's left branch is drawn below it on the left, and its right on the right" {
  track = each(Track.all)
  for index, branch in track.branches() {
    :fork(left, right, _) = branch.exit else continue
    (fork, on_left, on_right) =
      (exit_point(track, index), step_point(track, left, 0), step_point(track, right, 0))
    expect on_left.x < fork.x < on_right.x and fork.y < on_left.y and fork.y < on_right.y
  }
}

test "every step is inside the picture, and clear of the others" {
  track = each(Track.all)
  var points = List<Point>()
  for index, branch in track.branches() {
    for place in 0..=branch.steps.size {
      point = step_point(track, index, place)
      expect 50 <= point.x <= 390 and 80 <= point.y <= 690
      expect points.all(
        other => (other.x - point.x).abs() >= 106 or (other.y - point.y).abs() >= 50
      )
      points.push(point)
    }
  }
}
