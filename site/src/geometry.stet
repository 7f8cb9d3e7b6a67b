// Where each part of a track is drawn, in a picture that's 440 wide and 720 high.
import ../../share/track { Track }

pub data Point { x: Int, y: Int }

// Where the ball waits.
pub const nest = Point { x: 220, y: 36 }

// The first step of each branch.
fn tops(track: Track) -> List<(Int, Int)> {
  match track {
    :sapling => [(220, 92), (115, 332), (325, 332)]
    :oak => [(220, 90), (112, 310), (328, 310), (58, 530), (166, 530), (274, 530), (382, 530)]
    :brook => [(220, 90), (145, 260), (295, 260), (70, 480), (220, 480), (370, 480)]
  }
}

// The place of a branch's step, counting from 0.
pub fn step_point(track: Track, branch: Size, index: Size) -> Point {
  (x, top) = tops(track)[branch]
  spacing = if track is :sapling { 58 } else { 50 }
  Point { x, y: top + index * spacing }
}

// A branch's fork or pond comes where one more step would.
pub fn exit_point(track: Track, branch: Size) -> Point {
  step_point(track, branch, track.branches()[branch].steps.size)
}

// The SVG path from the nest to the end of a route.
pub fn rail(track: Track, route: [Size]) -> Text {
  var path = "M{nest.x} {nest.y}", from = nest
  for branch in route {
    (top, bottom) = (step_point(track, branch, 0), exit_point(track, branch))
    middle = (from.y + top.y) / 2
    path.add("C{from.x} {middle} {top.x} {middle} {top.x} {top.y}V{bottom.y}")
    from = bottom
  }

  path
}
