// The wooden track, with its forks and ponds.
import ../../share/board { Board }
import ../../share/track { Branch, Side, Track }
import ./geometry { nest, Point }

// `step` draws each step around the origin, and the children go on top of everything. `lit_route`
// is marked with a dotted line.
pub view TrackPicture(
  track: Track,
  branches: [Branch],
  lit_route: [Size] = [],
  step: view(Int),
  children: view(),
  ...svg,
) {
  live rails = Board(track).coming_runs().map(run => geometry.rail(track, run.route)).join("")

  <svg viewBox="0 0 440 720" ...>
    <path class="rail shadow" d={@rails}/>
    <path class="rail edge" d={@rails}/>
    <path class="rail wood" d={@rails}/>
    <path class="rail groove" d={@rails}/>
    if not lit_route.is_empty() {
      <path class="rail lit" d={geometry.rail(track, lit_route)}/>
    }
    <circle class="stump" cx={nest.x} cy={nest.y} r="22"/>
    for index, branch in branches key index {
      match branch.exit {
        :fork(_, _, points) => {
          <Fork at={geometry.exit_point(track, index)} points={points} steps={branch.steps}/>
        }
        :pond => <Pond at={geometry.exit_point(track, index)}/>
      }
      for i, number in branch.steps key number {
        point = geometry.step_point(track, index, i)
        <g transform="translate({point.x} {point.y})">step(number)</g>
      }
    }
    children()
  </svg>
}

// `steps` are those that lead to it.
view Fork(at: Point, points: Side, steps: [Int]) {
  <g
    class="fork {points.name}"
    transform="translate({at.x} {at.y})"
    role="img"
    aria-label="The fork below step {steps[steps.size - 1]} points {points.name}"
  >
    <circle class="stump" r="23"/>
    <path class="arrow" d="M-4-14h8V1h8L0 18-12 1h8Z"/>
  </g>
}

view Pond(at: Point) {
  <g class="pond" transform="translate({at.x} {at.y + 4})">
    <ellipse rx="44" ry="21"/>
    <ellipse class="ripple" rx="25" ry="10"/>
  </g>
}

// A bare track, for choosing one.
pub view Thumbnail(track: Track) {
  <TrackPicture track={track} branches={track.branches()} class="thumbnail" aria-hidden="true">
    view step(_number) {
      <rect class="plank" x="-42" y="-16" width="84" height="32" rx="8"/>
    }
  </TrackPicture>
}
