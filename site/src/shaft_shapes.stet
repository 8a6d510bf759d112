// Where things go in a picture of the shaft, and the outlines of its rock.
import ../../share/cave { last_lane, Ledge, Move, Spot }

pub const width = 420.0
pub const level_height = 130.0

const wall_width = 50.0
const lane_width = 64.0
const ledge_thickness = 20.0

pub data Point { x: F64, y: F64 }

pub fn lane_x(lane: Int) -> F64 { wall_width + lane_width * (F64(lane) + 0.5) }

// The top of the ledge that's below an explorer at this depth. The floor counts as the last one.
pub fn ledge_y(depth: Int) -> F64 { 170.0 + level_height * F64(depth) }

pub fn point_of(spot: Spot) -> Point {
  Point { x: lane_x(spot.lane), y: ledge_y(spot.depth) - 40.0 }
}

// A number from 0 to 1 that looks random, but is the same each time that the rock is drawn.
fn roughness(n: Int) -> F64 { (F64(n * n) * 12.9898).sin().abs() }

fn path_through(points: [Point]) -> Text {
  "M" + points.map(point => "{point.x.to_fixed(1)} {point.y.to_fixed(1)}").join(" L")
}

pub fn wall(is_left: Bool, levels: Int) -> Text {
  edge = if is_left { 0.0 } else { width }

  // The rock goes on past the picture's edge, to fill a box that's wider than the shaft.
  outside = if is_left { -width } else { 2.0 * width }
  var points: List<Point> = [Point { x: outside, y: 0.0 }]
  steps = 5 * (levels + 4)
  for step in 0..=steps {
    reach = wall_width - 20.0 * roughness(if is_left { step } else { step + 77 })
    points.push(Point { x: (edge - reach).abs(), y: F64(step) * level_height / 5.0 })
  }

  points.push(Point { x: outside, y: F64(steps) * level_height / 5.0 })
  path_through(points) + " Z"
}

// The first and last lanes of each stretch of rock between a ledge's gaps.
pub fn stretches(ledge: Ledge) -> List<(Int, Int)> {
  var found = List<(Int, Int)>(), first = 0
  for lane in 0..=last_lane + 1 {
    if lane <= last_lane and not ledge.gaps.has(lane) { continue }
    if first < lane { found.push((first, lane - 1)) }
    first = lane + 1
  }

  found
}

// A stretch is nearly flat on top, and has stalactites underneath.
pub fn rock(depth: Int, first: Int, last: Int) -> Text {
  left = if first == 0 { 0.0 } else { lane_x(first) - lane_width / 2.0 }
  right = if last == last_lane { width } else { lane_x(last) + lane_width / 2.0 }
  (top, teeth) = (ledge_y(depth), 4 * (last - first + 1))
  var points: List<Point> = [Point { x: left, y: top + 5.0 }, Point { x: left + 7.0, y: top }]
  points.extend([Point { x: right - 7.0, y: top }, Point { x: right, y: top + 5.0 }])
  for tooth in reverse 0..=teeth {
    drop = if tooth % 2 == 1 { 4.0 + 16.0 * roughness(31 * depth + 7 * first + tooth) } else { 0.0 }
    x = left + 4.0 + (right - left - 8.0) * F64(tooth) / F64(teeth)
    points.push(Point { x, y: top + ledge_thickness + drop })
  }

  path_through(points) + " Z"
}

// The rope runs from the surface through each gap that the explorer has passed.
pub fn rope(moves: [Move], explorer: Point) -> Text {
  harness = Point { x: explorer.x, y: explorer.y - 34.0 }
  var points: List<Point> = [Point { x: lane_x(Spot {}.lane), y: 0.0 }]
  for move in moves {
    if not move.to.is_new { continue }
    (x, top) = (lane_x(move.to.lane), ledge_y(move.to.depth - 1))
    for y in [top - 4.0, top + ledge_thickness] {
      if y < harness.y { points.push(Point { x, y }) }
    }
  }

  points.push(harness)
  path_through(points)
}

expect stretches(Ledge { gaps: [2] }) == [(0, 1), (3, 4)]
expect stretches(Ledge { gaps: [0, 4] }) == [(1, 3)]

test "the rope bends through a gap that was passed, and not for a swing or a bump" {
  moves = [
    Move { to: Spot { lane: 1, is_new: false }, bump: none },
    Move { to: Spot { depth: 1, lane: 1 }, bump: none },
    Move { to: Spot { depth: 1, lane: 1, is_new: false }, bump: :ledge },
    Move { to: Spot { depth: 1, lane: 0, is_new: false }, bump: none },
  ]

  expect rope(moves, point_of(moves[3].to)) == "M210.0 0.0 L146.0 166.0 L146.0 190.0 L82.0 226.0"
}
