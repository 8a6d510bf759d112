// The shaft, with the explorer wherever `moves` has left them.
import ../../share/cave { danger, Hazard, Ledge, Move, Spot }
import ./shaft_shapes { lane_x, ledge_y, level_height, Point, point_of, width }
import ./sprites { Bats, Caver, Floor, LooseRock }

// By lamplight the picture follows the explorer. Afterward it shows the whole shaft.
pub type Light = lamp | dark | whole

// `ledges` has only those that can be seen, out of the cave's `ledge_count`.
pub view ShaftPicture(
  ledges: List<Ledge>,
  ledge_count: Int,
  moves: List<Move>,
  light: Light,
  label: Str,
) {
  live spot = moves.last()?.to else Spot {}
  live explorer = gliding_to(point_of(@spot))
  live height = if light is :whole { ledge_y(ledge_count) + 50.0 } else { 510.0 }
  live scroll = if light is :whole { 0.0 } else { @explorer.point.y - point_of(Spot {}).y }

  <svg class="shaft" viewBox="0 0 {width} {@height}" role="img" aria-label={label}>
    <g transform="translate(0 {-@scroll})">
      <Waterfall height={ledge_y(ledge_count)}/>
      for depth, ledge in ledges key depth {
        // Bats leave after a turn, but a picture of the whole shaft shows where they were.
        is_passed = light is not :whole and depth < @spot.depth
        is_here = light is not :whole and depth == @spot.depth
        hazard = danger(ledge, Spot { is_new: not is_passed and (not is_here or @spot.is_new) })
        <Level depth={depth} ledge={ledge} hazard={hazard}/>
      }
      if ledges.size == ledge_count { <Floor y={ledge_y(ledge_count)}/> }
      <Walls levels={ledge_count}/>
      <path class="rope" d={shaft_shapes.rope(moves, @explorer.point)}/>
      <BumpMarks moves={moves}/>
      <g class="explorer" transform="translate({@explorer.point.x} {@explorer.point.y})">
        if light is not :whole { <Darkness is_total={light is :dark}/> }
        <Caver
          key={moves.size}
          is_lit={light is not :dark}
          was_bumped={moves.last()?.bump is not none}
        />
      </g>
    </g>
  </svg>
}

// A point that eases toward its target.
helper gliding_to(target: Point) {
  pub var point = target

  task glide {
    restart on target

    (start, began) = (@point, await Window.next_frame())
    while @point != target {
      time = (await Window.next_frame() - began) / 600.0
      share = time * time * (3.0 - 2.0 * time)
      @point = if time >= 1.0 {
        target
      } else {
        Point {
          x: start.x + (target.x - start.x) * share,
          y: start.y + (target.y - start.y) * share,
        }
      }
    }
  }
}

view Level(depth: Int, ledge: Ledge, hazard: Hazard?) {
  <g class="level">
    for (first, last) in shaft_shapes.stretches(ledge) key first {
      <path class="ledge" d={shaft_shapes.rock(depth, first, last)}/>
    }
    for lane in ledge.gaps {
      <path class="gap" d="M{lane_x(lane) - 8.0} {ledge_y(depth) + 6.0} l8 8 l8 -8"/>
    }
    <g transform="translate(0 {ledge_y(depth) - level_height})">
      if hazard is some(:bats) { <Bats/> }
      if hazard is some(:loose_rock) { <LooseRock/> }
    </g>
  </g>
}

view Walls(levels: Int) {
  <path class="wall" d={shaft_shapes.wall(true, levels)}/>
  <path class="wall" d={shaft_shapes.wall(false, levels)}/>
}

view Waterfall(height: F64) {
  <g class="waterfall">
    <rect x="268" width="62" height={height}/>
    for x in [273, 285, 298, 311, 324] { <line x1={x} x2={x} y1={-x} y2={height}/> }
  </g>
}

view BumpMarks(moves: List<Move>) {
  for i, move in moves.filter(it => it.bump is not none) key i {
    point = point_of(move.to)
    <path
      class="bump"
      transform="translate({point.x + 23.0} {point.y + 22.0 - 20.0 * F64(i)})"
      d="M0 -10 L3 -4 L9 -6 L5 0 L10 5 L3 4 L1 10 L-2 4 L-9 7 L-5 1 L-10 -4 L-3 -4 Z"
    />
  }
}

view Darkness(is_total: Bool) {
  <radialGradient
    id="lamplight"
    gradientUnits="userSpaceOnUse"
    cx="0"
    cy="30"
    r={if is_total { 130 } else { 520 }}
  >
    <stop offset="0" stop-color="#ffc46b" stop-opacity={if is_total { 0.0 } else { 0.16 }}/>
    <stop offset="0.35" stop-color="#05070c" stop-opacity="0.05"/>
    <stop offset="1" stop-color="#05070c" stop-opacity="0.85"/>
  </radialGradient>
  <rect x="-840" y="-200" width="1680" height="700" fill="url(#lamplight)"/>
}
