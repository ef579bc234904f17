// What's drawn on top of a field: the ox, and the way that he'll go.
import ./frame { onto }
import ./grid { Heading, Spot }
import ./motion { Pose }
import ./season { Season }

// He's drawn facing east, with the plow behind him.
pub view OxFigure(pose: Pose) {
  // His legs swing by how far he has come, so they rest when he does.
  live swing = ((pose.x + pose.y) / 40.0 * 6.283).sin() * 3.5

  <g
    class="ox"
    class.plowing={pose.is_plowing}
    transform="translate({pose.x.to_fixed(1)} {pose.y.to_fixed(1)}) rotate({pose.degrees.to_fixed(0)})"
  >
    <ellipse class="ox-shadow" cx="3" cy="1" rx="19" ry="12"/>
    <g class="plow">
      <path class="share" d="M-13 0l-12-4v5l-3 9z"/>
      <path class="timber" d="M-10 0h-14m0 0l-7-5m7 5l-7 5"/>
    </g>
    <path
      class="legs"
      d="M{8.0 + @swing}-10h3M{8.0 - @swing} 10h3M{-8.0 - @swing}-10h3M{-8.0 + @swing} 10h3"
    />
    <path class="hide" d="M-13 0q0-10 9-9.5t12 0q7 1 7 9.5t-7 9.5q-3-.5-12 0t-9-9.5z"/>
    <path class="patch" d="M-9-7q6-3 9 0t-3 6-6-6zM2 8q-2-6 3-6t3 6z"/>
    <ellipse class="hide" cx="17" rx="2" ry="8.5"/>
    <path class="hide" d="M14-5q7-2 12 2v6q-5 4-12 2z"/>
    <ellipse class="muzzle" cx="26" rx="2.5" ry="3.5"/>
    <path class="horns" d="M19-4q0-9 8-9q-5 2-5.5 9zM19 4q0 9 8 9q-5-2-5.5-9z"/>
    <path class="timber" d="M12-11v22"/>
    <path class="traces" d="M12-10L-12-8L-14 0L-12 8L12 10"/>
  </g>
}

pub view Trail(season: Season) {
  live plowed = motion.trail(season, true)
  live last = season.finish.ox

  <g class="trail">
    <path class="walked" d={motion.trail(season, false)}/>
    <path class="edge" d={@plowed}/>
    <path class="plowed" d={@plowed}/>
    if @last.spot != season.start.ox.spot {
      <path
        class="stop"
        transform="{onto(@last.spot)} rotate({@last.heading.degrees})"
        d="M9 0L-6-8v16z"
      />
    }
  </g>
}

// A unit of soil, `part` of the way from its square to the one on the plow's right.
pub view Clod(spot: Spot, heading: Heading, part: F64) {
  <g transform="{onto(spot)} rotate({heading.degrees})">
    <circle class="clod" cy={part * 40.0} r={3.0 + 12.0 * part * (1.0 - part)}/>
  </g>
}

// Marks the square that a check is looking at. Its tint would hide the blue of a puddle.
pub view Glance(spot: Spot, answer: Bool, is_for_puddle: Bool) {
  <g class="glance" class.yes={answer} class.untinted={is_for_puddle} transform={onto(spot)}>
    <rect x="-18" y="-18" width="36" height="36" rx="6"/>
  </g>
}
