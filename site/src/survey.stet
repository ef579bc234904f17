// A close look at the soil: one square in words, and a cut through the field from north to south.
import ./arrows { arrow_heading }
import ./current
import ./frame { center_x, onto, open_spots }
import ./grid { Spot }
import ./harvest { Patch }
import ./playback
import ./scene { Stage }
import ./timeline

var pointed_at: Spot? = none
var shows_depths = false

live outline = current.farm.fields[current.field_number].plot.field
live spots = open_spots(@outline)
live beats_done = timeline.progress(playback.season, playback.tick).done
live scene = playback.scene_of(playback.season.team_after(@beats_done))

// Until a square of this field has been pointed at, the survey is of one in its middle.
live spot: Spot = if @pointed_at is some(chosen) and @outline.is_open(chosen) {
  chosen
} else {
  middle(@spots.filter(it => @outline.at(it).is_cropland()))
}

fn middle(cropland: [Spot]) -> Spot {
  column = cropland.sum(it => it.column) / cropland.size
  cropland.min_by(it => (it.column - column).abs()) else panic("every field has cropland")
}

pub fn move_by_key(event: KeyEvent) {
  heading = arrow_heading(event) else return
  event.prevent_default()
  if @outline.is_open(@spot.step(heading)) { @pointed_at = @spot.step(heading) }
}

// This is drawn over the large map. It marks the cut, and lets each square be pointed at.
pub view Pegs() {
  <path class="cut-line" d="M{center_x(@spot)}-200V700"/>
  for square in @spots key square.index() {
    <g
      class="peg"
      class.chosen={square == @spot}
      transform={onto(square)}
      on.pointerenter={@pointed_at = square}
    >
      <rect x="-20" y="-20" width="40" height="40"/>
      if @shows_depths {
        <text x="-17" y="-7">"{@scene.patches[square.index()].square.depth}"</text>
      }
    </g>
  }
}

pub view Survey() {
  live patches = @scene.patches
  live on_cropland = @patches.filter(it => it.square.is_cropland()).sum(it => it.square.depth)
  live total = @patches.sum(it => it.square.depth)

  <section class="panel" aria-label="Soil">
    <header>
      <h3>"A cut through the soil"</h3>
      <label><input type="checkbox" checked={edit @shows_depths}/>"Depths on map"</label>
    </header>
    <Section/>
    <p class="square-note" aria-live={if playback.is_playing { "off" } else { "polite" }}>
      {describe(@scene.patches[@spot.index()], playback.stage)}
    </p>
    <p class="soil-total">"{@total} units of soil, {@on_cropland} of them on the cropland."</p>
  </section>
}

fn describe(patch: Patch, stage: Stage) -> Text {
  square = patch.square
  name = match square.ground {
    :furrow => "Furrow"
    :stubble => if stage == :harvest { "Missed" } else { "Stubble" }
    else => "Grass"
  }

  var facts: List<Text> = ["{name}, {square.depth} deep"]
  if patch.water > 0 { facts.push("under a puddle") }
  if patch.is_trampled() {
    facts.push("trampled {square.tramplings.with_noun("time", "times")}")
  }

  if stage == :harvest and square.is_cropland() {
    return "{facts.join(", ")}: {patch.sheaves.with_noun("sheaf", "sheaves")}."
  }

  "{facts.join(", ")}."
}

const section_width = 360
const section_floor = 92

// The column under the cut, from the hedge at its top to the hedge at its bottom.
view Section() {
  live rows = @spots.filter(it => it.column == @spot.column).map(it => it.row)
  live first_row = (@rows.min() else 1) - 1
  live count = (@rows.max() else 1) + 2 - @first_row
  live column = List.filled_by(@count, i => Spot { column: @spot.column, row: @first_row + i })
  live width = F64(section_width) / F64(@count)

  // The scale only shrinks for a ridge that wouldn't fit.
  live deepest = @column.map(it => @scene.patches[it.index()].square.depth).max() else 0
  live unit = 78.0 / F64(max(@deepest, 10))

  <svg class="section" viewBox="0 0 {section_width} 110" role="img" aria-label="The soil’s depths">
    <rect class="rock" y={section_floor} width={section_width} height="18"/>
    for i, place in @column key place.row {
      <g transform="translate({F64(i) * @width} {section_floor})" class.chosen={place == @spot}>
        <Core patch={@scene.patches[place.index()]} width={@width} unit={@unit}/>
      </g>
    }
    <text class="compass" x="6" y="13">"north"</text>
    <text class="compass" x={section_width - 6} y="13" text-anchor="end">"south"</text>
  </svg>
}

view Core(patch: Patch, width: F64, unit: F64) {
  live height = F64(patch.square.depth) * unit
  live surface = F64(patch.square.depth + patch.water) * unit

  if patch.water > 0 {
    <rect class="water" y={-@surface} width={width} height={@surface}/>
  }
  <rect class="earth" y={-@height} width={width} height={@height}/>
  if patch.square.ground == :hedge {
    <ellipse class="bush" cx={width / 2.0} cy={-@height - 14.0} rx="14" ry="16"/>
  } else {
    <path class="top {patch.square.ground.name}" d="M0 {-@height}h{width}"/>
  }
  if playback.stage == :harvest {
    for ear in 0..patch.sheaves {
      x = width * (F64(ear) + 0.5) / F64(patch.sheaves)
      <path class="stalk" d="M{x} {-@height}v-7q-3-4 0-9q3 5 0 9"/>
    }
  }
  <text class="depth" x={width / 2.0} y="13">"{patch.square.depth}"</text>
}
