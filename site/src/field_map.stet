// A field seen from above. The colors that don't depend on depth are in field_map.css.
import ./field { Field, Square }
import ./frame { Frame, center_x, center_y, onto, open_spots, square_size }
import ./grid { Heading, Spot }
import ./harvest { Patch }
import ./scene { Scene, Stage }
import ./scenery { Scenery }

// `outline` is the field before it was ever plowed, and `scene` is how it lies now.
pub view FieldMap(outline: Field, scene: Scene, stage: Stage, children: view(), ...svg) {
  live frame = Frame.around(outline)
  live spots = open_spots(outline)

  <svg class="map" viewBox="{@frame.left} {@frame.top} {@frame.width} {@frame.height}" ...>
    for spot in @spots key spot.index() {
      <Tile
        spot={spot}
        square={scene.patches[spot.index()].square}
        north_wall={rise(scene, spot, :north)}
        west_wall={rise(scene, spot, :west)}
      />
    }
    <Puddles scene={scene} spots={@spots}/>
    for spot in @spots key spot.index() {
      <CropAndPrints spot={spot} patch={scene.patches[spot.index()]} stage={stage}/>
    }
    <Scenery field={outline} frame={@frame}/>
    children()
  </svg>
}

// How far a neighbor stands above this square, which is how long a shadow it casts.
fn rise(scene: Scene, spot: Spot, toward: Heading) -> Int {
  neighbor = scene.patches[spot.step(toward).index()].square
  if neighbor.ground == :hedge { return 0 }
  (neighbor.depth - scene.patches[spot.index()].square.depth).clamp(0, 6)
}

pub view Tile(spot: Spot, square: Square, north_wall: Int = 0, west_wall: Int = 0) {
  live tint = tint_of(square)

  <g class="tile {square.ground.name}" transform={onto(spot)}>
    <rect
      class="soil"
      x="-20"
      y="-20"
      width="40"
      height="40"
      fill="hsl({@tint.hue} {@tint.saturation}% {@tint.lightness}%)"
    />
    <Texture square={square} variety={(spot.column * 3 + spot.row * 5) % 4}/>
    if north_wall > 0 or west_wall > 0 {
      <path class="shadow" d="M-20-20h40v{north_wall * 2}h{west_wall - 40}V20H-20z"/>
    }
  </g>
}

data Tint { hue: Int, saturation: Int, lightness: Int }

// Ridges catch the light and hollows are dark. Where the soil has all gone, the gray rock shows.
fn tint_of(square: Square) -> Tint {
  height = min(square.depth, 10)
  match square.ground {
    :grass | :hedge => Tint { hue: 84 - height * 2, saturation: 38, lightness: 52 + height }
    _ if height == 0 => Tint { hue: 30, saturation: 6, lightness: 42 }
    :stubble => Tint { hue: 40, saturation: 40, lightness: 52 + height * 3 }
    :furrow => Tint { hue: 24, saturation: 38, lightness: 19 + height * 4 }
  }
}

view Texture(square: Square, variety: Int) {
  match square.ground {
    :furrow => {
      <g transform="rotate({square.cut.degrees})">
        <path class="groove" d="M-20-13h40M-20 0h40M-20 13h40"/>
        <path class="crest" d="M-20-9h40M-20 4h40M-20 17h40"/>
      </g>
    }
    :stubble => {
      <path
        class="stalks"
        transform="rotate({variety * 90})"
        d="M-12-11l1 3M2-14l-1 3M12-5l1 3M-4-1l1 3M-13 8l-1 3M6 10l1 3"
      />
    }
    else => <path class="tuft" d="M{variety * 6 - 10} {variety % 3 * 8 - 4}l-3-5m3 5v-7m0 7l3-5"/>
  }
}

// Each wet square is a thick line to its wet neighbors, so that they run together into one pool.
view Puddles(scene: Scene, spots: [Spot]) {
  live pools =
    spots.filter(spot => is_wet(scene, spot)).map(spot => pool_path(scene, spot)).join("")

  if not @pools.is_empty() {
    <path class="shore" d={@pools}/>
    <path class="pool" d={@pools}/>
  }
}

fn is_wet(scene: Scene, spot: Spot) -> Bool { scene.patches[spot.index()].water > 0 }

fn pool_path(scene: Scene, spot: Spot) -> Text {
  start = "M{center_x(spot)} {center_y(spot)}"
  east = if is_wet(scene, spot.step(:east)) { square_size } else { 0 }
  south = if is_wet(scene, spot.step(:south)) { square_size } else { 0 }
  if is_wet(scene, spot.beside(:east, 1, 1)) { return "{start}h{east}v{south}h{-east}z" }
  "{start}h{east}{start}v{south}"
}

view CropAndPrints(spot: Spot, patch: Patch, stage: Stage) {
  <g class="crop-and-prints" transform={onto(spot)}>
    if stage == :harvest and patch.square.is_cropland() { <Crop patch={patch}/> }
    if patch.is_trampled() {
      <path class="hoofprints" d="M-15 8l1 5m4-6l1 5M9 9l1 5m4-6l1 5"/>
    }
  </g>
}

// A sown square shows an ear for each sheaf that it gives.
view Crop(patch: Patch) {
  if patch.is_missed() {
    <path class="missed" d="M-7-7L7 7M7-7L-7 7"/>
  } else {
    if not patch.is_puddled() {
      <rect
        class="grain"
        x="-20"
        y="-20"
        width="40"
        height="40"
        opacity="{patch.sheaves.pow(2) * 5}%"
      />
    }
    for ear in 0..patch.sheaves {
      x = ear * 9 - (patch.sheaves - 1) * 9 / 2
      <path class="ear" d="M{x} 13V0q-5-6 0-15q5 9 0 15"/>
    }
  }
}

// One square by itself, for the key to the map.
pub view Swatch(patch: Patch, stage: Stage) {
  live origin = Spot { column: 0, row: 0 }

  <svg class="map swatch" viewBox="-20 -20 40 40" aria-hidden="true">
    <Tile spot={@origin} square={patch.square}/>
    if patch.water > 0 { <path class="pool" d="M0 0h0"/> }
    <CropAndPrints spot={@origin} patch={patch} stage={stage}/>
  </svg>
}
