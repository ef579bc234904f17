// The board's fields, and the paints to put on them.
import widgets/tabs
import ./arrows { arrow_heading }
import ./drawing { FieldNumber, field_names }
import ./easel { Easel, Place }
import ./field_map { Tile }
import ./figures { OxFigure }
import ./frame { center_x, center_y, onto, square_size }
import ./grid { Spot }
import ./motion { Pose }
import ./scenery { Hedge }
import ./sketch { Paint, Sketch }
import ./words

const all_spots = List.filled_by(grid.area, i => Spot.at(i))
const field_numbers: List<FieldNumber> = [0, 1, 2]

const paints: List<Paint> =
  [Paint.hedge, Paint.grass, Paint.gate] + List.filled_by(10, depth => Paint.cropland(depth))

pub view FieldTabs(edit easel: Easel) {
  <tabs.Tabs
    id="sketches"
    aria-label="Fields to draw"
    items={field_numbers}
    selected={@easel.shown()}
    on.select={@easel.show(value)}
  >
    view label(number) { {field_names[number]} }
  </tabs.Tabs>
}

pub view Canvas(edit easel: Easel, paint: Paint) {
  // The pointer that's making a stroke, so that a second finger can't join in.
  var painter: Int? = none

  // The square that the keys paint.
  var cursor = Spot { column: 1, row: 1 }

  live sketch = @easel.sketch()

  fn press(event: PointerEvent) {
    if event.button != 0 or (@painter is some(id) and id != event.id) { return }
    @painter = event.id
    if place_of(event).spot() is some(spot) and spot.is_inner() { @cursor = spot }
    @easel.press(place_of(event), paint)
  }

  fn release(event: PointerEvent) {
    if @painter != event.id { return }
    @painter = none
    @easel.lift()
  }

  // A key that's held is a button that's held: the arrows then drag, and it's all one stroke.
  fn press_key(event: KeyEvent) {
    if is_paint_key(event) {
      event.prevent_default()
      if not event.repeat { @easel.press(Place.of(@cursor), paint) }
    } else if arrow_heading(event) is some(heading) {
      event.prevent_default()
      if @cursor.step(heading).is_inner() { @cursor = @cursor.step(heading) }
      if @painter is none { @easel.drag_to(Place.of(@cursor)) }
    }
  }

  <tabs.Panel id="sketches" class="canvas">
    <svg
      id="sketch"
      viewBox="-20 -20 {grid.columns * square_size} {grid.rows * square_size}"
      role="application"
      aria-label="Field to paint. The arrow keys move, and Space paints."
      tabindex="0"
      on.keydown={press_key(event)}
      on.keyup={if is_paint_key(event) { @easel.lift() }}
      on.blur={if @painter is none { @easel.lift() }}
      on.pointerdown={press(event)}
      on.pointermove={if @painter == event.id { @easel.drag_to(place_of(event)) }}
      on.pointerup={release(event)}
      on.pointercancel={release(event)}
    >
      <Squares sketch={@sketch}/>
      <rect class="nib" transform={onto(@cursor)} x="-20" y="-20" width="40" height="40"/>
    </svg>
    <p class="sr-only" aria-live="polite">
      "Column {@cursor.column + 1}, row {@cursor.row + 1}: {words.paint_words(@sketch.at(@cursor))}"
    </p>
  </tabs.Panel>
}

fn is_paint_key(event: KeyEvent) -> Bool { event.key is " " | "Enter" }

fn place_of(event: PointerEvent) -> Place {
  Place {
    column: square_at(event.x / event.width, grid.columns),
    row: square_at(event.y / event.height, grid.rows),
  }
}

fn square_at(part: F64, count: Int) -> Int {
  (part * F64(count)).floor().to_int() else panic("a board that's pointed at has a size")
}

view Squares(sketch: Sketch) {
  live hedge = all_spots.filter(spot => sketch.at(spot) == :hedge)

  for spot in all_spots key spot.index() { <Tile spot={spot} square={sketch.at(spot).square()}/> }
  <Hedge spots={@hedge}/>
  <rect
    class="ring"
    width={(grid.columns - 1) * square_size}
    height={(grid.rows - 1) * square_size}
  />
  for spot in all_spots key spot.index() {
    if spot.is_inner() { <Label spot={spot} paint={sketch.at(spot)}/> }
  }
  <OxFigure pose={facing_east(sketch.gate())}/>
}

view Label(spot: Spot, paint: Paint) {
  <g class="label {paint.square().ground.name}" transform={onto(spot)}>
    <rect x="-20" y="-20" width="40" height="40"/>
    if paint is :grass | :cropland(_) { <text y="7">"{paint.square().depth}"</text> }
  </g>
}

fn facing_east(spot: Spot) -> Pose {
  Pose { x: F64(center_x(spot)), y: F64(center_y(spot)), degrees: 0.0, is_plowing: false }
}

pub view Palette(edit chosen: Paint) {
  <div class="paints" role="group" aria-label="Paints">
    <div class="grounds">
      for i, paint in paints[..3] key i { <Pot paint={paint} chosen={edit @chosen}/> }
    </div>
    <small>"Cropland, by depth"</small>
    <div class="depths">
      for i, paint in paints[3..] key i { <Pot paint={paint} chosen={edit @chosen}/> }
    </div>
  </div>
}

view Pot(paint: Paint, edit chosen: Paint) {
  live origin = Spot { column: 0, row: 0 }

  <button
    class="plain pot"
    aria-label={words.paint_words(paint)}
    aria-pressed={paint == @chosen}
    on.click={@chosen = paint}
  >
    <svg viewBox="-20 -20 40 40" aria-hidden="true">
      <Tile spot={@origin} square={paint.square()}/>
      match paint {
        :hedge => <Hedge spots={[@origin]}/>
        :gate => <g transform="scale(.7)"><OxFigure pose={facing_east(@origin)}/></g>
        else => <Label spot={@origin} paint={paint}/>
      }
    </svg>
    if paint is not :cropland(_) { {words.paint_words(paint)} }
  </button>
}
