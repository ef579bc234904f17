// The way that each arrow key points on a map.
import ./grid { Heading }

pub fn arrow_heading(event: KeyEvent) -> Heading? {
  match event.key {
    "ArrowUp" => Heading.north
    "ArrowDown" => Heading.south
    "ArrowLeft" => Heading.west
    "ArrowRight" => Heading.east
    else => none
  }
}
