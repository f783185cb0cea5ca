// Where things lie on the screen.
import test_tabs { BoundingBox }

// All that can be pressed, but for a button that comes with the words.
pub const pressed_things = "#field, #strip, button:not(.advice *)"

pub fn is_on_screen(box: BoundingBox, width: Int, height: Int) -> Bool {
  box.x >= 0.0
    and box.x + box.width <= F64(width)
    and box.y >= 0.0
    and box.y + box.height <= F64(height)
}

// A button shrinks about its middle while it's pressed, so that's what is compared.
pub fn is_in_place(now: BoundingBox, before: BoundingBox) -> Bool {
  (now.x - before.x + (now.width - before.width) / 2.0).abs() < 0.1
    and (now.y - before.y + (now.height - before.height) / 2.0).abs() < 0.1
}
