// Measures the page as it's laid out just now.
import page
import ../telescope/bounds { Bounds }
import ../telescope/optics { Screen }

pub fn bounds_of(selector: Str) -> Bounds {
  box = page.rect(selector) else panic("{selector} isn't drawn")
  Bounds { left: box.x, top: box.y, right: box.x + box.width, bottom: box.y + box.height }
}

// A page in an iframe hears of no resize when that's hidden or shown, so this keeps looking.
pub fn screen_with_room() -> Screen {
  await next_draw()
  loop {
    canvas = bounds_of("canvas")
    if Screen.of(canvas.width(), canvas.height()) is some(screen) { return screen }
    _ = await Window.next_frame()
  }
}
