// Reads the canvas back, and compares it with the plain painter.
import test_tabs { BrowserTab, TestColor, css }
import ../art/stage
import ../history/cast { Subject }
import ../telescope/frame { Shot }
import ../telescope/optics { Point }
import ../telescope/tied_frame { TiedFrame }
import ./plain_painter { expected_color }

pub data Pixel { at: Point, color: TestColor }

pub fn pixels_at(tab: BrowserTab, points: [Point]) -> List<Pixel> {
  points.map(at => Pixel { at, color: tab.color_at(css("canvas"), at.x, at.y) })
}

// 200 pixels from all over the canvas, right out to its sides.
pub fn sample(tab: BrowserTab) -> List<Pixel> {
  canvas = tab.bounding_box(css("canvas"))
  grid = List.filled_by(200, i => {
    Point((F64(i % 20) / 19 * (canvas.width - 1)).floor(), (F64(i) / 200 * canvas.height).floor())
  })

  pixels_at(tab, grid)
}

// The frame that they're compared with is made afresh, and so knows nothing of the visit so far.
pub fn expect_painted(pixels: [Pixel], shot: Shot, tied: [Subject]) {
  layers = TiedFrame(stage.all_scenery(), shot, tied).layers
  var compared = 0
  for pixel in pixels {
    expect pixel.color.a == 255
    expected = expected_color(layers, pixel.at + Point(0.5, 0.5)) else continue
    expect (shot.depth, pixel.at, pixel.color) == (shot.depth, pixel.at, expected)
    compared += 1
  }

  // The plain painter has no answer for the sky or near an edge, but that mustn't leave too few.
  expect compared * 5 > pixels.size
}
