// An upright box in the window.
import ./optics { Point }

pub data Bounds { left: F64, top: F64, right: F64, bottom: F64 }

pub fn Bounds.around(points: [Point]) -> Bounds {
  require not points.is_empty()

  var (least, most) = (points[0], points[0])
  for point in points {
    least = Point(min(least.x, point.x), min(least.y, point.y))
    most = Point(max(most.x, point.x), max(most.y, point.y))
  }

  Bounds { left: least.x, top: least.y, right: most.x, bottom: most.y }
}

pub fn Bounds.width(self) -> F64 { @right - @left }
pub fn Bounds.height(self) -> F64 { @bottom - @top }
pub fn Bounds.middle(self) -> Point { Point(@left + @right, @top + @bottom) / 2.0 }

pub fn Bounds.grown(self, margin: F64) -> Bounds {
  Bounds {
    left: @left - margin,
    top: @top - margin,
    right: @right + margin,
    bottom: @bottom + margin,
  }
}

// Sharing only an edge doesn't count.
pub fn Bounds.overlaps(self, other: Bounds) -> Bool {
  max(@left, other.left) < min(@right, other.right)
    and max(@top, other.top) < min(@bottom, other.bottom)
}

test "two boxes overlap if they share more than an edge" {
  box = Bounds { left: 0, top: 0, right: 10, bottom: 10 }
  for side in [Point(1, 0), Point(0, 1), Point(-1, 0), Point(0, -1)] {
    touching = Bounds.around([box.middle() + side * 7.0]).grown(2)
    expect not box.overlaps(touching) and box.overlaps(touching.grown(0.1))
  }
}
