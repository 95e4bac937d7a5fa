pub data Point { x: F64, y: F64 }

pub fn Point.minus(self, other: Point) -> Point { Point { x: @x - other.x, y: @y - other.y } }

pub fn Point.moved(self, dx: F64, dy: F64) -> Point { Point { x: @x + dx, y: @y + dy } }

pub fn Point.toward(self, other: Point, share: F64) -> Point {
  @moved((other.x - @x) * share, (other.y - @y) * share)
}

pub fn Point.area(self) -> Area { Area { left: @x, top: @y, right: @x, bottom: @y } }

// A cubic Bézier curve.
pub data Curve { from: Point, first_pull: Point, second_pull: Point, to: Point }

pub fn Curve.at(self, share: F64) -> Point {
  middle = @first_pull.toward(@second_pull, share)
  early = @from.toward(@first_pull, share).toward(middle, share)
  late = middle.toward(@second_pull.toward(@to, share), share)
  early.toward(late, share)
}

pub data Area { left: F64, top: F64, right: F64, bottom: F64 }

pub fn Area.width(self) -> F64 { @right - @left }

pub fn Area.height(self) -> F64 { @bottom - @top }

pub fn Area.center(self) -> Point {
  Point { x: (@left + @right) / 2.0, y: (@top + @bottom) / 2.0 }
}

pub fn Area.moved(self, dx: F64, dy: F64) -> Area {
  Area { left: @left + dx, top: @top + dy, right: @right + dx, bottom: @bottom + dy }
}

pub fn Area.grown(self, dx: F64, dy: F64) -> Area {
  Area { left: @left - dx, top: @top - dy, right: @right + dx, bottom: @bottom + dy }
}

pub fn Area.overlaps(self, other: Area) -> Bool {
  @left < other.right and other.left < @right and @top < other.bottom and other.top < @bottom
}

// The smallest area that holds them all. With none, it's a dot at the origin.
pub fn around(areas: [Area]) -> Area {
  Area {
    left: areas.map(area => area.left).min() else 0.0,
    top: areas.map(area => area.top).min() else 0.0,
    right: areas.map(area => area.right).max() else 0.0,
    bottom: areas.map(area => area.bottom).max() else 0.0,
  }
}
