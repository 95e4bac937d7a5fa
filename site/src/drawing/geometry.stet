pub data Point { x: F64, y: F64 }

pub fn Point.minus(self, other: Point) -> Point { Point { x: @x - other.x, y: @y - other.y } }

pub data Area { left: F64, top: F64, right: F64, bottom: F64 }

pub fn Area.width(self) -> F64 { @right - @left }

pub fn Area.height(self) -> F64 { @bottom - @top }

pub fn Area.center(self) -> Point {
  Point { x: (@left + @right) / 2.0, y: (@top + @bottom) / 2.0 }
}

pub fn Area.moved(self, dx: F64, dy: F64) -> Area {
  Area { left: @left + dx, top: @top + dy, right: @right + dx, bottom: @bottom + dy }
}

pub fn Area.grown(self, dx: F64, dy: F64) -> Area {
  Area { left: @left - dx, top: @top - dy, right: @right + dx, bottom: @bottom + dy }
}

pub fn Area.overlaps(self, other: Area) -> Bool {
  @left < other.right and other.left < @right and @top < other.bottom and other.top < @bottom
}

// The smallest area that holds them all. With none, it's a dot at the origin.
pub fn around(areas: [Area]) -> Area {
  Area {
    left: areas.map(area => area.left).min() else 0.0,
    top: areas.map(area => area.top).min() else 0.0,
    right: areas.map(area => area.right).max() else 0.0,
    bottom: areas.map(area => area.bottom).max() else 0.0,
  }
}
