// Lengths are whole millimeters, so that a run replays exactly on any machine. Heights count up
// from the pavement.

pub const meter = 1000

pub data Rect { left: Int, right: Int, bottom: Int, top: Int }

pub spec fn Rect.has_area(self) -> Bool { @left < @right and @bottom < @top }

// Whether this holds the square millimeter that has its bottom left corner at the point.
pub spec fn Rect.holds(self, x: Int, y: Int) -> Bool { @left <= x < @right and @bottom <= y < @top }

// Two rectangles that only share an edge don't overlap.
pub fn Rect.overlaps(self, other: Rect) -> Bool {
  claim if @has_area() and other.has_area() {
    result
      == (max(@left, other.left) < min(@right, other.right)
        and max(@bottom, other.bottom) < min(@top, other.top))
  }

  @shares_columns(other) and @shares_rows(other)
}

pub fn Rect.shares_columns(self, other: Rect) -> Bool {
  claim if @has_area() and other.has_area() {
    result == (max(@left, other.left) < min(@right, other.right))
  }

  @left < other.right and other.left < @right
}

pub fn Rect.shares_rows(self, other: Rect) -> Bool {
  claim if @has_area() and other.has_area() {
    result == (max(@bottom, other.bottom) < min(@top, other.top))
  }

  @bottom < other.top and other.bottom < @top
}

pub type Direction = left | right | down | up

pub fn Rect.moved(self, direction: Direction, distance: Int) -> Rect {
  match direction {
    :left => Rect { ..self, left: @left - distance, right: @right - distance }
    :right => Rect { ..self, left: @left + distance, right: @right + distance }
    :down => Rect { ..self, bottom: @bottom - distance, top: @top - distance }
    :up => Rect { ..self, bottom: @bottom + distance, top: @top + distance }
  }
}

// Returns how far this can move before it meets the other, or none if that isn't in its path.
pub fn Rect.gap_to(self, other: Rect, direction: Direction) -> Int? {
  (is_in_line, gap) = match direction {
    :left => (@shares_rows(other), @left - other.right)
    :right => (@shares_rows(other), other.left - @right)
    :down => (@shares_columns(other), @bottom - other.top)
    :up => (@shares_columns(other), other.bottom - @top)
  }

  if is_in_line and gap >= 0 { gap } else { none }
}

// Whether the smallest rectangle that holds both ends of a move overlaps this one.
pub spec fn Rect.is_between(self, from: Rect, to: Rect) -> Bool {
  min(from.left, to.left) < @right
    and @left < max(from.right, to.right)
    and min(from.bottom, to.bottom) < @top
    and @bottom < max(from.top, to.top)
}

// Whether the other lies right against this one, on that side of it.
pub spec fn Rect.meets(self, other: Rect, side: Direction) -> Bool {
  match side {
    :left => @shares_rows(other) and @left == other.right
    :right => @shares_rows(other) and @right == other.left
    :down => @shares_columns(other) and @bottom == other.top
    :up => @shares_columns(other) and @top == other.bottom
  }
}
