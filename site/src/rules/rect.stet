// Lengths are whole millimeters, so that a run replays exactly on any machine. Heights count up
// from the pavement.

pub const meter = 1000

pub data Rect { left: Int, right: Int, bottom: Int, top: Int }

// Two rectangles that only share an edge don't overlap.
pub fn Rect.overlaps(self, other: Rect) -> Bool { @shares_columns(other) and @shares_rows(other) }

pub fn Rect.shares_columns(self, other: Rect) -> Bool {
  @left < other.right and other.left < @right
}

pub fn Rect.shares_rows(self, other: Rect) -> Bool { @bottom < other.top and other.bottom < @top }
