// Each colony's color and emblem. The emblems differ in shape, for those who can't tell the colors.
import math { tau }
import ../rules/ants { Colony }
import ./geometry { Point }

pub table color_of(colony: Colony) -> Literal {
  :guards  => "#cf3a22"
  :nippers => "#8a3fc4"
  :hermits => "#1f74b8"
  :borers  => "#555a60"
}

// The corners of a circle, a diamond, a square or a hexagon.
pub fn emblem(colony: Colony, center: Point, size: F64) -> List<Point> {
  (corners, turn, stretch) = match colony {
    :guards => (20, 0.0, 1.0)
    :nippers => (4, 0.0, 1.28)
    :hermits => (4, 0.5, 1.24)
    :borers => (6, 0.0, 1.12)
  }

  List.filled_by(corners, n => center.step((F64(n) + turn) * tau / F64(corners), size * stretch))
}
