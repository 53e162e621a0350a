// The three directions in which a station moves.

pub type Axis = east | north | up

// One value for each direction.
pub data Axes<T> { east: T, north: T, up: T }

// A position or a movement, in millimeters.
pub type Vector = Axes<F64>

pub fn each_axis<T: Owned>(value_for: fn(Axis) -> T) -> Axes<T> {
  Axes { east: value_for(:east), north: value_for(:north), up: value_for(:up) }
}

pub fn Axes.along(self, axis: Axis) -> edit T {
  match axis {
    :east => @east
    :north => @north
    :up => @up
  }
}

pub fn Axes.sum(self, f: fn(T) -> F64) -> F64 { f(@east) + f(@north) + f(@up) }

expect Axis.all.all(axis => each_axis(each => each).along(axis) == axis)
