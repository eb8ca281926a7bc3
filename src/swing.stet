// The short animation of a swing. The old slice narrows to the line that it shares with the new
// one, which then opens out from that line.
import math { pi }
import ./section { Axis, Direction, Offset }

pub const duration = 240ms

// `started` is measured from the start of the program.
pub data Swing { from: Direction, to: Direction, started: Duration } where from != to

// How a slice is seen. It's narrowed toward the line along `hinge`, to `width` times its full
// width.
pub data Pose { direction: Direction, hinge: Axis, width: F64 }

pub fn at_rest(direction: Direction) -> Pose {
  Pose { direction, hinge: direction.down, width: 1.0 }
}

pub fn Swing.is_over(self, now: Duration) -> Bool { now - @started >= duration }

pub fn Swing.pose(self, now: Duration) -> Pose {
  if @is_over(now) { return at_rest(@to) }
  progress = (now - @started).float_seconds() / duration.float_seconds()
  hinge = if @from.across == @to.across or @from.across == @to.down {
    @from.across
  } else {
    @from.down
  }

  Pose {
    direction: if progress < 0.5 { @from } else { @to },
    hinge,
    width: (pi * progress).cos().abs(),
  }
}

// The place in the slice that's seen at a place on the screen, or none if that's beyond `limit`.
pub fn Pose.source(self, seen: Offset, limit: Offset) -> Offset? {
  if @hinge == @direction.down {
    Offset { ..seen, right: try @widened(seen.right, limit.right) }
  } else {
    Offset { ..seen, down: try @widened(seen.down, limit.down) }
  }
}

fn Pose.widened(self, distance: Int, limit: Int) -> Int? {
  claim if @width == 1.0 and distance.abs() <= limit { result == distance }

  // A slice at rest isn't left to the rounding of floats.
  if @width == 1.0 and distance.abs() <= limit { return distance }
  (F64(distance) / @width).round().to_int(-limit, limit)
}

test "the line that two slices share stays whole throughout a swing" {
  (from, to, hinge) = each(
    (Direction.side, Direction.top, Axis.x),
    (Direction.end, Direction.side, Axis.y),
    (Direction.top, Direction.end, Axis.z),
    (Direction.end, Direction.top, Axis.z),
  )
  pose = Swing { from, to, started: 1s }.pose(1s + 20ms * each(0..12))
  seen = if pose.direction.across == hinge {
    Offset { right: 7, down: 0 }
  } else {
    Offset { right: 0, down: 7 }
  }

  expect pose.hinge == hinge and pose.source(seen, Offset { right: 9, down: 9 }) == seen
}

test "a third of the way through, the old slice is half as wide" {
  pose = Swing { from: :side, to: :end, started: 0s }.pose(80ms)
  limit = Offset { right: 9, down: 9 }
  expect pose.direction is :side
  expect pose.source(Offset { right: -4, down: 3 }, limit) == Offset { right: -8, down: 3 }
  expect pose.source(Offset { right: 5, down: 3 }, limit) is none
}

test "a slice at rest is seen as it is" (direction: Direction, right: i16, down: i16) {
  seen = Offset { right, down }
  expect at_rest(direction).source(seen, Offset { right: 32_768, down: 32_768 }) == seen
}
