// How a body moves in each pose. Every movement repeats each bar of the waltz, so the party goes
// on without ever getting any later.
import math { tau }
import ../telescope/optics { Point }
import ./looks { Mood }
import ./parts { Pose }

pub const bar_ms = 1800

// Hands are measured from the neck of a grown-up who faces right. `shift` is toward the right of
// the stage whichever way they face, so that two partners move together.
pub data Posture {
  back_hand: Point = Point(-16, 27),
  front_hand: Point = Point(16, 27),
  stride: F64 = 0,
  kick: F64 = 0,
  hop: F64 = 0,
  shift: F64 = 0,
  tilt: F64 = 0,
  is_seated: Bool = false,
  mood: Mood = :glad,
}

// `bars` is how many bars have been played.
pub fn posture(pose: Pose, bars: F64) -> Posture {
  (sway, flutter) = ((bars * tau).sin(), (bars * tau * 3).sin())
  bounce = (bars * tau * 1.5).sin().abs()
  waving = Point(26 + flutter * 5, -20)
  match pose {
    :stand => Posture { tilt: sway * 0.02 }
    :wave => Posture { front_hand: waving, tilt: sway * 0.03 }
    :pour_and_wave => hands(Point(-waving.x, waving.y), Point(28, 12))
    :clap => hands(Point(14 - bounce * 9, 14), Point(20 + bounce * 7, 11))
    :gasp => Posture { ..hands(Point(-11, -5), Point(16, -6)), hop: bounce, mood: :shocked }
    :sulk => Posture { ..hands(Point(8, 16), Point(-7, 19)), kick: bounce * 3, mood: :cross }
    :cradle => Posture { ..hands(Point(8, 25), Point(22, 25)), tilt: sway * 0.05 }
    :reach => Posture { front_hand: Point(24, -27), hop: bounce * 6 }
    :climb => Posture { front_hand: Point(23, -28 + flutter * 2), kick: 9 }
    :dance => Posture {
      ..hands(Point(-28, -6 + sway * 18), Point(28, -6 - sway * 18)),
      stride: 3,
      kick: max(sway, 0.0) * 12,
      hop: bounce * 6,
      tilt: sway * -0.13,
    }
    :waltz => Posture {
      ..hands(Point(22, 20), Point(25, -7 + sway * 3)),
      stride: sway * 4,
      hop: bounce * 4,
      shift: sway * 11,
      tilt: -0.04,
    }
    :run => Posture {
      ..hands(Point(-8 - flutter * 18, 20), Point(10 + flutter * 18, 17)),
      stride: flutter * 15 - 4,
      hop: flutter.abs() * 5,
      tilt: 0.18,
    }
    :fiddle => Posture {
      ..hands(Point(6 + sway * 5, 19 - sway * 7), Point(38, 0)),
      kick: bounce * 3,
    }
    :drum => hands(Point(6, 16 + flutter * 7), Point(28, 16 - flutter * 7))
    :sit => Posture { front_hand: Point(21, 27), kick: bounce * 2, is_seated: true }
    :sit_and_wave => Posture { front_hand: waving, is_seated: true, stride: 16, kick: 14, hop: -17 }
    :sit_and_throw => Posture {
      back_hand: Point(-28, -16 + sway * 3),
      is_seated: true,
      stride: 16,
      kick: 14,
      hop: -17,
    }
    :carry_sponge | :carry_jelly => Posture {
      ..hands(Point(22, 17), Point(36, 16)),
      stride: flutter * 10 - 4,
      hop: bounce * 3,
      tilt: 0.08,
    }
    :tumble => Posture {
      ..hands(Point(-28, -12 + flutter * 4), Point(29, -18 - flutter * 4)),
      stride: 8,
      kick: 14,
      hop: 8 + sway * 2,
      tilt: -0.36,
      mood: :shocked,
    }
  }
}

fn hands(back_hand: Point, front_hand: Point) -> Posture { Posture { back_hand, front_hand } }

test "every movement ends the bar where it began it" (pose: Pose) {
  (start, end) = (posture(pose, 0.2), posture(pose, 1.2))
  expect (start.back_hand - end.back_hand).length() + (start.front_hand - end.front_hand).length()
    < 1e-9
  expect (start.hop - end.hop).abs()
      + (start.shift - end.shift).abs()
      + (start.tilt - end.tilt).abs()
    < 1e-9
  expect (start.stride - end.stride).abs() + (start.kick - end.kick).abs() < 1e-9
}
