// How a figure holds itself.
import ../rules/grid { Direction }

pub type Mood = calm | shifty | delighted | frozen | puzzled | mortified | talking | aloof
pub type Arm = down | waving | stuck | wilting

pub data Pose {
  facing: Direction,
  mood: Mood = :calm,
  arm: Arm = :down,
  looks_behind: Bool = false,
  is_pink: Bool = false,
}

pub fn Pose.at_ease(facing: Direction, is_pink: Bool) -> Pose {
  Pose { facing, mood: if is_pink { :mortified } else { :calm }, is_pink }
}

pub fn Pose.gaze(self) -> Direction {
  if @looks_behind { @facing.opposite() } else { @facing }
}
