// How a figure holds itself.
import ../rules/grid { Direction }
import ../rules/party { Guest }

pub type Mood = calm | shifty | delighted | frozen | puzzled | mortified | talking | aloof
pub type Arm = down | waving | stuck | wilting

pub data Pose {
  facing: Direction,
  mood: Mood = :calm,
  arm: Arm = :down,
  looks_behind: Bool = false,
  is_pink: Bool = false,
  is_nosy: Bool = false,
}

pub fn Pose.at_ease(guest: Guest) -> Pose {
  Guest { facing, is_pink, is_nosy, .. } = guest
  Pose { facing, mood: if is_pink { :mortified } else { :calm }, is_pink, is_nosy }
}

pub fn Pose.gaze(self) -> Direction {
  if @looks_behind { @facing.opposite() } else { @facing }
}
