// The gardeners that the tests share.
import ../share/reach { Reach }
import ./gardener { Profile }

// A wheelchair user, who works at bench height.
pub const seated = Profile {
  reach: Reach { low: 40, high: 130 },
  mobility: :needs_step_free,
  entrance: :step_free,
  neighborhood: "Mill Lane",
}

// Someone who can stretch, but can't bend.
pub const standing = Profile {
  reach: Reach { low: 100, high: 220 },
  mobility: :manages_steps,
  entrance: :step_free,
  neighborhood: "Orchard Hill",
}
