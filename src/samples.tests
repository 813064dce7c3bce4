// The gardeners that the tests share.
import ../share/reach { Reach }
import ./gardener { Profile }

// A wheelchair user, who works at bench height.
pub const seated = Profile {
  reach: Reach { low: 40, high: 130 },
  mobility: :needs_step_free,
  entrance: :step_free,
  neighborhood: "Mill Lane",
}

// Someone who can stretch, but can't bend.
pub const standing = Profile {
  reach: Reach { low: 100, high: 220 },
  mobility: :manages_steps,
  entrance: :step_free,
  neighborhood: "Orchard Hill",
}

pub const with_bench = Profile { ..seated, bench: 75 }

// These two can reach the vines, but not a tray at 50 cm.
pub const tall = Profile { ..standing, reach: Reach { low: 80, high: 220 } }
pub const with_steps = Profile { ..tall, entrance: :has_steps }
