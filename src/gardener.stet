// What's saved about a person. A form shows the message that follows each `where`.
import ../share/reach { Entrance, Mobility, Reach }

pub type UserName = Text
  where not it.is_blank() and it.char_count() <= 100, "Enter a name of up to 100 characters."

pub type Neighborhood = Text where it.char_count() <= 60, "Keep this to 60 characters."
pub type Introduction = Text where it.char_count() <= 300, "Keep this to 300 characters."

// The part of a gardener's row that they fill in themselves.
pub data Profile {
  reach: Reach,
  mobility: Mobility,
  entrance: Entrance,
  neighborhood: Neighborhood = "",
  introduction: Introduction = "",
}

pub data Gardener { profile: Profile }
