// What's saved about a person. A form shows the message that follows each `where`.
import ../share/reach { Entrance, Height, Mobility, Reach }

pub type UserName = Text
  where not it.is_blank() and it.char_count() <= 100, "Enter a name of up to 100 characters."

pub type Neighborhood = Text where it.char_count() <= 60, "Keep this to 60 characters."
pub type Introduction = Text where it.char_count() <= 300, "Keep this to 300 characters."

pub data Profile {
  reach: Reach,
  mobility: Mobility,
  entrance: Entrance,
  neighborhood: Neighborhood = "",
  introduction: Introduction = "",
  bench: Height? = none,  // the height of a bench in their garden, to which jobs may be brought
}
  where (if bench is some(height) { reach.covers(height) } else { true }),
    "Your bench has to be at a height that you can work at."

// A row wraps what its form sends, so that a field which is added to the row stays on the server.
pub data Gardener { profile: Profile }

pub type Address = Text where it.char_count() <= 200, "Keep the address to 200 characters."
pub type Phone = Text where it.char_count() <= 40, "Keep the number to 40 characters."
pub type Directions = Text where it.char_count() <= 500, "Keep this to 500 characters."

pub data Contact { address: Address = "", phone: Phone = "", directions: Directions = "" }

pub data Home { contact: Contact }
