// Who can do a job, going by its height and the way into its garden.

// Heights are in centimeters above the ground.
pub const max_height = 300

pub type Height = Int where 0 <= it <= max_height, "Enter a height from 0 to 300 cm."

// The heights at which someone can work, including both ends.
pub data Reach { low: Height, high: Height }
  where low <= high, "The lowest height can't be above the highest."

// What a gardener needs of other people's gardens, and what their own garden has. These aren't
// Bools, so that neither can be left unanswered or be passed for the other.
pub type Mobility = needs_step_free | manages_steps
pub type Entrance = step_free | has_steps

pub fn Reach.covers(self, height: Height) -> Bool {
  claim result == (not (height < @low) and not (height > @high))

  @low <= height <= @high
}

pub table Mobility.can_enter(self, entrance: Entrance) -> Bool {
  :needs_step_free | :has_steps => false
  _                | _          => true
}

// Steps keep out those who need step-free access, and nothing else keeps anyone out.
claim not Mobility.needs_step_free.can_enter(:has_steps)
claim every mobility: Mobility { mobility.can_enter(:step_free) }
claim every entrance: Entrance { Mobility.manages_steps.can_enter(entrance) }

pub fn Reach.describe(self) -> Text { "{@low}–{@high} cm" }

test "a reach includes both of its ends" {
  reach = Reach { low: 40, high: 130 }
  expect reach.covers(each(40, 41, 130))
  expect not reach.covers(each(0, 39, 131))
}
