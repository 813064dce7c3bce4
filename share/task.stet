// How a job is described. A form shows the message that follows each `where`.
import ./minutes { Minutes }
import ./reach { Height }

pub type Title = Text
  where not it.is_blank() and it.char_count() <= 80, "Say what needs doing, in up to 80 characters."

pub type Notes = Text where it.char_count() <= 500, "Keep the notes to 500 characters."

// What a helper goes by when they agree to a job.
pub data Details {
  title: Title,
  height: Height,
  minutes: Minutes,
  notes: Notes = "",
  can_be_brought: Bool = false,  // Its owner could bring it to a helper, and take it home again.
}

// A job is done in its owner's garden, or its owner brings it to the helper's bench.
pub type Place = garden | bench

// A job as it was described and placed when it was offered.
pub data Task { key job_id: Text, details: Details, place: Place = :garden }

// Whether a trade takes me to my partner's garden, to work there or to bring a job to their bench.
pub fn visits_partner(mine: [Task], theirs: [Task]) -> Bool {
  mine.any(task => task.place is :garden) or theirs.any(task => task.place is :bench)
}

pub fn total_minutes(tasks: [Task]) -> Int { tasks.sum(task => Int(task.details.minutes)) }

pub fn minutes_done(tasks: [Task], done_ids: [Text]) -> Int {
  total_minutes(tasks.filter(task => done_ids.has(task.job_id)))
}
