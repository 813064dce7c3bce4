// What's saved about a job.
import server/store
import ../share/task { Details }

// A job that isn't posted is only on its owner's own list.
pub data Job { owner_id: Text, details: Details, is_posted: Bool }

pub data JobIndexes { owner: store.Index<Text> }

pub JobIndexes is store.Indexes<Text, Job> {
  fn add_keys(edit self, _id: Text, job: Job) { @owner.add(job.owner_id) }
}

pub type Jobs = store.Table<Text, Job, store.InMemory, JobIndexes>
