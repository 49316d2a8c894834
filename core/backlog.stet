// The open jobs as a plain list, in the order that they'll run. A stop or a move takes them out of
// the plan, changes the list, and plans it afresh.
import ./job { Job, JobId }

// An open job with all of its stages, and the cycles that it has had.
pub data Entry { id: JobId, job: Job, spent: Int }

// Takes out the job that has this id.
pub fn take_entry(edit backlog: List<Entry>, id: JobId) -> Entry? {
  backlog.remove(try backlog.find_where(entry => entry.id == id))
}
