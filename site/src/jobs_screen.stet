// A member's own jobs, which they add, post for help, edit and remove.
import calls
import icons { Icon }
import widgets/dialog
import widgets/menus
import ../../src/jobs { OwnJob, Stage }
import ./job_forms { EditJobDialog, NewJobDialog }
import ./job_text { JobText }
import ./layout { Shell }

view JobsScreen() at "/jobs" in Shell {
  live my_jobs = await Server.jobs.mine()
  var is_adding = false

  <title>"Your jobs"</title>
  <header>
    <hgroup>
      <h1>"Jobs in your garden"</h1>
      <p>"Only the ones that you post for help can be seen or traded."</p>
    </hgroup>
    <button class="primary" on.click={@is_adding = true}>
      <Icon name={icons.plus}/>"Add a job"
    </button>
  </header>
  if @my_jobs.is_empty() {
    <p class="empty">"What's too high, too low or just too much? Add your first job."</p>
  }
  <ul class="list">
    for job in @my_jobs { <JobRow job={job}/> }
  </ul>
  if @is_adding { <NewJobDialog on.close={@is_adding = false}/> }
}

view JobRow(job: OwnJob) {
  live title = job.details.title
  live decision = calls.deciding_on(job)
  live is_posted = Server.jobs.set_posted.pending_for(job.id)?.is_posted else (job.stage is :posted)
  var is_editing = false

  action remove() {
    skip if running

    if await dialog.confirm("Remove “{@title}”?", accept: "Remove", is_destructive: true) {
      await Server.jobs.remove(@decision.seen)
    }
  }

  <li class="job">
    <JobText details={job.details}/>
    <label>
      <input
        type="checkbox"
        role="switch"
        aria-label="Posted for help: {@title}"
        checked={@is_posted}
        on.change={Server.jobs.set_posted(job.id, checked)}
      />
      "Posted"
    </label>
    <menus.Menu class="ghost icon" aria-label="Change {@title}">
      view label() { <Icon name={icons.ellipsis}/> }
      <menus.MenuItem on.click={@is_editing = true}>"Edit…"</menus.MenuItem>
      <menus.MenuItem on.click={remove()}>"Remove…"</menus.MenuItem>
    </menus.Menu>
    if @is_editing {
      <EditJobDialog job={job} on.close={@is_editing = false}/>
    }
  </li>
}
