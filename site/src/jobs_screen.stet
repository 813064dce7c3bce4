// A member's own jobs, which they add, post for help, edit and remove.
import calls
import icons { Icon }
import widgets/dialog
import widgets/menus
import widgets/toasts
import ../../share/reach { Reach }
import ../../src/jobs { OwnJob }
import ./job_forms { EditJobDialog, NewJobDialog }
import ./job_text { JobText }
import ./layout { Shell }
import ./wall { Flower, Lane, Pin, Wall }
import ../../src/profile

view JobsScreen() at "/jobs" in Shell {
  live all = await Server.jobs.mine()
  live my_jobs = @all.filter(job => job.stage is not :done)
  live done_jobs = @all.filter(job => job.stage is :done)
  live profile = await Server.profile.mine()
  live flowers = flowers_for(@my_jobs, @profile?.reach)
  var is_adding = false

  <title>"Your jobs"</title>
  <header>
    <hgroup>
      <h1>"Jobs in your garden"</h1>
      <p>"Only the ones that you post for help can be seen or traded."</p>
    </hgroup>
    <button class="primary" on.click={@is_adding = true}>
      <Icon name={icons.plus}/>"Add a job"
    </button>
  </header>
  if @profile is none {
    <p class="alert warning">
      <span>
        "Nobody is offered your jobs until you " <a href="/profile">"fill in your profile"</a> "."
      </span>
    </p>
  }
  <div class="beside">
    if @my_jobs.is_empty() {
      <p class="empty">"What's too high, too low or just too much? Add it here."</p>
    } else {
      <ul class="list">
        for i, job in @my_jobs { <JobRow job={job} flower={@flowers[i]}/> }
      </ul>
    }
    <figure>
      <Wall
        lanes={[
          Lane { hands: :mine, label: "Your reach", reach: @profile?.reach, flowers: @flowers },
        ]}
      />
      <figcaption>"Trades put the jobs outside your reach first."</figcaption>
    </figure>
  </div>
  if not @done_jobs.is_empty() { <DoneJobs done_jobs={@done_jobs}/> }
  if @is_adding { <NewJobDialog on.close={@is_adding = false}/> }
}

fn flowers_for(own_jobs: [OwnJob], reach: Reach?) -> List<Flower> {
  List.filled_by(own_jobs.size, i => {
    height = own_jobs[i].details.height
    is_beyond = reach is some(stated) and not stated.covers(height)
    Flower { number: i + 1, height, hands: if is_beyond { :theirs } else { :mine } }
  })
}

view JobRow(job: OwnJob, flower: Flower) {
  <li class="job">
    <Pin number={flower.number} hands={flower.hands}/>
    <JobText details={job.details}>
      if flower.hands is :theirs { <small class="beyond theirs">"Outside your reach"</small> }
      <Mark job={job}/>
    </JobText>
    if job.trade_id is some(trade_id) {
      <a class="button small" href="/trades/{trade_id}">
        <Icon name={icons.handshake}/>"In a trade"
      </a>
    } else {
      <JobControls job={job}/>
    }
  </li>
}

view Mark(job: OwnJob) {
  if job.details.can_be_brought { <small class="mark">"Can be brought to a helper"</small> }
}

view JobControls(job: OwnJob) {
  live title = job.details.title
  live decision = calls.deciding_on(job)
  live is_posted = Server.jobs.set_posted.pending_for(job.id)?.is_posted else (job.stage is :posted)
  var is_editing = false

  action remove() {
    skip if running

    if await dialog.confirm("Remove “{@title}”?", accept: "Remove", is_destructive: true) {
      await Server.jobs.remove(@decision.seen)
    }
  }

  <label>
    <input
      type="checkbox"
      role="switch"
      aria-label="Posted for help: {@title}"
      checked={@is_posted}
      on.change={Server.jobs.set_posted(job.id, checked)}
    />
    <span class="posted">
      if @is_posted { "Posted" } else { "Private" }
    </span>
  </label>
  <menus.Menu class="ghost icon" aria-label="Change {@title}">
    view label() {
      <Icon name={icons.ellipsis}/>
    }
    <menus.MenuItem on.click={@is_editing = true}>"Edit…"</menus.MenuItem>
    <menus.MenuItem on.click={remove()}>"Remove…"</menus.MenuItem>
  </menus.Menu>
  if @is_editing {
    <EditJobDialog job={job} on.close={@is_editing = false}/>
  }
}

// Most garden jobs come round again.
view DoneJobs(done_jobs: List<OwnJob>) {
  <section>
    <h2>"Done for you"</h2>
    <ul class="list done-jobs">
      for job in done_jobs {
        <li>
          <JobText details={job.details}><Mark job={job}/></JobText>
          <button
            class="small"
            aria-label="Post {job.details.title} again"
            on.click={
              _ = await Server.jobs.add(job.details, true)
              toasts.show("It's posted again.", kind: :success)
            }
          >
            "Post again"
          </button>
        </li>
      }
    </ul>
  </section>
}
