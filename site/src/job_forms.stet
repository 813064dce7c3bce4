// The dialogs that add a job and edit one.
import editing { Draft }
import widgets/dialog
import ../../share/minutes { Minutes }
import ../../share/reach { Height }
import ../../share/task { Details }
import ../../src/jobs { OwnJob }
import ./layout { Field, NumberField }

// Common jobs, which save typing and give a feel for the heights.
table Idea | title: Str                | height: Height | minutes: Minutes {
  weeding  | "Weed a border"           | 10             | 45
  sowing   | "Sow a raised bed"        | 50             | 30
  potting  | "Pot up seedlings"        | 80             | 30
  roses    | "Deadhead roses"          | 120            | 20
  vines    | "Tie up vines"            | 190            | 40
  baskets  | "Replant hanging baskets" | 210            | 30
}

pub view NewJobDialog(on.close) {
  var draft = Draft<Details>.blank()

  <dialog.Dialog aria-label="Add a job" on.close={on.close()}>
    <form
      edits={edit @draft}
      key={1}
      on.submit={
        _ = await Server.jobs.add(form)
        await on.close()
      }
    >
      <h2>"Add a job"</h2>
      <div class="row chips" role="group" aria-label="Common jobs">
        <small class="muted">"Start from:"</small>
        for idea in Idea.all {
          <button
            type="button"
            class="small"
            on.click={
              @draft.title.set(idea.title)
              @draft.height.set(idea.height)
              @draft.minutes.set(idea.minutes)
            }
          >
            {idea.title}
          </button>
        }
      </div>
      <JobFields details={edit @draft}/>
      <label><input type="checkbox" name="is_posted" checked/>"Post it for help"</label>
      <footer>
        <button type="button" on.click={on.close()}>"Cancel"</button>
        <button class="primary">"Add job"</button>
      </footer>
    </form>
  </dialog.Dialog>
}

pub view EditJobDialog(job: OwnJob, on.close) {
  var draft = Draft.of(job.details)

  <dialog.Dialog aria-label="Edit a job" on.close={on.close()}>
    <form
      edits={edit @draft}
      key={job.id}
      on.submit={
        await Server.jobs.change(job.id, form)
        await on.close()
      }
    >
      <h2>"Edit a job"</h2>
      if job.stage is :posted {
        <p class="muted">
          "If this job is in an offer that's waiting, changing it ends that offer."
        </p>
      }
      <JobFields details={edit @draft}/>
      <footer>
        <button type="button" on.click={on.close()}>"Cancel"</button>
        <button class="primary">"Save job"</button>
      </footer>
    </form>
  </dialog.Dialog>
}

view JobFields(edit details: Draft<Details>) {
  <Field label="What needs doing?" required autofocus value={edit @details.title}/>
  <div class="pair">
    <NumberField label="Height" unit="cm" required value={edit @details.height}/>
    <NumberField label="Length" unit="minutes" required value={edit @details.minutes}/>
  </div>
  <small class="muted">"Give the height of the helper's hands above the ground."</small>
  <label>
    <input type="checkbox" checked={edit @details.can_be_brought}/>
    "I could bring it to a helper and take it home again"
  </label>
  <label>
    "Notes for the helper"
    <textarea placeholder="Tools, gloves, anything fiddly" value={edit @details.notes}></textarea>
  </label>
}
