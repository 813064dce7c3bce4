// Where a member says which heights they can work at, and what access they need and have.
import calls { Edit }
import editing { Draft }
import widgets/dialog
import widgets/toasts
import ../../share/profile_warning
import ../../share/reach { Height, Reach }
import ../../src/contacts
import ../../src/gardener { Profile }
import ../../src/profile
import ./contact { ContactForm }
import ./layout { Field, NumberField, Shell }
import ./wall { Lane, Wall }

// These only fill in the fields, since everyone's reach is their own.
table Posture | label: Str              | low: Height | high: Height {
  seated      | "Seated"                | 40          | 130
  kneeling    | "Kneeling or crouching" | 0           | 100
  standing    | "Standing, no bending"  | 80          | 200
  climbing    | "Up a stepladder"       | 80          | 280
}

view ProfileScreen() at "/profile" in Shell {
  live saved = await Server.profile.mine()
  live contact = await Server.contacts.mine()
  var draft = Draft.of(@saved)

  <title>"Your profile"</title>
  <header>
    <hgroup>
      <h1>"Your reach and your garden"</h1>
      <p>
        "You'll only be offered jobs that fit this. Other members can see your reach, your bench, and whether your garden has steps."
      </p>
    </hgroup>
  </header>
  <div class="beside">
    <div class="stack roomy">
      <form
        class="card"
        edits={edit @draft}
        key={1}
        on.submit={
          // Each try reads `form` afresh, so that it shows a change that another tab has made.
          var accepted_ids = List<Text>()
          while await save_or_ask(accepted_ids, form) is :agreed_to_end(ids) { accepted_ids = ids }
        }
      >
        <ReachFields reach={edit @draft.reach}/>
        <fieldset>
          <legend>"In other people's gardens"</legend>
          <Choice name="mobility" value="needs_step_free" checked={edit @draft.mobility}>
            "I need step-free access"
          </Choice>
          <Choice name="mobility" value="manages_steps" checked={edit @draft.mobility}>
            "I can manage steps"
          </Choice>
        </fieldset>
        <fieldset>
          <legend>"From the street to your own plants"</legend>
          <Choice name="entrance" value="step_free" checked={edit @draft.entrance}>
            "My garden or patio is step-free"
          </Choice>
          <Choice name="entrance" value="has_steps" checked={edit @draft.entrance}>
            "There's at least one step"
          </Choice>
        </fieldset>
        <fieldset>
          <legend>"A bench that jobs can be brought to"</legend>
          <NumberField label="Bench height" unit="cm" value={edit @draft.bench}/>
          <small class="muted">
            "Partners can bring pots and trays to it. Any table will do. Leave this blank if you have none."
          </small>
        </fieldset>
        <Field label="Neighborhood" placeholder="Optional" value={edit @draft.neighborhood}/>
        <label>
          "A few words for possible partners"
          <textarea
            placeholder="What do you grow, and when are you free?"
            value={edit @draft.introduction}
          ></textarea>
        </label>
        <footer><button class="primary">"Save profile"</button></footer>
      </form>
      <ContactForm saved={@contact}/>
    </div>
    <figure class="guide">
      <Wall lanes={[Lane { hands: :mine, label: "Your reach", reach: @draft.reach.value() }]}/>
      <figcaption>
        "Think of where your hands are comfortable for half an hour, and not of your furthest stretch."
      </figcaption>
    </figure>
  </div>
}

type Outcome = saved | declined | agreed_to_end(List<Text>)

// Saves the profile, or else asks about the trades that it would end. `accepted_ids` are those that
// the member has already agreed to end.
fn save_or_ask(accepted_ids: List<Text>, change: Edit<Profile?>) -> Outcome {
  _ = await Server.profile.save(change, accepted_ids, accepted_warning: none) catch refusal {
    ending_ids = profile_warning.trade_ids(refusal) else fail refusal
    is_asked_again = not accepted_ids.is_empty()
    agrees = await agrees_to_end_trades(refusal.message, is_asked_again)
    return if agrees { :agreed_to_end(ending_ids) } else { :declined }
  }

  toasts.show("Your profile is saved.", kind: :success)
  :saved
}

// A second question may otherwise read just like the first, as if the yes had been missed.
fn agrees_to_end_trades(reason: Str, is_asked_again: Bool) -> Bool {
  await dialog.confirm(
    "End a trade that's under way?",
    if is_asked_again { "Your trades have changed since you were asked. {reason}" } else { reason },
    accept: "Save and end it",
    is_destructive: true,
  )
}

view ReachFields(edit reach: Draft<Reach>) {
  <fieldset>
    <legend>"Heights that you can comfortably work at"</legend>
    <div class="pair">
      <NumberField label="Lowest" unit="cm" required value={edit @reach.low}/>
      <NumberField label="Highest" unit="cm" required value={edit @reach.high}/>
    </div>
    <div class="row chips" role="group" aria-label="Starting points">
      <small class="muted">"Start from:"</small>
      for posture in Posture.all {
        <button
          type="button"
          class="small"
          on.click={@reach.set(Reach { low: posture.low, high: posture.high })}
        >
          {posture.label}
        </button>
      }
    </div>
  </fieldset>
}

view Choice(children: view(), ...input) {
  <label><input type="radio" required .../>children()</label>
}
