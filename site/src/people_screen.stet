// The organizers' list of accounts. For anyone else the query is refused, and they get the error
// page.
import avatar { Avatar }
import editing { Draft }
import icons { Icon }
import extra/data_table
import widgets/dialog
import widgets/menus
import widgets/toasts
import ../../src/account { UserName }
import ../../src/people { Person, Standing }
import ./layout { Field, Shell }

view PeopleScreen() at "/club" in Shell {
  live everyone = await Server.people.list()
  live newcomers = @everyone.filter(person => person.standing is :waiting)
  var is_inviting = false
  var renaming_id: Text? = none

  <title>"The club"</title>
  <header>
    <hgroup>
      <h1>"The club"</h1>
      <p>"Members visit each other's homes, so admit only people whom the club knows."</p>
    </hgroup>
    <button on.click={@is_inviting = true}><Icon name={icons.user_plus}/>"Invite someone"</button>
  </header>
  <section>
    <h2>"Waiting to be admitted"</h2>
    if @newcomers.is_empty() {
      <p class="muted">
        "Nobody is waiting. People who join at this site's address will appear here."
      </p>
    } else {
      <ul class="list newcomers">
        for person in @newcomers {
          <NewcomerRow person={person} on.rename={@renaming_id = person.id}/>
        }
      </ul>
    }
  </section>
  <section>
    <h2>"Everyone else"</h2>
    <PeopleTable
      people={@everyone.filter(person => person.standing is not :waiting)}
      on.rename={@renaming_id = value}
    />
  </section>
  if @is_inviting { <InviteDialog on.close={@is_inviting = false}/> }
  if @everyone.first_where(person => person.id == @renaming_id) is some(person) {
    <RenameDialog person={person} on.close={@renaming_id = none}/>
  }
}

// Both buttons ask first, since the next row then moves up to where this one was. Two people may
// share a name, so the question has the email address too.
view NewcomerRow(person: Person, on.rename) {
  action admit() {
    skip if running

    detail = "They joined as {person.email}. Members show their addresses to people whom the club has admitted."
    if await dialog.confirm("Admit {person.name}?", detail, accept: "Admit") {
      await Server.people.admit(person.id)
    }
  }

  action turn_away() {
    skip if running

    detail = "They joined as {person.email}. They won't be able to sign in."
    if await dialog.confirm(
      "Turn away {person.name}?",
      detail,
      accept: "Turn away",
      is_destructive: true,
    ) {
      await Server.people.turn_away(person.id)
    }
  }

  <li>
    <Avatar name={person.name}/>
    <div><strong>{person.name}</strong><small>{person.email}</small></div>
    <span class="row end">
      <button class="ghost" aria-label="Rename {person.name}" on.click={on.rename()}>
        "Rename…"
      </button>
      <button class="ghost" aria-label="Turn away {person.name}" on.click={turn_away()}>
        "Turn away"
      </button>
      <button class="primary" aria-label="Admit {person.name}" on.click={admit()}>"Admit"</button>
    </span>
  </li>
}

table badge(standing: Standing) -> (Str, Literal) {
  :waiting     => ("Waiting", "warning")
  :invited     => ("Invited", "warning")
  :member      => ("Member", "")
  :organizer   => ("Organizer", "primary")
  :suspended   => ("Suspended", "danger")
  :turned_away => ("Turned away", "danger")
}

view PeopleTable(people: List<Person>, on.rename: Text) {
  live columns = [
    data_table.column("name", "Name"),
    data_table.column("email", "Email"),
    data_table.column("standing", "Standing"),
    data_table.actions_column("Change"),
  ]
  live table = data_table.table(people, person => person.id, @columns, default_sort: "name")

  <data_table.Search table={@table}/>
  <data_table.Table table={@table} label="People">
    view cell(person, field) {
      (label, tone) = badge(person.standing)
      match field {
        "name" | "email" => "{@table.cell_text(person, field)}"
        "standing" => <span class="badge {tone}">{label}</span>
        else => <PersonMenu person={person} on.rename={on.rename(person.id)}/>
      }
    }
  </data_table.Table>
  <data_table.Footer table={@table}/>
}

view PersonMenu(person: Person, on.rename) {
  action suspend() {
    skip if running

    detail = "They'll be signed out, and their offers and unfinished trades will end."
    if await dialog.confirm(
      "Suspend {person.name}?",
      detail,
      accept: "Suspend",
      is_destructive: true,
    ) {
      await Server.people.suspend(person.id)
    }
  }

  <menus.Menu class="ghost icon" aria-label="Change {person.name}">
    view label() { <Icon name={icons.ellipsis}/> }
    <menus.MenuItem on.click={on.rename()}>"Rename…"</menus.MenuItem>
    match person.standing {
      :invited => <menus.MenuItem on.click={await Server.people.withdraw(person.id)}>
        "Withdraw the invitation"
      </menus.MenuItem>
      :suspended | :turned_away => <menus.MenuItem
        on.click={await Server.people.restore(person.id)}
      >
        "Restore"
      </menus.MenuItem>
      else => if not person.is_me {
        is_organizer = person.standing is :organizer
        <menus.MenuItem on.click={await Server.people.set_organizer(person.id, not is_organizer)}>
          if is_organizer { "Make an ordinary member" } else { "Make an organizer" }
        </menus.MenuItem>
        <menus.MenuItem on.click={suspend()}>"Suspend…"</menus.MenuItem>
      }
    }
  </menus.Menu>
}

view RenameDialog(person: Person, on.close) {
  var draft = Draft.of(UserName(person.name))

  <dialog.Dialog aria-label="Change a name" on.close={on.close()}>
    <form
      edits={edit @draft}
      key={person.id}
      on.submit={
        await Server.people.rename(person.id, form)
        await on.close()
      }
    >
      <h2>"Change a name"</h2>
      <p class="muted">"This is the name that members see for {person.email}."</p>
      <Field label="Name" required autofocus autocomplete="off" value={edit @draft}/>
      <footer>
        <button type="button" on.click={on.close()}>"Cancel"</button>
        <button class="primary">"Save name"</button>
      </footer>
    </form>
  </dialog.Dialog>
}

view InviteDialog(on.close) {
  <dialog.Dialog aria-label="Invite someone" on.close={on.close()}>
    <form
      on.submit={
        await Server.people.invite(form)
        toasts.show("The invitation is on its way.", kind: :success)
        await on.close()
      }
    >
      <h2>"Invite someone"</h2>
      <p class="muted">"They'll get a link by email, and won't have to wait to be admitted."</p>
      <Field label="Their name" name="name" required autocomplete="off"/>
      <Field label="Their email" name="email" type="email" required autocomplete="off"/>
      <footer>
        <button type="button" on.click={on.close()}>"Cancel"</button>
        <button class="primary">"Invite"</button>
      </footer>
    </form>
  </dialog.Dialog>
}
