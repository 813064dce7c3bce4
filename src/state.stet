// What the server saves, and the rules that it follows. Rows are held in memory, and each change is
// synced to a log on disk before the reply is sent.
import server/members
import server/saved_state
import server/store
import ./gardener { Gardener, UserName }
import ./job { Job, JobIndexes }
import ./roles { Role }

// access.stet says who may see these rows.
pub type State {
  // By user id. Show these to others, and not email addresses.
  pub names: store.Table<Text, UserName> = store.Table(),
  pub gardeners: store.Table<Text, Gardener> = store.Table(),  // by user id
  pub suspensions: store.Table<Text, Moment> = store.Table(),  // when it began, by user id
  pub jobs: store.Table<Text, Job, store.InMemory, JobIndexes> = store.Table(),
}

pub State is store.Tables

pub const database = saved_state.Database<State>.new()

// Users sign in with an email address that they've shown is theirs. Their session is in a cookie.
pub const store_options: saved_state.Options = saved_state.Options {
  members: members.Options {
    token_transport: :cookie,
    names: :confirmed_emails,
    top_role: Role.organizer.rank(),  // so that an organizer who leaves can be removed by another
  },
}

pub State is saved_state.Stored {
  keeps_members = true
  keeps_jobs = true
  staff_role = Role.organizer.rank()

  // This runs after every change. If a rule is broken, nothing is saved.
  fn rules(before: State, after: State, edit tx: saved_state.Tx) {
    State { names, gardeners, suspensions, jobs } = after
    is_member = tx.role >= Role.member.rank()
    is_organizer = tx.role >= Role.organizer.rank()

    only_own_name = names.all_changes(before.names, (id, _, _) => id == tx.user_id)
    tx.guard_rule("only an organizer can set someone else's name", only_own_name or is_organizer)

    by_organizer = suspensions.all_changes(before.suspensions, (_, _, _) => is_organizer)
    kept_by_organizer =
      tx.keeps_rule("only an organizer can suspend or restore someone", by_organizer)
    proved require kept_by_organizer

    only_own_profile =
      gardeners.all_changes(before.gardeners, (id, _, _) => id == tx.user_id and is_member)
    kept_own_profile =
      tx.keeps_rule("only a member has a profile, and only they can change it", only_own_profile)
    proved require kept_own_profile

    only_own_jobs = jobs.all_old_rows(before.jobs, job => job.owner_id == tx.user_id)
      and jobs.all_new_values(
        before.jobs,
        job => job.owner_id,
        id => id == tx.user_id and is_member,
      )
    kept_own_jobs =
      tx.keeps_rule("only a member has jobs, and only they can change them", only_own_jobs)
    proved require kept_own_jobs
  }
}
