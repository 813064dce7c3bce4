// What's saved about a trade, and who may move it from one status to the next.
import server/store
import ../share/fairness { Balance }
import ../share/fairness
import ../share/task { Task, total_minutes }
import ./fit { Obstacle }
import ./promises

// What one person does for the other.
pub data Side { helper_id: Text, tasks: List<Task> }

// The sender accepts a trade by offering it, and the recipient accepts it second.
pub data Terms { sender: Side, recipient: Side } where sender.helper_id != recipient.helper_id

// An offer or a trade has ended early if its status is one of the last five. It then stays ended.
pub type Status =
  | offered
  | agreed
  | finished
  | declined
  | withdrawn
  | called_off
  | overtaken  // One of its jobs went into another trade first.
  | lapsed(Obstacle)

// Who ticked or unticked a job, and when. Which they did shows in whether the job is done.
pub data Tick { by: Text, at: Moment }

pub data Trade {
  terms: Terms,
  status: Status = :offered,
  done_ids: List<Text> = [],  // the jobs that have been ticked off
  changed_by: Text,           // who gave it its status
  changed_at: Moment,
  first_finished_at: Moment? = none,  // This is none unless it has been reopened.

  // By job id. A job that was ticked before these were saved has none.
  last_ticks: Map<Text, Tick> = Map(),

  // This is none for an offer, and for a trade that last moved on before this was saved.
  previous_status: Status? = none,
}

pub fn Status.is_open(self) -> Bool { self is :offered | :agreed }
pub fn Status.is_accepted(self) -> Bool { self is :agreed | :finished }

// An offer can lapse too, so a status alone doesn't always tell.
fn Status.may_have_been_agreed(self) -> Bool {
  self is :agreed | :finished | :called_off | :lapsed(_)
}

// Whether it was called off or stopped fitting. A suspension isn't counted, since that ends the
// partners' dealings at once.
fn Status.is_broken_off(self) -> Bool {
  self is :called_off | :lapsed(_) and self is not :lapsed(:suspension)
}

// Whether it's under way again, after it had finished.
pub fn Trade.is_reopened(self) -> Bool { @status is :agreed and @first_finished_at is not none }

// `actor` is "You", or the partner's name. It's only used where one of the two must have acted.
pub fn Trade.news(self, actor: Str) -> Text {
  match @status {
    :offered => "{actor} accepted this trade first."
    :agreed if @is_reopened() => "{actor} unticked a job, so the trade is under way again."
    :agreed => "You've both accepted."
    :finished => "Every job is done."
    :declined => "{actor} declined the offer."
    :withdrawn => "{actor} withdrew the offer."
    :called_off => "{actor} called the trade off."
    :overtaken => "One of its jobs went into another trade."
    :lapsed(:not_posted) => "One of its jobs was taken down."
    :lapsed(:job_changed) => "One of its jobs was edited."
    :lapsed(:out_of_reach | :no_way_in | :no_bench) =>
      "A profile changed, and one of its jobs no longer fits."
    :lapsed(:suspension) => "One of you stopped being an active member."
  }
}

pub fn Terms.balance(self) -> Balance {
  claim (result is :even)
    == promises.are_even(promises.minutes_of(@sender.tasks), promises.minutes_of(@recipient.tasks))

  fairness.balance(total_minutes(@sender.tasks), total_minutes(@recipient.tasks))
}

// A job that was listed twice would count twice towards the balance.
pub fn Terms.is_fair(self) -> Bool {
  claim result == promises.is_fair(self)

  has_no_repeats(@job_ids()) and @balance() is :even
}

pub fn Terms.has_job(self, job_id: Str) -> Bool {
  claim result == promises.lists(self, job_id)

  @sender.tasks.any(task => task.job_id == job_id)
    or @recipient.tasks.any(task => task.job_id == job_id)
}

pub fn Terms.job_ids(self) -> List<Text> {
  claim every job_id: Text { result.has(job_id) == promises.lists(self, job_id) }

  (@sender.tasks + @recipient.tasks).map(task => task.job_id)
}

fn Terms.has_a_brought_job(self) -> Bool {
  (@sender.tasks + @recipient.tasks).any(task => task.place is :bench)
}

// Ticks a job that isn't done, or unticks one that is, and records who did that.
pub fn Trade.record_tick(edit self, job_id: Str, is_done: Bool, tick: Tick) {
  if is_done { @done_ids.push(job_id) } else { @done_ids.retain(other => other != job_id) }
  @last_ticks[job_id] = tick
}

pub fn Trade.is_all_done(self) -> Bool {
  claim result == promises.is_all_done(@terms, @done_ids)

  @terms.job_ids().all(job_id => @done_ids.has(job_id))
}

pub fn Trade.has_proper_ticks(self) -> Bool {
  claim result == promises.has_proper_ticks(self)

  // Late ticks may cover every job of a trade that's broken off, and that doesn't finish it.
  @done_ids.all(job_id => @status.may_have_been_agreed() and @terms.has_job(job_id))
    and has_no_repeats(@done_ids)
    and (@status.is_broken_off() or @is_all_done() == (@status is :finished))
}

fn has_no_repeats(ids: [Text]) -> Bool {
  claim result == ids.all_distinct(id => id)

  for at, id in ids {
    if ids[..at].has(id) { return false }
  }

  true
}

// How long the partners have to put things right, once a trade has finished or been cut short.
const grace_period = 168h

// A finished trade still does for a while, in case its last tick was a mistake. That counts from
// when it first finished, or one partner could keep the other's address in view for ever.
pub fn Trade.takes_ticks_and_unticks(self, now: Moment) -> Bool {
  @status is :agreed
    or (@status is :finished and now - (@first_finished_at else @changed_at) <= grace_period)
}

// Whether it was agreed, and then broken off.
fn Trade.was_cut_short(self) -> Bool {
  claim result == promises.was_cut_short(self)

  // These are all that there is to go by, if it ended before previous statuses were saved.
  has_signs_of_agreement = @status is :called_off or @done_ids.size > 0
  @status.is_broken_off() and (@previous_status is some(:agreed) or has_signs_of_agreement)
}

// People often tick a job days after doing it, so a trade that's cut short still takes ticks.
pub fn Trade.takes_late_ticks(self, now: Moment) -> Bool {
  claim result == promises.is_in_week_for_ticks(self, now)

  @was_cut_short() and now <= @late_tick_deadline()
}

pub fn Trade.late_tick_deadline(self) -> Moment { @changed_at + grace_period }

pub fn Trade.takes_messages(self, now: Moment) -> Bool {
  claim if @status is not :offered | :agreed | :finished {
    result == promises.is_in_week_for_returns(self, now)
  }

  @status is :offered or @takes_ticks_and_unticks(now) or @is_returning_jobs(now)
}

// A trade that's cut short may leave someone's pots on the other's bench, so they can arrange that
// for as long as they can tick late. Signs of agreement don't count here, since previous statuses
// have been saved for as long as jobs could be brought.
fn Trade.is_returning_jobs(self, now: Moment) -> Bool {
  @takes_late_ticks(now) and @previous_status is some(:agreed) and @terms.has_a_brought_job()
}

// A trade that has ended early lets go of its jobs, apart from those that were done.
fn Trade.held_job_ids(self) -> List<Text> {
  claim every job_id: Text { result.has(job_id) == promises.holds(self, job_id) }

  if @status.is_accepted() { @terms.job_ids() } else { @done_ids }
}

pub type Party = sender | recipient | outsider

pub fn Terms.party(self, user_id: Str) -> Party {
  claim (result is :sender) == (user_id == @sender.helper_id)
  claim (result is :recipient) == (user_id == @recipient.helper_id)

  if user_id == @sender.helper_id { return :sender }
  if user_id == @recipient.helper_id { :recipient } else { :outsider }
}

// Gives this person's side first, and then their partner's.
pub fn Terms.sides_for(self, user_id: Str) -> (Side, Side) {
  if user_id == @sender.helper_id { (@sender, @recipient) } else { (@recipient, @sender) }
}

pub fn Terms.partner_of(self, user_id: Str) -> Str {
  if user_id == @sender.helper_id { @recipient.helper_id } else { @sender.helper_id }
}

// Other people's doings can end a trade too, as when an organizer suspends one of the two.
pub table may_move(from: Status, to: Status, party: Party) -> Bool {
  :offered             | :agreed or :declined | :recipient            => true
  :offered             | :withdrawn           | :sender               => true
  :offered             | :overtaken           | _                     => true
  :offered or :agreed  | :lapsed(_)           | _                     => true
  :agreed or :finished | :agreed or :finished | :sender or :recipient => true
  :agreed              | :called_off          | :sender or :recipient => true
  _                    | _                    | _                     => false
}

// Nobody can commit someone else to a trade, or bring back one that has been turned down or ended.
claim every from: Status {
  every to: Status {
    every party: Party {
      if may_move(from, to, party) and to.is_accepted() and not from.is_accepted() {
        from is :offered and party is :recipient
      }
    }
  }
}

pub data TradeIndexes {
  // These three are by member. None has all of someone's trades in no order, since anyone can add
  // to those without limit, by sending offers and withdrawing them.
  open_for: store.Index<Text>,
  past_for: store.Index<(Text, Moment)>,
  worked_on_by: store.Index<Text>,

  is_open: store.Index<Bool>,
  held_job: store.Index<Text>,
  cut_short_job: store.Index<Text>,
}

pub TradeIndexes is store.Indexes<Text, Trade> {
  fn add_keys(edit self, _id: Text, trade: Trade) {
    claim every member_id: Text {
      @open_for.has(member_id)
        == ((old @open_for).has(member_id)
          or (trade.status.is_open() and trade.terms.party(member_id) is not :outsider))
    }

    claim every member_id: Text {
      @worked_on_by.has(member_id)
        == ((old @worked_on_by).has(member_id)
          or (trade.done_ids.size > 0 and trade.terms.party(member_id) is not :outsider))
    }

    claim every is_open: Bool {
      @is_open.has(is_open) == ((old @is_open).has(is_open) or is_open == trade.status.is_open())
    }

    claim every job_id: Text {
      @held_job.has(job_id) == ((old @held_job).has(job_id) or promises.holds(trade, job_id))
    }

    claim every job_id: Text {
      @cut_short_job.has(job_id)
        == ((old @cut_short_job).has(job_id)
          or (promises.was_cut_short(trade) and promises.lists(trade.terms, job_id)))
    }

    @add_member(trade.terms.sender.helper_id, trade)
    @add_member(trade.terms.recipient.helper_id, trade)
    @is_open.add(trade.status.is_open())

    // The store refuses any change that would put one job in two accepted trades.
    for job_id in trade.held_job_ids() { @held_job.add_unique(job_id) }
    prove every job_id: Text {
      @held_job.has(job_id) == ((old @held_job).has(job_id) or trade.held_job_ids().has(job_id))
    }

    if trade.was_cut_short() {
      for job_id in trade.terms.job_ids() { @cut_short_job.add(job_id) }
      prove every job_id: Text {
        @cut_short_job.has(job_id)
          == ((old @cut_short_job).has(job_id) or trade.terms.job_ids().has(job_id))
      }
    }
  }
}

fn TradeIndexes.add_member(edit self, member_id: Text, trade: Trade) {
  if trade.status.is_open() {
    @open_for.add(member_id)
  } else {
    @past_for.add((member_id, trade.changed_at))
  }

  if not trade.done_ids.is_empty() { @worked_on_by.add(member_id) }
}

pub type MessageText = Text
  where not it.is_blank() and it.char_count() <= 1_000, "Write a message of up to 1,000 characters."

pub data Message { author_id: Text, text: MessageText, sent_at: Moment }
