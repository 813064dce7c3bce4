// Emails that tell someone that they're needed, since few gardeners look at a site every day. Each
// is queued by the change that causes it, so it's sent only if that's saved. None has an address,
// a job or a message in it.
import json { Json }
import smtp
import time
import unicode
import server/backend { Tx }
import server/jobs
import server/mail
import server/store
import ./mail_settings { Mailer }
import ./state { database }

// The screen that a notice links to.
pub type Screen = home | club | trade(Text)

Screen is Json { is_saved = true }

data Notice { member_id: Text, subject: Text, text: Text, screen: Screen }

Notice is Json { is_saved = true }

data Notices {}

Notices is jobs.Queue {
  name = "notices"
  Value = Notice
}

const max_mails_a_day = 20

// How many mails one person's doings brought another, on the last UTC day that they brought any.
pub data MailCount { day: time.Date, count: Int }

// By the id of the person who caused them, and then the recipient's.
pub type MailCounts = store.Table<(Text, Text), MailCount>

// Tells someone of what the caller has done, unless that's already brought them the day's share of
// mail. Nobody is told of what they've just done themselves.
pub fn tell(
  edit counts: MailCounts,
  edit tx: Tx,
  member_id: Str,
  subject: Str,
  text: Str,
  screen: Screen,
) {
  spec so_far = count_today(old counts, old tx, member_id)
  claim queue.calls.size == if member_id != tx.user_id and so_far < 20 { 1 } else { 0 }
  claim count_today(counts, tx, member_id) == so_far + queue.calls.size
  claim before queue(_, notice) { notice.member_id == member_id }
  claim only_counts_up(old counts, counts, tx)

  if member_id == tx.user_id { return }
  key = (Text(tx.user_id), Text(member_id))
  day = time.date(tx.now)
  count = if counts.get(key) is some(last) and last.day == day { last.count } else { 0 }
  if count >= max_mails_a_day { return }
  counts.put(key, MailCount { day, count: count + 1 })
  queue(edit tx, Notice { member_id, subject, text, screen })
}

spec fn count_today(counts: MailCounts, tx: Tx, member_id: Str) -> Int {
  last = counts.row((tx.user_id, member_id)) else return 0
  if last.day == time.date(tx.now) { last.count } else { 0 }
}

// Only the caller's counts have changed, and each has gone up or begun a new day.
pub spec fn only_counts_up(earlier: MailCounts, later: MailCounts, tx: Tx) -> Bool {
  every key: (Text, Text) {
    later.row(key) == earlier.row(key)
      or (key.0 == tx.user_id
        and later.row(key) is some(saved)
        and saved.day == time.date(tx.now)
        and (if earlier.row(key) is some(was) and was.day == saved.day { was.count < saved.count }))
  }
}

// Each person only gets one of these, so it isn't counted.
pub fn welcome(edit tx: Tx, member_id: Str) {
  text = "You've been admitted. Say what you can reach, and post your first job."
  queue(edit tx, Notice { member_id, subject: "Welcome to the club", text, screen: :home })
}

fn queue(edit tx: Tx, notice: Notice) { Notices {}.add(edit tx, notice.member_id, notice) }

// Runs until the server stops. `account_mail.send_links` logs what's wrong with the settings.
pub fn send_all() {
  (mailer, site_url) = (mail_settings.mailer(), mail_settings.site_url()) catch _ { return }
  Notices {}.run_calls(
    database,
    :one_peer,
    job => send(mailer, site_url, job.value, job.idempotency_key),
  )
}

fn send(mailer: Mailer, site_url: Href, notice: Notice, key: Str) {
  member = database.members().get(notice.member_id) else return
  if member.disabled { return }
  address = smtp.Address.parse_international(member.name) else return
  link: Href = match notice.screen {
    :home => "{site_url}/"
    :club => "{site_url}/club"
    :trade(id) => "{site_url}/trades/{id}"
  }

  // A member's name may have line breaks in it.
  sentence = unicode.words(notice.text).join(" ")
  message = smtp.Mail {
    sender: smtp.Mailbox { name: "High Jobs, Low Jobs", address: mailer.sender },
    to: [smtp.Mailbox { name: "", address }],
    subject: notice.subject,
    text: "{sentence}\n\n{link}\n",
  }

  with mail.Transport = mailer.relay { jobs.require_sent(mail.try_send(key, message)) }
}
