// Emails that tell someone that they're needed, since few gardeners look at a site every day. Each
// is queued by the change that causes it, so it's sent only if that's saved. None has an address,
// a job or a message in it.
import json { Json }
import smtp
import unicode
import server/backend { Tx }
import server/jobs
import server/mail
import ./mail_settings { Mailer }
import ./state { database }

// The screen that a notice links to.
pub type Screen = home | club | trade(Text)

Screen is Json { is_saved = true }

data Notice { member_id: Text, subject: Text, text: Text, screen: Screen }

Notice is Json { is_saved = true }

data Notices {}

Notices is jobs.Queue {
  name = "notices"
  Value = Notice
}

// Nobody is told of what they've just done themselves.
pub fn tell(edit tx: Tx, member_id: Str, subject: Str, text: Str, screen: Screen) {
  if member_id == tx.user_id { return }
  Notices {}.add(edit tx, member_id, Notice { member_id, subject, text, screen })
}

// Runs until the server stops. `account_mail.send_links` logs what's wrong with the settings.
pub fn send_all() {
  (mailer, site_url) = (mail_settings.mailer(), mail_settings.site_url()) catch _ { return }
  Notices {}.run_calls(
    database,
    :one_peer,
    job => send(mailer, site_url, job.value, job.idempotency_key),
  )
}

fn send(mailer: Mailer, site_url: Href, notice: Notice, key: Str) {
  member = database.members().get(notice.member_id) else return
  if member.disabled { return }
  address = smtp.Address.parse_international(member.name) else return
  link: Href = match notice.screen {
    :home => "{site_url}/"
    :club => "{site_url}/club"
    :trade(id) => "{site_url}/trades/{id}"
  }

  // A member's name may have line breaks in it.
  sentence = unicode.words(notice.text).join(" ")
  message = smtp.Mail {
    sender: smtp.Mailbox { name: "High Jobs, Low Jobs", address: mailer.sender },
    to: [smtp.Mailbox { name: "", address }],
    subject: notice.subject,
    text: "{sentence}\n\n{link}\n",
  }

  with mail.Transport = mailer.relay { jobs.require_sent(mail.try_send(key, message)) }
}
