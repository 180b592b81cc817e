// Tells a household that there's something to read. The mail has no times or reasons in it, so one
// that comes late can't mislead, and one that goes astray gives nothing away.
import smtp
import server/backend { Tx }
import server/jobs
import server/mail
import ./access
import ./mail_settings { Mailer }
import ./state { database, State }

// Each job holds a user's id.
data NewsMails {}
NewsMails is jobs.Queue { name = "news_mails" }

// The mail is sent only if this change is saved.
pub fn tell_household(db: State, edit tx: Tx, door_id: Str) {
  for user_id in db.household(door_id) { NewsMails {}.add(edit tx, user_id, user_id) }
}

// Runs until the server stops. account_mail logs what's wrong with the settings.
pub fn send_queued() {
  (mailer, site_url) = (mail_settings.mailer(), mail_settings.site_url()) catch _ { return }
  NewsMails {}.run_calls(database, :one_peer, job => send(mailer, site_url, job.value))
}

fn send(mailer: Mailer, site_url: Href, user_id: Str) {
  member = database.members().get(user_id) else return
  if not access.can_read_news(member) { return }
  address = smtp.Address.parse_international(member.name) else return
  message = smtp.Mail {
    sender: smtp.Mailbox { name: "Driveway Access", address: mailer.sender },
    to: [smtp.Mailbox { name: "", address }],
    subject: "There's news about your driveway",
    text: "You have new closure times, or an answer to a request.\n\n{site_url}\n",
  }

  with mail.Transport = mailer.relay { jobs.require_sent(mail.try_send("", message)) }
}
