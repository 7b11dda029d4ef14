// Sends the mail that hike_mail.stet has queued.
import error
import smtp
import server/jobs { Queue }
import server/mail
import server/members
import ./hike_mail { Notice, Notices, is_still_true }
import ./hike_mail_words { describe, subject }
import ./mail_settings { Mailer }
import ./missed_news
import ./people
import ./state { database }

// Runs until the server stops. account_mail logs what's wrong with the settings.
pub fn send_queued() {
  (mailer, site_url) = (mail_settings.mailer(), mail_settings.site_url()) catch _ { return }
  Notices {}.run(
    database,
    :one_peer,
    job => send(mailer, site_url, job.value),
    missed_news.keep_if_missed_again,
  )
}

// Returns false if the mail was dropped. If this fails, it's called again later.
fn send(mailer: Mailer, site_url: Href, notice: Notice) -> Bool {
  // Nothing is sent to someone who has left the club, or once it's out of date.
  claim before mail.try_send(_, _) {
    last people.is_out(_, id) returned false
      and id == notice.member_id
      and last is_still_true(_, checked, _) returned true
      and checked == notice
  }

  // No other account is looked up, so no other member's address can get into the mail.
  claim before members.Members.get(_, id) { id == notice.member_id }

  (db, accounts) = (database.state(), database.members())
  recipient = accounts.get(notice.member_id) else return false
  hike = db.hikes.get(notice.hike_id) else return false
  if people.is_out(accounts, notice.member_id) or not is_still_true(db, notice, Clock.now()) {
    return false
  }

  address = smtp.Address.parse_international(recipient.name)
    else fail jobs.give_up(error.other("a member's address isn't valid"))
  link: Href = "{site_url}/hikes/{notice.hike_id}"
  message = smtp.Mail {
    sender: smtp.Mailbox { name: "Club Hikes", address: mailer.sender },
    to: [smtp.Mailbox { name: "", address }],
    subject: "{subject(notice.news)}: {hike.details.title}",
    text: "{describe(db, notice, hike)}\n\n{link}\n",
  }

  with mail.Transport = mailer.relay { jobs.require_sent(mail.try_send("", message)) }
  true
}
