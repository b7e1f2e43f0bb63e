// The mail that a round's named readers get.
import error
import json { Json }
import logging
import smtp
import time
import unicode
import server/backend { Tx }
import server/jobs
import server/mail
import server/members { Members }
import server/private_rows
import ../share/reading { ReaderRole }
import ./access
import ./mail_settings
import ./mail_settings { Mailer }
import ./roster
import ./state { database, RoundKey, State }

pub type Occasion = named | reminded | closed

// A mail that's still to be sent. All the rest is looked up at each try, since that may be days
// later.
data Notice { rule_id: Text, round: Int, reader_id: Text, occasion: Occasion }

Notice is Json { is_saved = true }

data Notices {}

Notices is jobs.Queue {
  name = "round_mail"
  Value = Notice
}

// Saves a mail for each of these readers, as part of the change that's the occasion for it.
pub fn tell(edit tx: Tx, key: RoundKey, reader_ids: [Text], occasion: Occasion) {
  for reader_id in reader_ids {
    Notices {}.add(edit tx, key.0, Notice { rule_id: key.0, round: key.1, reader_id, occasion })
  }
}

// Sends the saved mail until the server stops.
pub fn send_saved() {
  (mailer, site_url) = (mail_settings.mailer(), mail_settings.site_url()) catch e {
    logging.warn("mail to named readers is being kept, since it can't be sent: {e}")
    return
  }

  Notices {}.run_calls(
    database,
    :one_peer,
    job => send(mailer, site_url, job),
    options: jobs.Options { give_up: :not_ever },
  )
}

fn send(mailer: Mailer, site_url: Href, job: jobs.Job<Notice>) {
  // So no mail can give away an answer or an intended outcome.
  claim never uses private_rows.read_as

  details = look_up(job.value) else return
  address = smtp.Address.parse_international(details.address)
    else fail jobs.give_up(error.other("the reader's address isn't one that mail can go to"))
  message = compose(job.value, details, mailer.sender, address, site_url)

  // A slow relay may take minutes to get this far, and the round may have closed by then.
  sent = mail.try_send_smtp_if(mailer.relay, job.idempotency_key, message, () => {
    look_up(job.value) is not none
  })

  jobs.require_sent(sent)
}

fn look_up(notice: Notice) -> Details? { details_of(database.state(), database.members(), notice) }

// All that a mail is told of the saved rows and the accounts.
data Details { address: Text, title: Text, due: time.Date? }

// Returns none if the mail is no longer wanted.
fn details_of(db: State, accounts: Members, notice: Notice) -> Details? {
  spec round = (copy notice.rule_id, notice.round)
  claim if db.is_sound() {
    (result is not none)
      == (db.waits_for(round, notice.reader_id)
        and (any role: ReaderRole { roster.can_read_as(accounts, notice.reader_id, role) })
        and (notice.occasion is :closed or db.closings.row(round) is none))
  }

  claim if result is some(details) {
    details.address == accounts.get(notice.reader_id)?.name
      and details.title == db.rulebook.row(notice.rule_id)?.heading.title
      and details.due == db.due_dates.row(round)
  }

  key: RoundKey = (copy notice.rule_id, notice.round)
  if not (try db.rosters.get(key)).awaits(notice.reader_id) { return none }
  if access.reader_role(accounts, notice.reader_id) is none { return none }
  if notice.occasion is not :closed and db.closings.has(key) { return none }
  Details {
    address: (try accounts.get(notice.reader_id)).name,
    title: (try db.rulebook.get(key.0)).heading.title,
    due: db.due_dates.get(key),
  }
}

fn compose(
  notice: Notice,
  details: Details,
  sender: smtp.Address,
  address: smtp.Address,
  site_url: Href,
) -> smtp.Mail {
  claim result.to.size == 1 and identical(result.to[0].address, address)
  claim result.cc.is_empty() and result.bcc.is_empty()

  round = "round {notice.round} of “{one_line(details.title)}”"
  (subject, news, verb): (Text, Text, Str) = match notice.occasion {
    :named => ("Please answer {round}", "You've been named as a reader in {round}.", "is")
    :reminded => ("Reminder: please answer {round}", "This is a reminder to answer {round}.", "is")
    :closed => ("Closed: {round}", "You were a named reader in {round}, which has closed.", "was")
  }

  date: Text = if details.due is some(day) { " It {verb} due on {day} (UTC)." } else { "" }
  link: Href = "{site_url}/rules/{notice.rule_id}"
  smtp.Mail {
    sender: smtp.Mailbox { name: "", address: sender },
    to: [smtp.Mailbox { name: "", address }],
    subject,
    text: "{news}{date}\n\n{link}\n",
  }
}

// A pasted title may have a line break or another control character, and a subject can't.
fn one_line(title: Str) -> Text {
  parts = unicode.split_where(title, char => char is '\u{0}'..='\u{1f}' | '\u{7f}'..='\u{9f}')
  unicode.words(parts.join(" ")).join(" ")
}
