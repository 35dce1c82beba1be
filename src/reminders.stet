// The mail that asks a member to finish their declaration.
import calls
import error
import smtp
import server/backend { After, Staff, Tx }
import server/jobs
import server/mail
import ./account_mail
import ./mail_settings { Mailer }
import ./questions
import ./state { database, State }

data Reminders {}
Reminders is jobs.Queue { name = "reminders" }

// Reminds those of these members who need it, and returns their names.
export mutation send(_: Staff, member_ids: List<Text>) -> After<Reminding, List<Text>> {
  account_mail.check_can_send()
  After(Reminding { member_ids })
}

data Reminding { member_ids: List<Text> }

Reminding is backend.Change {
  fn save(self, _: Staff, edit db: State, edit tx: Tx) -> List<Text> {
    due = db.board().filter(id => @member_ids.has(id) and needs_reminder(db, id, tx.now))
    for member_id in due {
      db.reminders.put(member_id, tx.now)
      Reminders {}.add(edit tx, member_id, member_id)
    }

    due.map(id => db.name_of(id)).sorted()
  }
}

fn needs_reminder(db: State, member_id: Str, now: Moment) -> Bool {
  if db.reminders.get(member_id) is some(last) and now - last < 1h { return false }
  not questions.unanswered_names(db, member_id, now).is_empty()
}

// Runs until the server stops. `account_mail.send_links` logs what's wrong with the settings.
pub fn deliver_all() {
  (mailer, site_url) = account_mail.read_settings() catch _ { return }
  Reminders {}.run_calls(database, :one_peer, job => deliver(mailer, site_url, job.value))
}

// A mail may be tried again hours later, so each try looks at what's still unanswered.
fn deliver(mailer: Mailer, site_url: Href, member_id: Str) {
  db = database.state()
  names = questions.unanswered_names(db, member_id, Clock.now())
  if names.is_empty() { return }

  login = database.members().get(member_id) else return
  address =
    smtp.Address.parse_international(login.name) else fail jobs.give_up(error.other("bad address"))
  name = db.name_of(member_id)
  message = smtp.Mail {
    sender: smtp.Mailbox { name: "", address: mailer.sender },
    to: [smtp.Mailbox { name: "", address }],
    subject: "Please finish your declaration of interests",
    text: if login.invited {
      letter_to_invitee(name)
    } else {
      letter(name, names, "{site_url}/declaration")
    },
  }

  jobs.require_sent(mail.try_send_smtp(mailer.relay, "", message))
}

// Until they accept, the address may be a stranger's. A link here would have to replace their own.
fn letter_to_invitee(member_name: Str) -> Text {
  """
    Dear {member_name},

    The board is waiting for your declaration of interests.

    Please accept your invitation, by the link that you were mailed.

    If it's lost or has expired, ask a secretary for a new link.
    """
}

fn letter(member_name: Str, organization_names: [Text], link: Href) -> Text {
  listing = organization_names.map(name => "- {name}").join("\n")
  """
    Dear {member_name},

    Please tell the board whether you have a tie to:

    {listing}

    Until you do, you can't be counted toward a decision that involves them. You can answer at:

    {link}
    """
}
