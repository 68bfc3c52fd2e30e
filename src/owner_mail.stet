// Sends a dog's owner a mail that ends in a link to its page.
import error
import smtp
import server/jobs
import server/mail
import ./mail_settings
import ./state { State, database }

// `owner_id` is whose the dog was when the mail was queued, and `lead` leads to the link. If the
// dog has been removed since, there's no page to link to, and the mail is `if_removed` or nothing.
pub data Letter {
  owner_id: Text,
  dog_id: Text,
  business_name: Text,
  subject: Text,
  lead: Text,
  if_removed: Text? = none,
}

// Call this in a queue's handler.
pub fn send(letter: Letter, key: Str) {
  // A server that can't send mail says so when it starts. Its notices are dropped, since they'd be
  // stale by the time that it could.
  (mailer, site_url) = (mail_settings.mailer(), mail_settings.site_url()) catch _ { return }

  text = letter.text(database.state(), site_url) else return
  owner = database.members().get(letter.owner_id) else return
  if owner.disabled { return }

  address =
    smtp.Address.parse_international(owner.name) else fail jobs.give_up(error.other("bad address"))
  message = smtp.Mail {
    sender: smtp.Mailbox { name: letter.business_name, address: mailer.sender },
    to: [smtp.Mailbox { name: "", address }],
    subject: letter.subject,
    text,
  }

  with mail.Transport = mailer.relay { jobs.require_sent(mail.try_send(key, message)) }
}

// The dog may have been moved or removed while this waited. Returns none if the mail is dropped.
fn Letter.text(self, db: State, site_url: Href) -> Text? {
  link: Href = "{site_url}/dogs/{@dog_id}"
  if db.dogs.get(@dog_id)?.owner == @owner_id { return "{@lead}\n\n{link}\n" }
  if db.last_owners.get(@dog_id) == @owner_id { "{try @if_removed}\n" } else { none }
}
