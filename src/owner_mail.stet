// Sends a dog's owner a mail that ends in a link to its page.
import error
import smtp
import server/jobs
import server/mail
import ./mail_settings
import ./state { database }

// `owner_id` is whose the dog was when the mail was queued, and `lead` leads to the link.
pub data Letter { owner_id: Text, dog_id: Text, business_name: Text, subject: Text, lead: Text }

// Call this in a queue's handler.
pub fn send(letter: Letter, key: Str) {
  // A server that can't send mail says so when it starts. Its notices are dropped, since they'd be
  // stale by the time that it could.
  (mailer, site_url) = (mail_settings.mailer(), mail_settings.site_url()) catch _ { return }

  // The dog may have been moved while this waited.
  if database.state().dogs.get(letter.dog_id)?.owner != letter.owner_id { return }
  owner = database.members().get(letter.owner_id) else return
  if owner.disabled { return }

  address =
    smtp.Address.parse_international(owner.name) else fail jobs.give_up(error.other("bad address"))
  link: Href = "{site_url}/dogs/{letter.dog_id}"
  message = smtp.Mail {
    sender: smtp.Mailbox { name: letter.business_name, address: mailer.sender },
    to: [smtp.Mailbox { name: "", address }],
    subject: letter.subject,
    text: "{letter.lead}\n\n{link}\n",
  }

  with mail.Transport = mailer.relay { jobs.require_sent(mail.try_send(key, message)) }
}
