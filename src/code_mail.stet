// Mails the codes that confirm an address.
import settings
import smtp
import server/config
import server/email_codes
import server/jobs
import server/mail
import ./accounts

pub type Mailer { relay: mail.Relay, sender: smtp.Address }

// Fails if SMTP, SMTP_LOGIN or MAIL_FROM is wrong, since nobody could then sign up.
pub fn from_settings() -> Mailer {
  sender = smtp.Address.parse(Env.get("MAIL_FROM") else "")
    else fail config.invalid("MAIL_FROM", "it has to be the address that codes are sent from")

  Mailer { relay: relay_from_settings(), sender }
}

fn relay_from_settings() -> mail.Relay {
  if settings.has("SMTP_LOGIN") { return mail.relay("SMTP").with_login_from_env("SMTP_LOGIN") }

  // Only a relay on this machine may do without TLS.
  mail.relay_plain("SMTP") catch _ { mail.relay("SMTP") }
}

// Runs until the server stops. A mail that the relay doesn't take is tried again later.
pub fn Mailer.send_codes(self) {
  email_codes.send_codes(accounts.accounts, (address, code) => {
    message = smtp.Mail {
      sender: smtp.Mailbox { name: "", address: @sender },
      to: [smtp.Mailbox { name: "", address }],
      subject: "Your code for the homebrew competition",
      text: "{code}\n\nSign up with this code within an hour. If you didn't ask for it, ignore it.\n",
    }

    jobs.require_sent(mail.try_send_smtp(@relay, "", message))
  })
}
