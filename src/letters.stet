// The form of every mail about the circle. notice_mail.stet and reminder_mail.stet write them.
import error
import smtp
import server/jobs
import ./mail_settings { Mailer }

pub data Letter { subject: Text, text: Text }

// Adds the sender and a link to the app. A bad address gives up the job that's sending it.
pub fn mail_for(mailer: Mailer, site_url: Href, email: Str, letter: Letter) -> smtp.Mail {
  address =
    smtp.Address.parse_international(email) else fail jobs.give_up(error.other("bad address"))
  smtp.Mail {
    sender: smtp.Mailbox { name: "My Lines on Thursday", address: mailer.sender },
    to: [smtp.Mailbox { name: "", address }],
    subject: letter.subject,
    text: "{letter.text}\n\n{site_url}\n",
  }
}
