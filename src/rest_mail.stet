// Tells a member that their order has begun to rest. Someone who hasn't been coming is unlikely to
// open the app, and would otherwise find out at the counter.
import error
import smtp
import server/backend { Tx }
import server/jobs
import server/mail
import ./access
import ./ledger
import ./mail_settings { Mailer }
import ./state { database }

// A job's text is the member's id.
data RestMails {}

RestMails is jobs.Queue { name = "rest mails" }

// This replaces any mail that's still waiting from an earlier rest.
pub fn queue(edit tx: Tx, member_id: Str) {
  RestMails {}.remove_for(edit tx, member_id)
  RestMails {}.add(edit tx, member_id, member_id)
}

// Sends the queued mail until the server stops. account_mail.stet logs any wrong settings.
pub fn send_queued() {
  (mailer, site_url) = (mail_settings.mailer(), mail_settings.site_url()) catch _ { return }
  RestMails {}.run_calls(database, :one_peer, job => send(mailer, site_url, job))
}

fn send(mailer: Mailer, site_url: Href, job: jobs.Job<Text>) {
  member = database.members().get(job.value) else return
  if member.disabled { return }

  // A mail can be held up for days, and meanwhile they may have resumed or been ticked off.
  if not ledger.is_resting(database.state(), access.for_mail(member)) { return }

  address = smtp.Address.parse_international(member.name)
    else fail jobs.give_up(error.other("the member's address isn't valid"))
  message = smtp.Mail {
    sender: smtp.Mailbox { name: "", address: mailer.sender },
    to: [smtp.Mailbox { name: "", address }],
    subject: "조식 신청이 쉬고 있습니다 / Your breakfast order is resting",
    text: body(site_url),
  }

  jobs.require_sent(mail.try_send_smtp(mailer.relay, job.idempotency_key, message))
}

// The server doesn't know which language a member reads, so this has both.
fn body(site_url: Href) -> Text {
  """
    조식을 세 번 연속 받아 가지 않으셔서 준비를 잠시 쉬고 있습니다.
    다시 오실 때 아래 주소에서 “다시 신청하기”를 눌러 주세요.

    Your breakfast wasn't collected three times in a row, so we've stopped cooking it for now.
    When you'd like it again, press “Resume my order” here. We'd love to see you.

    {site_url}
    """
}
