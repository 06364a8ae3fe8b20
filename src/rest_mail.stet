// Tells a member that an order of their household has begun to rest. Someone who hasn't been coming
// is unlikely to open the app, and would otherwise find out at the counter.
import error
import smtp
import server/backend { Tx }
import server/jobs
import server/mail
import ./access
import ./ledger
import ./mail_settings { Mailer }
import ./state { database, State }

// A job's owner is the member, and its text has the ids of those whom it names, between spaces.
data RestMails {}

RestMails is jobs.Queue { name = "rest mails" }

// Queues one mail for each household that these people are in.
pub fn queue(db: State, edit tx: Tx, resting: [Text]) {
  var by_member = Map<Text, List<Text>>()
  for id in resting { by_member.get_or_insert(db.member_of(id), []).push(id) }
  for member_id, ids in by_member { queue_for(edit tx, member_id, ids) }
}

// A mail that's still waiting from an earlier rest stops naming these people, and keeps any others.
fn queue_for(edit tx: Tx, member_id: Str, ids: [Text]) {
  var mails = List<List<Text>>()
  while RestMails {}.first_for(tx, member_id) is some(earlier) {
    mails.push(named_in(earlier).filter(id => not ids.has(id)))
    RestMails {}.cancel(edit tx, earlier)
  }

  RestMails {}.remove_for(edit tx, member_id)  // Any that are left have been given up.
  mails.push(ids)
  for named in mails {
    if not named.is_empty() { RestMails {}.add(edit tx, member_id, named.join(" ")) }
  }
}

fn named_in(job: jobs.Job<Text>) -> List<Text> { job.value.split(' ').list().map(id => Text(id)) }

// Sends the queued mail until the server stops. account_mail.stet logs any wrong settings.
pub fn send_queued() {
  (mailer, site_url) = (mail_settings.mailer(), mail_settings.site_url()) catch _ { return }
  RestMails {}.run_calls(database, :one_peer, job => send(mailer, site_url, job))
}

fn send(mailer: Mailer, site_url: Href, job: jobs.Job<Text>) {
  (db, named) = (database.state(), named_in(job))
  member = database.members().get(db.member_of(named[0])) else return
  if member.disabled { return }

  // A mail can be held up for days, and meanwhile they may have been resumed, ticked off or
  // removed.
  resting = named.filter(
    id => not db.is_removed(id) and ledger.is_resting(db, access.for_mail(db, member, id))
  )
  if resting.is_empty() { return }

  is_alone = db.current_household(member.id).size == 1
  (subject, text) = if is_alone {
    own_mail(site_url)
  } else {
    household_mail(resting.map(id => db.name_of(id)), site_url)
  }

  address = smtp.Address.parse_international(member.name)
    else fail jobs.give_up(error.other("the member's address isn't valid"))
  message = smtp.Mail {
    sender: smtp.Mailbox { name: "", address: mailer.sender },
    to: [smtp.Mailbox { name: "", address }],
    subject,
    text,
  }

  // A later try may name fewer people. If an earlier one did arrive, the key hides it as a repeat.
  jobs.require_sent(mail.try_send_smtp(mailer.relay, job.idempotency_key, message))
}

// These give a subject and a text. The server doesn't know which language a member reads, so they
// have both.
fn own_mail(site_url: Href) -> (Text, Text) {
  text = """
    조식을 세 번 연속 받아 가지 않으셔서 준비를 잠시 쉬고 있습니다.
    다시 오실 때 아래 주소에서 “다시 신청하기”를 눌러 주세요.

    Your breakfast wasn't collected three times in a row, so we've stopped cooking it for now.
    When you'd like it again, press “Resume my order” here. We'd love to see you.

    {site_url}
    """
  ("조식 신청이 쉬고 있습니다 / Your breakfast order is resting", text)
}

fn household_mail(names: [Text], site_url: Href) -> (Text, Text) {
  listed = names.sorted().join(", ")
  text = """
    조식을 세 번 연속 받아 가지 않으셔서 다음 분의 준비를 잠시 쉬고 있습니다: {listed}
    다시 오실 때 아래 주소에서 그분의 “다시 신청하기”를 눌러 주세요.

    After three uncollected breakfasts in a row, we've stopped cooking for now for: {listed}
    When they'd like it again, resume each of their orders here. We'd love to see you all.

    {site_url}
    """
  ("가족의 조식 신청이 쉬고 있습니다 / Breakfast is resting in your household", text)
}
