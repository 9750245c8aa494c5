// Mail that brings people to the app. Months pass between jobs, so nobody would think to look, and
// work that isn't confirmed in time misses a cutting.
import calls
import error
import json { Json }
import smtp
import time { Date }
import server/backend { Tx }
import server/jobs
import server/mail
import ../share/calendar
import ./access { Partner }
import ./account
import ./mail_settings { Mailer }
import ./partnership { DailyCount, count_on }
import ./state { database, State }

// The server doesn't know the reader's language, so each mail is in both.
pub table Occasion | portuguese: Str                             | english: Str {
  invited          | "convidou você para uma parceria florestal" | "has invited you to a timber partnership"
  recorded         | "fez um registro que aguarda sua resposta"  | "has recorded something for you to answer"
  disputed         | "contestou um registro do seu lado"         | "has disputed one of your side's entries"
}

// `last_on` is its day, if it's the last that the partnership may send them on that day.
data Notice {
  partnership_id: Text,
  address: Text,
  sender_name: Text,
  occasion: Occasion,
  last_on: Date? = none,
}

Notice is Json { is_saved = true }

data Notices {}

Notices is jobs.Queue {
  name = "notices"
  Value = Notice
}

// An invitation can go to any address, so this keeps the server from being used for spam.
const max_daily_invitations = 50

pub fn tell_invitee(edit db: State, edit tx: Tx, partner: Partner, address: Str) {
  today = calendar.day_of(tx.now)
  sent = count_on(db.invitations_sent.get(partner.user_id), today)
  if sent >= max_daily_invitations {
    fail calls.invalid("You've sent a lot of invitations today. Try again tomorrow.")
  }

  db.invitations_sent.put(partner.user_id, DailyCount { day: today, count: sent + 1 })
  queue(db, edit tx, partner, address, :invited)
}

// From one partnership to one person, about entries and disputes.
const max_daily_notices = 5

pub fn tell_other_side(edit db: State, edit tx: Tx, partner: Partner, occasion: Occasion) {
  today = calendar.day_of(tx.now)
  for (user_id, seat) in partner.active_seats(db) {
    if seat.side == partner.side or state.is_disabled(tx.members, user_id) { continue }
    key = (partner.partnership_id, user_id)
    count = count_on(db.notices_sent.get(key), today) + 1
    if count > max_daily_notices { continue }

    if not db.notices_sent.has(key) { db.count_added(tx, state.row_bytes) }
    db.notices_sent.put(key, DailyCount { day: today, count })
    address = state.address_of(tx.members, user_id)
    last_on = if count == max_daily_notices { some(today) } else { none }
    queue(db, edit tx, partner, address, occasion, last_on)
  }
}

fn queue(
  db: State,
  edit tx: Tx,
  sender: Partner,
  address: Str,
  occasion: Occasion,
  last_on: Date? = none,
) {
  sender_name = account.name_of(db, sender.user_id)
  notice = Notice { partnership_id: sender.partnership_id, address, sender_name, occasion, last_on }
  Notices {}.add(edit tx, sender.user_id, notice)
}

// Sends the notices until the server stops. account_mail logs what's wrong with the settings.
pub fn send_all() {
  (mailer, site_url) = (mail_settings.mailer(), mail_settings.site_url()) catch _ { return }
  Notices {}.run_calls(database, :one_peer, job => {
    if is_still_wanted(job.value) { send(mailer, site_url, job.value, job.idempotency_key) }
  })
}

// Its reader may have been removed, or their invitation canceled or its sender disabled, while
// the relay was down.
fn is_still_wanted(notice: Notice) -> Bool {
  (db, accounts) = (database.state(), database.members())
  if notice.occasion is :invited {
    return access.offered_invitation(db, accounts, notice.partnership_id, notice.address)
      is not none
  }

  member = accounts.by_name(notice.address) else return false
  not member.disabled and db.side_of(notice.partnership_id, member.id) is not none
}

fn send(mailer: Mailer, site_url: Href, notice: Notice, key: Str) {
  address = smtp.Address.parse(notice.address) else fail jobs.give_up(error.other("bad address"))
  Notice { sender_name, occasion, .. } = notice
  warning = notice.last_on.map(no_more_on) else ""
  message = smtp.Mail {
    sender: smtp.Mailbox { name: "", address: mailer.sender },
    to: [smtp.Mailbox { name: "", address }],
    subject: "A Parte do Produtor / The Grower's Share",
    text: "{sender_name} {occasion.portuguese}.\n{sender_name} {occasion.english}.\n\n{link(site_url, notice)}\n{warning}",
  }

  with mail.Transport = mailer.relay { jobs.require_sent(mail.try_send(key, message)) }
}

// It gives the date, since a mail can be held up, or read later.
fn no_more_on(day: Date) -> Text {
  portuguese =
    "Hoje ({day}) esta parceria não enviará mais e-mails sobre registros ou contestações."
  english = "No more mail about this partnership's entries or disputes will come today ({day})."
  "\n{portuguese}\n{english}\n"
}

fn link(site_url: Href, notice: Notice) -> Href {
  match notice.occasion {
    :invited => "{site_url}/"
    :recorded => "{site_url}/partnerships/{notice.partnership_id}"
    :disputed => "{site_url}/partnerships/{notice.partnership_id}/logbook"
  }
}
