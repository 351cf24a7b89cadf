// Mailing a patron that their hold is ready. Each mail is a job, which is saved in the change that
// makes the hold ready or changes the address, so neither a crash nor a relay's outage loses it.
import json { Json }
import settings
import smtp
import server/jobs
import server/mail
import server/saved_state { Tx }
import ./queues
import ./state { database, Hold, HoldKey, State }

data Notice { title: Text, hold: Text, edition: Int = 0 }
Notice is Json { is_saved = true }

// A job's owner is the patron that it's for.
data Notices {}

Notices is jobs.Queue {
  name = "hold_notices"
  Value = Notice
}

pub fn add(edit tx: Tx, patron: Str, key: HoldKey, edition: Int) {
  claim jobs.Queue.add(owner: patron) called

  Notices {}.add(edit tx, patron, Notice { title: key.0, hold: key.1, edition })
}

// Whether a notice has been added for each hold that became ready between two States.
pub spec fn were_added(before: State, after: State) -> Bool {
  every key: HoldKey {
    if after.holds.row(key) is some(hold)
        and hold.is_ready
        and before.holds.row(key)?.is_ready != true {
      add(patron: hold.patron, key: key, edition: hold.edition) called
    }
  }
}

// Replaces the notice of each of a patron's ready holds, whether it has been sent, is waiting or is
// being sent to the old address just now.
pub fn reissue_for(edit state: State, edit tx: Tx, patron: Str) {
  claim if queues.are_fair(old state) { queues.are_fair(state) }
  claim every key: HoldKey {
    if (old state).holds.row(key) is some(was) and was.patron == patron and was.is_ready {
      state.holds.row(key) is some(hold)
        and hold.edition == was.edition + 1
        and hold == Hold { ..was, is_mailed: false, edition: hold.edition }
        and add(patron: was.patron, key: key, edition: hold.edition) called
    } else {
      state.holds.row(key) == (old state).holds.row(key)
    }
  }

  // Nobody's place in a queue changes.
  claim every key: HoldKey {
    state.holds.row(key)?.patron == (old state).holds.row(key)?.patron
      and state.holds.row(key)?.is_ready == (old state).holds.row(key)?.is_ready
  }

  spec at_first = state
  ready = state.holds.all_with_key(it => it.ready_for, patron).to_list()
  prove every (key, hold) in ready {
    state.holds.row(key) == hold and hold.patron == patron and hold.is_ready
  }

  prove every i in 0..ready.size, j in 0..i { ready[j].0 < ready[i].0 }

  for done, (key, was) in ready {
    invariant every other: HoldKey {
      if ready[..done].any(it => it.0 == other) and at_first.holds.row(other) is some(first) {
        state.holds.row(other) is some(hold)
          and hold.edition == first.edition + 1
          and hold == Hold { ..first, is_mailed: false, edition: hold.edition }
          and add(patron: first.patron, key: other, edition: hold.edition) called
      } else {
        state.holds.row(other) == at_first.holds.row(other)
      }
    }

    spec earlier = state
    edition = was.edition + 1
    state.holds.put(key, Hold { ..was, is_mailed: false, edition })
    proof queues.one_hold_changed(earlier, state, key)
    add(edit tx, was.patron, key, edition)
  }
}

pub fn is_any_waiting_for(tx: Tx, patron: Str) -> Bool { Notices {}.count_for(tx, patron) > 0 }

// Tries again whatever couldn't be sent to this patron, since their address may have been mended.
pub fn retry_for(edit tx: Tx, patron: Str) { Notices {}.retry_now_for(edit tx, patron) }

pub type Mailer { relay: mail.Relay, sender: smtp.Address }

pub fn Mailer.from_settings() -> Mailer {
  sender = settings.parsed("MAIL_FROM", smtp.Address.parse, "an email address")
    else fail settings.invalid("MAIL_FROM", "it isn't set")
  var relay = mail.relay("SMTP")
  if settings.has("SMTP_LOGIN") { relay = relay.with_login_from_env("SMTP_LOGIN") }
  Mailer { relay, sender }
}

// Runs until the server stops. A notice is worth sending for as long as its hold is waiting to be
// collected, so one that the relay refuses is only put aside, for `retry_daily` or `retry_for`.
pub fn send_all(mailer: Mailer) {
  options = jobs.Options { give_up: :not_ever, keep_given_up_for: forever }
  Notices {}.run(database, :one_peer, job => send(mailer, job), mark_mailed, options)
}

// Runs until the server stops. Some relays word a sending limit as they do a bad address, so a
// refusal may not last.
pub fn retry_daily() {
  jobs.every(database, "retry refused notices", 24h, (_, tx) => Notices {}.retry_all_now(edit tx))
}

// Returns false if the hold has ended or has a newer notice, so that there's nothing to send.
fn send(mailer: Mailer, job: jobs.Job<Notice>) -> Bool {
  // A job only ends once the relay has taken its mail, or there's none to send.
  claim if succeeds {
    if result { mail.try_send_smtp returned :done(_) } else { compose returned none }
  }

  message = compose(database.state(), mailer.sender, job.value) else return false
  jobs.require_sent(mail.try_send_smtp(mailer.relay, job.idempotency_key, message))
  true
}

fn compose(state: State, sender: smtp.Address, notice: Notice) -> smtp.Mail? {
  claim (result is none)
    == (state.holds.row((notice.title, notice.hold))?.edition != notice.edition)

  hold = try state.holds.get((notice.title, notice.hold))
  if hold.edition != notice.edition { return none }
  title = state.titles.get(notice.title) else panic("a title is never removed")
  patron = state.patrons.get(hold.patron) else panic("a patron is never removed")
  address = smtp.Address.parse_international(patron.email) else panic("an Email is an address")
  smtp.Mail {
    sender: smtp.Mailbox { name: "", address: sender },
    to: [smtp.Mailbox { name: "", address }],
    subject: "Your hold is ready: {title.name}",
    text: "Hello {patron.name},\n\n{title.name} is ready for you to pick up at the library.\n",
  }
}

fn mark_mailed(edit state: State, edit _tx: Tx, notice: Notice, was_sent: Bool) {
  claim if queues.are_fair(old state) { queues.are_fair(state) }

  // A mail that was on its way to an old address doesn't count.
  claim every key: HoldKey {
    if (old state).holds.row(key) is some(was) {
      is_this = key == (notice.title, notice.hold) and was.edition == notice.edition
      state.holds.row(key) == Hold { ..was, is_mailed: was.is_mailed or (was_sent and is_this) }
    }
  }

  key = (notice.title, notice.hold)
  if was_sent and state.holds.get(key)?.edition == notice.edition {
    _ = state.holds.update(key, hold => { hold.is_mailed = true })
  }

  proof queues.one_hold_changed(old state, state, key)
}
