// The mail about a round, such as that it's a member's turn. A job holds only ids, and its words
// are written when it's sent, so one that's no longer true is dropped.
import error
import json { Json }
import smtp
import zone
import server/jobs
import server/mail
import server/saved_state { Tx }
import ../share/stuck { stuck_message }
import ./access
import ./mail_settings { Mailer }
import ./round { Round }
import ./state { database, State }

type Kind = your_turn | winner | stuck | reading

data Notice { kind: Kind, number: Int, to: Text }

Kind is Json { is_saved = true }
Notice is Json { is_saved = true }

data Notices {}

Notices is jobs.Queue {
  name = "notices"
  Value = Notice
}

// Tells whoever the round is now waiting for. If they can't pick yet, the timer tells them later.
pub fn add_turn(edit db: State, edit tx: Tx, number: Int, round: Round) {
  // A timer that's overdue goes, so that it doesn't tell them a second time.
  update_timer(edit db, number, round, tx.now)
  step = round.due() else return
  if step is :pick and round.is_reading(tx.now) { return }
  to = round.cast.holder(step)
  Notices {}.add(edit tx, to, Notice { kind: :your_turn, number, to })
}

fn update_timer(edit db: State, number: Int, round: Round, now: Moment) {
  if round.reading_ends() is some(end) and now < end {
    db.timers.put(number, end)
  } else {
    db.timers.remove(number)
  }
}

// Runs until the server stops. Clearing a timer is a save, so it also refreshes the open screens.
pub fn run_timers() {
  jobs.when_due(database, db => db.timers.times(it => it.ends), end_reading)
}

fn end_reading(edit db: State, edit tx: Tx, number: Int) {
  round = db.rounds.get(number) else panic("a round is never erased")
  if round.is_reading(tx.now) { panic("a timer doesn't go off early") }
  db.timers.remove(number)
  if round.due() == :pick { add_turn(edit db, edit tx, number, round) }
}

pub fn add_reading(db: State, edit tx: Tx, number: Int, round: Round) {
  for to in db.people.all().keys() {
    if db.is_in_circle(to) and to != round.cast.offer and to != round.cast.cut {
      Notices {}.add(edit tx, to, Notice { kind: :reading, number, to })
    }
  }
}

pub fn add_winner(db: State, edit tx: Tx, number: Int) {
  for to in db.people.all().keys() {
    if db.is_in_circle(to) {
      Notices {}.add(edit tx, to, Notice { kind: :winner, number, to })
    }
  }
}

// A host who sent the last flag is told too, since leaving them out would give them away.
pub fn add_stuck(db: State, edit tx: Tx, number: Int) {
  for to in db.people.all().keys() {
    if access.is_host(db, tx, to) {
      Notices {}.add(edit tx, to, Notice { kind: :stuck, number, to })
    }
  }
}

// Sends them until the server stops. account_mail.stet logs what's wrong with the settings.
pub fn send_all() {
  (mailer, site_url) = (mail_settings.mailer(), mail_settings.site_url()) catch _ { return }
  Notices {}.run_calls(database, :one_peer, job => send(mailer, site_url, job.value))
}

fn send(mailer: Mailer, site_url: Href, notice: Notice) {
  (subject, news) = words(database.state(), notice, Clock.now()) else return
  account = database.members().get(notice.to) else return
  address = smtp.Address.parse_international(account.name)
    else fail jobs.give_up(error.other("bad address"))
  link: Href = "{site_url}/archive/{notice.number}"
  message = smtp.Mail {
    sender: smtp.Mailbox { name: "Five, Three, Then One", address: mailer.sender },
    to: [smtp.Mailbox { name: "", address }],
    subject,
    text: "{news}\n\n{link}\n\nYou can turn these emails off in your settings.\n",
  }

  with mail.Transport = mailer.relay { jobs.require_sent(mail.try_send("", message)) }
}

// Returns the subject and the news, or none if the mail isn't wanted any more.
fn words(db: State, notice: Notice, now: Moment) -> (Text, Text)? {
  (person, round) = (try db.people.get(notice.to), try db.rounds.get(notice.number))
  if not person.standing.is_in_circle() or not person.wants_mail { return none }
  match notice.kind {
    :your_turn => {
      step = try round.due()
      if round.cast.holder(step) != notice.to or round.is_stuck() { return none }
      (
        "It's your turn",
        "The circle is waiting for you to {step.task}. If you can't, you can pass.",
      )
    }
    :winner => {
      picker = db.name_of(round.cast.pick)
      ("The circle has its prompt", "{picker} picked this one:\n\n{(try round.winner()).text}")
    }
    :stuck => {
      if not round.is_stuck() { return none }
      ("The round can't go on", stuck_message)
    }
    :reading => {
      if not round.is_open() or not round.is_reading(now) { return none }
      end = zone.format("%-d %B at %H:%M", try round.reading_ends())
      (
        "Five prompts to read",
        "This round's five prompts have been offered. You have {round.reading.title} to read them before one can be picked, until {end} UTC.",
      )
    }
  }
}
