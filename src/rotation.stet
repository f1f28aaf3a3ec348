// Whose turn it is. These are pure functions, on a list of writers in the order that they joined.
import ../share/step { Step }

// A member who is taking turns, with the number of the last round in which they took each step.
// Rounds count from 1, so 0 means never, and is longer ago than any round.
pub data Writer { id: Text, offered: Size = 0, cut: Size = 0, picked: Size = 0 }

pub fn Writer.last(self, step: Step) -> Size {
  match step {
    :offer => @offered
    :cut => @cut
    :pick => @picked
  }
}

// Who has each step of one round.
pub data Cast { offer: Text, cut: Text, pick: Text }
  where offer != cut and offer != pick and cut != pick

pub fn Cast.holder(self, step: Step) -> Text {
  match step {
    :offer => @offer
    :cut => @cut
    :pick => @pick
  }
}

// Returns who has gone longest without `step`, of the writers who aren't `busy`.
pub fn next_up(writers: [Writer], step: Step, busy: [Text]) -> Text? {
  claim (result is none) == (every writer in writers { busy.has(writer.id) })
  claim if result is some(id) { has_waited_longest(writers, step, busy, id) }

  free = writers.filter(writer => not busy.has(writer.id))
  free.min_by(writer => (writer.last(step), tie_break(writer)))?.id
}

spec fn has_waited_longest(writers: [Writer], step: Step, busy: [Text], id: Text) -> Bool {
  not busy.has(id) and any chosen in writers {
    chosen.id == id
      and every other in writers { busy.has(other.id) or chosen.last(step) <= other.last(step) }
  }
}

// Writers tie only if they've never had the step. It then goes to whoever has been idle longest,
// and among one round's three, to the one whose step came latest. In a new circle of any size, that
// gives everyone each step once before anyone has it twice.
fn tie_break(writer: Writer) -> (Int, Int) {
  latest = max(writer.offered, max(writer.cut, writer.picked))
  (latest, if writer.picked == latest { 0 } else if writer.cut == latest { 1 } else { 2 })
}

// Gives out the steps of a new round in order, or returns none if there aren't three writers.
pub fn assign(writers: [Writer]) -> Cast? {
  claim if result is some(cast) {
    has_waited_longest(writers, :offer, [], cast.offer)
      and has_waited_longest(writers, :cut, [cast.offer], cast.cut)
      and has_waited_longest(writers, :pick, [cast.offer, cast.cut], cast.pick)
  }

  // A circle of three is never left without a round.
  claim if result is none {
    every a in writers {
      every b in writers {
        every c in writers { a.id == b.id or a.id == c.id or b.id == c.id }
      }
    }
  }

  offer = try next_up(writers, :offer, [])
  cut = try next_up(writers, :cut, [offer])
  pick = try next_up(writers, :pick, [offer, cut])
  Cast { offer, cut, pick }
}

// Returns the casts of the `count` rounds that follow round number `latest`, if nothing changes.
pub fn forecast(take writers: List<Writer>, latest: Size, count: Size) -> List<Cast> {
  var casts = List<Cast>()
  for number in latest + 1..=latest + count {
    cast = assign(writers) else break
    record(edit writers, cast, number)
    casts.push(cast)
  }

  casts
}

// Notes that the cast took their steps in this round.
pub fn record(edit writers: List<Writer>, cast: Cast, number: Size) {
  for edit writer in writers {
    if writer.id == cast.offer { writer.offered = number }
    if writer.id == cast.cut { writer.cut = number }
    if writer.id == cast.pick { writer.picked = number }
  }
}
