// One round, and how its prompts narrow. access.stet says who may take each step.
import calls
import time { YearMonth }
import ../share/reading_time { ReadingTime }
import ../share/step { Step }
import ./prompt { Flagged, Prompt }
import ./rotation { Cast }
import ./terms
import ./theme { Theme, ThemeSet }
import ./wording

// A few words to the circle from whoever took a step. It may be empty.
pub type Note = Text where it.char_count() <= 500, "Keep the note to 500 characters."

// A prompt's place among the five that were offered.
pub type Position = Int where 0 <= it < 5

pub data Offer { prompts: List<Prompt>, note: Note, at: Moment } where prompts.size == 5

pub data Cut { kept: List<Position>, note: Note, at: Moment }
  where kept.size == 3 and kept[0] != kept[1] and kept[0] != kept[2] and kept[1] != kept[2]

pub data Pick { winner: Position, note: Note, at: Moment }

// `from` gave up the step. `by` is them too, unless a host did it for them.
pub data Pass { step: Step, from: Text, by: Text, at: Moment }

// Says that a prompt has one of the round's ruled-out themes after all.
pub data Flag { position: Position, theme: Theme }

// `ruled_out` has the themes that were on the lists that counted when the round began.
pub data Round {
  month: YearMonth,
  began: Moment,
  ruled_out: List<Theme>,
  cast: Cast,
  offer: Offer? = none,
  cut: Cut? = none,
  pick: Pick? = none,
  passes: List<Pass> = [],
  called_off: Moment? = none,
  flags: List<Flag> = [],
  reading: ReadingTime = :no_wait,
}
  where cut is none or offer is not none,
    pick is not some(picked) or (cut is some(shortlist) and shortlist.kept.has(picked.winner))

pub fn Round.is_taken(self, step: Step) -> Bool {
  match step {
    :offer => @offer is not none
    :cut => @cut is not none
    :pick => @pick is not none
  }
}

pub fn Round.taken_at(self, step: Step) -> Moment? {
  match step {
    :offer => @offer?.at
    :cut => @cut?.at
    :pick => @pick?.at
  }
}

// The step that the round is waiting for, or none if it's over.
pub fn Round.due(self) -> Step? {
  if @called_off is not none { return none }
  if @offer is none { return :offer }
  if @cut is none { return :cut }
  if @pick is none { :pick } else { none }
}

pub fn Round.is_open(self) -> Bool { @due() is not none }

// This is none before the offer, and in a round that has no reading time.
pub fn Round.reading_ends(self) -> Moment? {
  if @reading is :no_wait { return none }
  (try @offer).at + 1h * @reading.hours
}

pub fn Round.is_reading(self, now: Moment) -> Bool { @reading_ends() is some(end) and now < end }

// Since when the member who has the step that's due has been able to take it.
pub fn Round.waiting_since(self) -> Moment {
  var became_due = @cut?.at else @offer?.at else @began
  if @due() == :pick and @reading_ends() is some(end) and end > became_due { became_due = end }
  passed = @passes.last_where(pass => @due() == pass.step)?.at else became_due
  if passed > became_due { passed } else { became_due }
}

// Everyone who has a step in this round, or who has passed one on.
pub fn Round.involved(self) -> List<Text> {
  @passes.map(pass => pass.from) + [@cast.offer, @cast.cut, @cast.pick]
}

pub fn Round.winner(self) -> Prompt? { (try @offer).prompts[(try @pick).winner] }

fn Round.text_of(self, position: Position) -> Text {
  @offer?.prompts[position].text else panic("only a prompt that was offered has a position")
}

// The five before the cut, or the three after it, whether or not they're flagged.
pub fn Round.in_running(self) -> List<Position> {
  match @due() {
    some(:cut) => [0, 1, 2, 3, 4]
    some(:pick) => @cut?.kept else []
    else => []
  }
}

pub fn Round.is_flagged(self, position: Position) -> Bool {
  @flags.any(flag => flag.position == position)
}

pub fn Round.flagged(self) -> List<Flagged> {
  offer = @offer else return []
  @flags.map(flag => Flagged {
    wording: wording.of(offer.prompts[flag.position].text),
    theme: flag.theme,
  })
}

// Those in the running that could still win.
pub fn Round.unflagged(self) -> List<Position> {
  claim every position: Position {
    result.has(position)
      == (terms.is_in_running(self, position) and not terms.has_flag(self, position))
  }

  @in_running().filter(position => not @is_flagged(position))
}

// A round in which every prompt in the running is flagged can only be called off.
pub fn Round.is_stuck(self) -> Bool { not @in_running().is_empty() and @unflagged().is_empty() }

// `flagged` has the prompts that were flagged in earlier rounds.
pub fn Round.with_offer(
  self,
  prompts: List<Prompt>,
  note: Note,
  at: Moment,
  flagged: [Flagged] = [],
) -> Round {
  // SPEC.md's main promise, in words that share no code with `clashes`.
  claim if succeeds {
    every prompt in prompts {
      every tag in prompt.themes {
        every avoided in @ruled_out { tag != avoided and not theme.are_spelled_alike(tag, avoided) }
      }
    }
  }

  // Code that refused every offer would keep that promise, so this says just when one is accepted.
  claim succeeds
    == (prompts.size == 5 and not has_repeats(prompts) and every prompt in prompts {
      every tag in prompt.themes {
        every avoided in @ruled_out { theme.key_of(tag) != theme.key_of(avoided) }
      }
        and every earlier in flagged {
          earlier.wording != wording.of(prompt.text)
            or every avoided in @ruled_out { theme.key_of(earlier.theme) != theme.key_of(avoided) }
        }
    })

  if prompts.size != 5 { fail calls.invalid("Offer exactly five prompts.") }
  if has_repeats(prompts) { fail calls.invalid("Offer five different prompts.") }
  ruled_out = ThemeSet.of(@ruled_out)
  if prompts.first_where(prompt => not prompt.clashes(ruled_out, flagged).is_empty())
      is some(barred) {
    tags = barred.clashes(ruled_out, flagged).join(", ")
    fail calls.invalid("“{barred.text}” has a theme that someone won't write: {tags}.")
  }

  Round { ..self, offer: Offer { prompts, note, at } }
}

pub fn has_repeats(prompts: [Prompt]) -> Bool {
  claim result == any i, a in prompts {
    any j, b in prompts { i != j and a.is_same(b) }
  }

  prompts.any(prompt => prompts.count(other => other.is_same(prompt)) > 1)
}

pub fn Round.with_cut(self, kept: List<Position>, note: Note, at: Moment) -> Round {
  require @due() == :cut

  // A cut is accepted just if its three prompts differ, and have as few flagged as they can.
  spec unflagged = [0, 1, 2, 3, 4].count(position => not terms.has_flag(self, position))
  claim succeeds
    == (kept is [a, b, c]
      and a != b
      and a != c
      and b != c
      and if unflagged >= 3 {
        every position in kept { not terms.has_flag(self, position) }
      } else {
        every position: Position { terms.has_flag(self, position) or kept.has(position) }
      })

  // A cutter can't use the flags to leave the picker with nothing.
  claim if succeeds and unflagged > 0 { not terms.is_all_flagged(result) }

  [a, b, c] = kept else fail calls.invalid("Keep exactly three prompts.")
  if a == b or a == c or b == c { fail calls.invalid("Keep three different prompts.") }
  if kept.first_where(position => @is_flagged(position)) is some(flagged)
      and @unflagged().any(position => not kept.has(position)) {
    fail calls.invalid(
      "“{@text_of(flagged)}” has been flagged, so it can't be kept in place of one that hasn't."
    )
  }

  Round { ..self, cut: Cut { kept, note, at } }
}

pub fn Round.with_pick(self, winner: Position, note: Note, at: Moment) -> Round {
  claim succeeds
    == (@cut is some(shortlist)
      and shortlist.kept.has(winner)
      and not terms.has_flag(self, winner)
      and terms.has_had_time(self, at, 0h))

  if @cut?.kept.has(winner) != true { fail calls.invalid("Pick one of the three that were kept.") }
  if @is_flagged(winner) {
    fail calls.invalid("“{@text_of(winner)}” has been flagged, so it can't be picked.")
  }

  if @is_reading(at) {
    fail calls.invalid("The pick has to wait until the reading time is over.")
  }

  Round { ..self, pick: Pick { winner, note, at } }
}

pub fn Round.with_flag(self, position: Position, named: Theme) -> Round {
  claim succeeds
    == (terms.is_in_running(self, position)
      and not terms.has_flag(self, position)
      and any avoided in @ruled_out { theme.key_of(avoided) == theme.key_of(named) })
  claim if succeeds {
    result.flags.last() is some(added)
      and added.position == position
      and theme.key_of(added.theme) == theme.key_of(named)
  }

  if @called_off is not none { fail calls.invalid("This round has been called off.") }
  if @pick is not none {
    fail calls.invalid("The winner has been picked, so it's too late to flag.")
  }

  if @offer is none { fail calls.invalid("Nothing has been offered yet.") }
  if not @in_running().has(position) {
    fail calls.invalid("That prompt is no longer in the running.")
  }

  if @is_flagged(position) { fail calls.invalid("That prompt has already been flagged.") }

  // It takes the spelling that everyone sees, since a member's own could give them away.
  wanted = ThemeSet.of([named])
  shown = theme.merged(@ruled_out).first_where(it => wanted.has(it))
    else fail calls.invalid("Name one of the themes that this round rules out.")
  Round { ..self, flags: @flags + [Flag { position, theme: shown }] }
}

pub fn Round.with_pass(self, step: Step, to: Str, by: Str, at: Moment) -> Round {
  require not @involved().has(to)

  cast = match step {
    :offer => Cast { ..@cast, offer: to }
    :cut => Cast { ..@cast, cut: to }
    :pick => Cast { ..@cast, pick: to }
  }

  Round { ..self, cast, passes: @passes + [Pass { step, from: @cast.holder(step), by, at }] }
}
