import ./prompt { PromptText, Tags }

pub fn five_prompts(last_tag: Theme = "fluff") -> List<Prompt> {
  var prompts = ["A", "B", "C", "D"].map(text => Prompt { text: PromptText(text), themes: ["au"] })
  prompts.push(Prompt { text: "E", themes: Tags(["au", last_tag]) })
  prompts
}

pub fn first_of_march() -> Moment {
  YearMonth { year: 2027, month: 3 }.first_day().start_of_day()
}

// Ann offers, Bo cuts and Cy picks, and nobody writes non-con.
pub fn march() -> Round {
  Round {
    month: YearMonth { year: 2027, month: 3 },
    began: first_of_march(),
    ruled_out: ["non-con"],
    cast: Cast { offer: "ann", cut: "bo", pick: "cy" },
  }
}

pub fn offered() -> Round { march().with_offer(five_prompts(), "", first_of_march()) }

pub fn shortlisted() -> Round { offered().with_cut([4, 1, 2], "", first_of_march()) }

pub fn finished() -> Round { shortlisted().with_pick(4, "", first_of_march()) }

pub fn with_flags(round: Round, positions: [Position]) -> Round {
  Round { ..round, flags: positions.map(position => Flag { position, theme: "non-con" }) }
}

test "a round narrows from five to three to one" {
  rounds = [march(), offered(), shortlisted(), finished()]
  expect rounds.map(round => round.due()) == [some(:offer), some(:cut), some(:pick), none]
  expect shortlisted().winner() is none and finished().winner()?.text == "E"
}

test "an offer has five different prompts" {
  var prompts = five_prompts()
  expect march().with_offer(prompts[..each(0, 4)], "", first_of_march()) fails _
  expect march()
      .with_offer(prompts + [Prompt { text: "F", themes: ["au"] }], "", first_of_march()) fails e
    and e.message == "Offer exactly five prompts."

  prompts[3] = Prompt { text: "b", themes: ["angst"] }
  expect march().with_offer(prompts, "", first_of_march()) fails e
    and e.message == "Offer five different prompts."
}

test "a prompt isn't made different by spaces that the page doesn't show" {
  var prompts = five_prompts()
  prompts[0].text = "Snowed in"
  prompts[1].text = "Snowed  in"
  expect march().with_offer(prompts, "", first_of_march()) fails e
    and e.message == "Offer five different prompts."
}

test "one ruled-out tag on one prompt stops an offer, however it's spelled" {
  expect march().with_offer(five_prompts("noncon"), "", first_of_march()) fails e
    and e.message == "“E” has a theme that someone won't write: noncon."
}

test "a cut keeps three different prompts" (kept: List<Position>) {
  is_refused = offered().with_cut(kept, "", first_of_march()) fails _
  expect is_refused == (kept.size != 3 or Set.of(kept).size != 3)
}

fn positions_in(bits: Int) -> List<Position> {
  List.filled_by(5, i => Position(i)).filter(position => (bits >> position) & 1 == 1)
}

test "whichever prompts are flagged, a cut is accepted just if no other keeps fewer of them" {
  flagged = positions_in(each(0..32))
  cuts = List.filled_by(32, positions_in).filter(kept => kept.size == 3)
  fewest = cuts.map(kept => kept.count(it => flagged.has(it))).min()
  for kept in cuts {
    is_refused = with_flags(offered(), flagged).with_cut(kept, "", first_of_march()) fails _
    expect is_refused == (kept.count(it => flagged.has(it)) != fewest)
  }
}

test "a prompt that was cut can't win" {
  expect shortlisted().with_pick(each(0, 3), "", first_of_march()) fails e
    and e.message == "Pick one of the three that were kept."
}

test "the pick is accepted from the very moment that the reading time ends" {
  (round, end) = (Round { ..shortlisted(), reading: :one_day }, first_of_march() + 24h)
  expect round.with_pick(4, "", end - 1ms) fails _
  expect round.with_pick(4, "", end).winner() is not none and round.waiting_since() == end
}

test "a wait begins at the step before, or at a later pass of the step that's due" {
  start = first_of_march()
  early_pass = march().with_pass(:pick, "di", "cy", start + 1h)
  expect early_pass.waiting_since() == start

  cut = early_pass.with_offer(five_prompts(), "", start + 2h).with_cut([0, 1, 2], "", start + 3h)
  expect cut.waiting_since() == start + 3h
  expect cut.with_pass(:pick, "ed", "di", start + 4h).waiting_since() == start + 4h
}
