import calls { Edit }
import test_tabs { css }
import server/backend { fake_user }
import server/private_rows { Private }
import server/scenarios { TestClient, anonymous, checkpoint, start }
import ./main { play }
import ./people
import ./person { Person }
import ./prompt { Prompt }
import ./reset
import ./round { first_of_march, march }
import ./scene { id_of, joined, mailed_code, name_of, newcomer, race, rename_to, signed_in }
import ./state { circle_with }
import ./story { Story }
import ./account

test "whoever is let in with a name in use gets the lowest number that makes it free"
    with scenarios, test_tabs {
  play(() => {
    (host, _) = (signed_in("host"), joined("Ann"))
    (first, _) = (newcomer("first", pen_name: "Ann"), newcomer("second", pen_name: "ann"))
    office = host.open_tab("/people")
    office.click("Let Ann in")
    office.click("Let ann in")
    expect first.open_tab("/turns").has_text(css("main"), "Host let ann 3 in")
    expect name_of(first) == "Ann 2"

    rename_to(first, "Wren")
    third = newcomer("third", pen_name: "ANN")
    host.send(Server.people.let_in(id_of(host, "third")))
    expect name_of(third) == "ANN 2"
  })
}

test "being invited or asking to join reserves nothing" with scenarios {
  play(() => {
    (host, bo, cy, _) = (signed_in("host"), joined("bo"), joined("cy"), newcomer("Lark"))
    since = checkpoint()
    host.send(Server.people.invite("Wren", "wren@example.com"))
    host.send(Server.people.turn_away(id_of(host, "Lark")))
    rename_to(cy, "Wren")
    rename_to(bo, "Lark")
    anonymous().send(Server.reset.set_password(mailed_code("wren", since), "a-password"))
    host.send(Server.people.let_in(id_of(host, "Lark")))
    expect [bo, cy, signed_in("wren"), signed_in("Lark")].map(it => name_of(it))
      == ["Lark", "Wren", "Wren 2", "Lark 2"]
  })
}

test "each new ADMIN_EMAIL adds a host with a name of their own" with scenarios {
  play(() => {
    for name in ["second", "third"] { start(["ADMIN_EMAIL={name}@example.com"]) }
    expect ["host", "second", "third"].map(it => name_of(signed_in(it)))
      == ["Host", "Host 2", "Host 3"]
  })
}

test "two newcomers with one name who are let in at once end up with two" with scenarios {
  play(() => {
    host = signed_in("host")
    both = [newcomer("first", pen_name: "Ann"), newcomer("second", pen_name: "Ann")]
    replies = race(
      host.new_call(Server.people.let_in(id_of(host, "first"))),
      host.new_call(Server.people.let_in(id_of(host, "second"))),
    )

    expect replies.all(reply => reply.status() == 200)
    expect both.map(it => name_of(it)).sorted() == ["Ann", "Ann 2"]
  })
}

test "a number takes the place of a long name's end" {
  letter = each("a", "é", "死")
  expect numbered(Name(letter.repeat(each(38, 39, 40))), 2) == "{letter.repeat(38)} 2"
  expect numbered(Name(letter.repeat(40)), 10) == "{letter.repeat(37)} 10"
}

test "names are the same whatever their capitals, their gaps and what doesn't show" {
  expect is_same("Ann Lee", each(" aNN  lee ", "Ann\u{a0}Lee", "A\u{200b}nn\tLee"))
  expect not is_same("Ann Lee", each("AnnLee", "Ann-Lee", "Ánn Lee", "\u{410}nn Lee"))
}

type LeftBehind = nothing | step | pass | pass_as_host | story | list | notebook

test "someone removed before the record began is a member if they left anything behind" {
  var db = circle_with([])
  (left, now) = (each(LeftBehind.all), first_of_march())
  db.people.put("ed", Person { name: "Ed", standing: :removed, joined: now })
  with_a_step = march().with_pass(:cut, "ed", "bo", now)
  match left {
    :nothing => db.rounds.put(1, march())
    :step => db.rounds.put(1, with_a_step)
    :pass => db.rounds.put(1, with_a_step.with_pass(:cut, "di", "ann", now))
    :pass_as_host => db.rounds.put(1, march().with_pass(:cut, "di", "ed", now))
    :story =>
      db.stories.put((1, "ed"), Story { title: "Thaw", link: "https://example.org/1", shared: now })
    :list => db.save_themes("ed", [])
    :notebook =>
      db.ideas.put(("ed", "1"), Private("ed", Prompt { text: "Snowed in", themes: ["au"] }))
  }

  expect is_in_use(db, "cy", "ED") == (left is not :nothing)
}

test "members who already share a name keep it, until one of them changes it" {
  var db = circle_with([])
  cy = fake_user("cy")
  _ = db.people.update("cy", it => { it.name = "ann" })
  expect on_arrival(db, "cy", "ann") == "ann"
  expect account.rename(cy, edit db, Edit.of(Name("ann"), "ann")) == "ann"
  expect account.rename(cy, edit db, Edit.of(Name("ann"), "Ann")) == "Ann"
  expect account.rename(cy, edit db, Edit.of(Name("Ann"), "Cy")) == "Cy"
  expect account.rename(cy, edit db, Edit.of(Name("Cy"), "Ann")) fails _
}

// ## A plain model of the names, which calls none of the server's code

table Wanted | typed: Name {
  ann        | "Ann"
  shouted    | "ANN"
  numbered   | "ann 2"
  longest    | "The forty characters of a very long name"
}

type Place = Int where 0 <= it < 3

// `move` gives them the next standing: it lets them in, removes them, or has a guest accept.
type Event = ask(Wanted) | invite(Wanted) | rename(Place, Wanted) | move(Place) | turn_away(Place)
type Events = List<Event> where it.size <= 20

type Stage = guest(code: Text) | asking | turned_away | present | removed

// `address` is the first part of their email address.
data Known { address: Text, name: Text, stage: Stage }

fn is_held(everyone: [Known], asker: Str, name: Str) -> Bool {
  everyone.any(it => {
    it.stage is :present | :removed
      and it.address != asker
      and it.name.lower_ascii() == name.lower_ascii()
  })
}

fn first_free(everyone: [Known], name: Str) -> Text {
  choices = [Text(name)] + List.filled_by(30, i => {
    "{name[..min(name.size, if i + 2 < 10 { 38 } else { 37 })]} {i + 2}"
  })

  copy (choices.first_where(it => not is_held(everyone, "", it)) else never)
}

// A Place counts back from the latest to arrive.
fn at(everyone: [Known], place: Place) -> Int { everyone.size - 1 - place % everyone.size }

fn act(edit everyone: List<Known>, host: TestClient, event: Event) {
  address: Text = "person{everyone.size}"
  match event {
    :ask(wanted) => {
      _ = newcomer(address, pen_name: wanted.typed)
      everyone.push(Known { address, name: wanted.typed, stage: :asking })
    }
    :invite(wanted) => {
      since = checkpoint()
      is_refused = host.send(Server.people.invite(wanted.typed, "{address}@example.com")) fails _
      expect is_refused == is_held(everyone, address, wanted.typed)
      if is_refused { return }
      stage = Stage.guest(mailed_code(address, since))
      everyone.push(Known { address, name: wanted.typed, stage })
    }
    :rename(place, wanted) => {
      who = at(everyone, place)
      if everyone[who].stage is not :present { return }
      is_refused = rename_to(signed_in(everyone[who].address), wanted.typed) fails _
      expect is_refused == is_held(everyone, everyone[who].address, wanted.typed)
      if not is_refused { everyone[who].name = wanted.typed }
    }
    :move(place) => {
      who = at(everyone, place)
      was = copy everyone[who]
      match was.stage {
        :guest(code) => anonymous().send(Server.reset.set_password(code, "a-password"))
        :present => host.send(Server.people.remove(id_of(host, was.address)))
        else => host.send(Server.people.let_in(id_of(host, was.address)))
      }

      if was.stage is not :present | :removed {
        everyone[who].name = first_free(everyone, was.name)
      }

      everyone[who].stage = if was.stage is :present { :removed } else { :present }
    }
    :turn_away(place) => {
      who = at(everyone, place)
      if everyone[who].stage is not :asking { return }
      host.send(Server.people.turn_away(id_of(host, everyone[who].address)))
      everyone[who].stage = :turned_away
    }
  }
}

test "the server agrees with a plain model of the names" (events: Events) with scenarios {
  set_time_limit(5m)
  play(() => {
    (host, _) = (signed_in("host"), joined("ann"))
    var everyone: List<Known> = [Known { address: "ann", name: "ann", stage: :present }]
    for event in events {
      act(edit everyone, host, event)
      listed = host.send(Server.people.list()).filter(it => not it.is_me)
      expect listed.map(it => (it.email, it.name)).sorted()
        == everyone.map(it => ("{it.address}@example.com", it.name)).sorted()
    }
  })
}
