// What's saved about each person who has an account.

// A form shows the message that follows a `where`.
pub type Name = Text
  where not it.is_blank() and it.char_count() <= 40, "Enter a name of up to 40 characters."

pub type Standing =
  | invited  // They're in once they've chosen a password, if whoever invited them is still a host.
  | waiting  // A host has yet to let them in.
  | active
  | on_break
  | removed

pub data Person {
  name: Name,
  standing: Standing,
  joined: Moment,  // when they were let in, or until then, when their account was made
  wants_mail: Bool = true,
  invited_by: Text? = none,  // the host who last sent them an invitation
}

// A host's change to a member's standing. It can sway the turns, so everyone gets to see it.
pub data HostAction { by: Text, member: Text, was: Standing, now: Standing, at: Moment }

pub fn Standing.is_in_circle(self) -> Bool { self is :active | :on_break }

pub fn Person.with_break(self, is_on_break: Bool) -> Person {
  Person { ..self, standing: if is_on_break { :on_break } else { :active } }
}
