// The three steps of a round, in order. `leaves` is how many prompts are left after each.
pub table Step | leaves: Int | title: Str | task: Str {
  offer        | 5           | "Offer"    | "offer five prompts"
  cut          | 3           | "Cut"      | "cut them to three"
  pick         | 1           | "Pick"     | "pick the winner"
}
