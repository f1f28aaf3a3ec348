# Reviews

## 2027-01-09, of 4cc3662

I read the server and the page, called the built server directly, and ran scenes, some of them in Chromium at desktop and phone widths. I tried a stranger, odd numbers, names, links and themes in many scripts, five flags at once, two screens editing one prompt, a slow network, an outage while typing, restarts under other values of ADMIN_EMAIL, a mail relay that refuses two recipients, and 61 members of whom 55 had full lists (the slowest call took 0.3 s). I saw no panic, no wrong turn, and no query that gave away a list, a notebook, a flagger or a time of activity.

### Bugs, worst first

**1. A prompt that has just been tagged with a ruled-out theme is offered without that tag, and can win.**
- Input: Di lists `spiders`, and a round begins with Ann to offer. Ann ticks five prompts, one of them "Snowed in", tagged `fluff`, and presses "Offer these five". While it asks whether she's sure, she opens her notebook in a second tab, adds the tag `spiders` to "Snowed in" and saves. A minute later she presses "Yes, I'm sure" in the first tab.
- Right answer: nothing is offered, and she's told why. SPEC.md says that a prompt tagged with anyone's excluded theme can't be offered. Behind the question, that same tab already shows "Ruled out this round: spiders" and "4 of 5 chosen".
- What it did: it offered all five with no warning, and "Snowed in" had only `fluff`. The copy that had `spiders` left her notebook, so the tag is lost. Bo then kept the prompt, and Cy picked it. If the tag is added before she presses "Offer these five", the offer is rightly stopped.

**2. On a phone, a host can't see whose address is asking to join.**
- Input: `wren.harper@gmail.com` and `wren.harper@evil.example` both ask to join as "Wren". The host opens People on a screen that's 390 pixels wide.
- Right answer: each address can be read in full, as in the list below it. Anyone can ask under any pen name, so the address is all that a host has to go by, and whoever is let in sees every round and story.
- What it did: both rows read "Wren" and "wren.harper…", and look just the same. The address isn't anywhere else on the screen until they've been let in or turned away, and "Let in" doesn't ask first.

**3. Some characters that don't show get a member another's pen name.**
- Input: with an "Ann" in the circle, Bo renames himself `Ann` followed by U+2800 (a blank Braille cell). Cy renames herself U+202E (right-to-left override) followed by `nnA`.
- Right answer: Bo gets "A member already has that name.", since README.md says that names are compared without regard to characters that don't show. Cy's name shouldn't pass for Ann's, or change the app's own words.
- What it did: it accepted both. People shows three members called "Ann", and the year ahead has months in which "Ann" has all three steps. Cy's name also reverses the words after it for everyone, as in "eno kcip lliw Ann" on the round and "Host let ni Ann" on the hosts' record. Prompts have the first fault too: one offer had "It's in the web" twice, once with U+2800 at its end.

### For the owner to decide
I tried each of these gaps. They look deliberate, but could hurt someone.
- **A host can learn a new member's list.** Ed joined between two rounds and listed `miscarriage`, which was then the only difference between their ruled-out themes. A host can start and call off rounds at will, so needn't wait a month to compare.
- **A list can protect less than its owner thinks, with no warning.** `gore; blood` was saved as one theme, and a prompt tagged `gore` was then offered. `spiders` didn't stop `spider`.
- **Different themes can count as one.** Accents are ignored, which NOTES.md doesn't say, so the Vietnamese `máu` (blood) ruled out `màu` (color). `m/m` ruled out `m&m`, though fan fiction uses / for romance and & for friendship. `18+` was dropped quietly from a list that had `<18`.
- **Someone who joins during a round can't protect themselves in it.** Ed joined after it began and listed `war`. Five prompts tagged `war` were then offered, and he couldn't flag one as that. Once there's a winner, nobody can flag it or call the round off.
- **Flags are easy to misuse and to get round.** Three members flagged all five prompts, with nothing to check the theme, which ended the round and barred them from the next. But a full stop at the end got a flagged prompt offered again.
- **Whoever reads the server's log can tell who flagged,** and the host may well be that person. Each call is logged with its time and the caller's id, which the hosts' list of people also returns.
- **An invitation sways the turns off the record.** Ed was invited and got the pick in the next round, and Turns listed nothing.
- **A member who only flags and keeps a list and a notebook shows "Not yet"** under "Last active". That's the open question in NOTES.md.
- **Letters that look alike make another name.** `Аnn`, with a Cyrillic `А`, was accepted beside `Ann`.
