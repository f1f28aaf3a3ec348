# Reviews

These have been fixed since: bugs 1 and 2 of the first review, bugs 2 and 3 of the second, and the pasted list that became one theme. The owner has confirmed that flags, lists and notebooks don't count under "Last active". The other findings stand.

## 2027-01-09, of 4cc3662

I read the server and the page, called the built server directly, and ran scenes, some of them in Chromium at desktop and phone widths. I tried a stranger, odd numbers, names, links and themes in many scripts, five flags at once, two screens editing one prompt, a slow network, an outage while typing, restarts under other values of ADMIN_EMAIL, a mail relay that refuses two recipients, and 61 members of whom 55 had full lists (the slowest call took 0.3 s). I saw no panic, no wrong turn, and no query that gave away a list, a notebook, a flagger or a time of activity.

### Bugs, worst first

**1. A prompt that has just been tagged with a ruled-out theme is offered without that tag, and can win.**
- Input: Di lists `spiders`, and a round begins with Ann to offer. Ann ticks five prompts, one of them "Snowed in", tagged `fluff`, and presses "Offer these five". While it asks whether she's sure, she opens her notebook in a second tab, adds the tag `spiders` to "Snowed in" and saves. A minute later she presses "Yes, I'm sure" in the first tab.
- Right answer: nothing is offered, and she's told why. SPEC.md says that a prompt tagged with anyone's excluded theme can't be offered. Behind the question, that same tab already shows "Ruled out this round: spiders" and "4 of 5 chosen".
- What it did: it offered all five with no warning, and "Snowed in" had only `fluff`. The copy that had `spiders` left her notebook, so the tag is lost. Bo then kept the prompt, and Cy picked it. If the tag is added before she presses "Offer these five", the offer is rightly stopped.

**2. On a phone, a host can't see whose address is asking to join.**
- Input: `wren.harper@gmail.com` and `wren.harper@evil.example` both ask to join as "Wren". The host opens People on a screen that's 390 pixels wide.
- Right answer: each address can be read in full, as in the list below it. Anyone can ask under any pen name, so the address is all that a host has to go by, and whoever is let in sees every round and story.
- What it did: both rows read "Wren" and "wren.harper…", and look just the same. The address isn't anywhere else on the screen until they've been let in or turned away, and "Let in" doesn't ask first.

**3. Some characters that don't show get a member another's pen name.**
- Input: with an "Ann" in the circle, Bo renames himself `Ann` followed by U+2800 (a blank Braille cell). Cy renames herself U+202E (right-to-left override) followed by `nnA`.
- Right answer: Bo gets "A member already has that name.", since README.md says that names are compared without regard to characters that don't show. Cy's name shouldn't pass for Ann's, or change the app's own words.
- What it did: it accepted both. People shows three members called "Ann", and the year ahead has months in which "Ann" has all three steps. Cy's name also reverses the words after it for everyone, as in "eno kcip lliw Ann" on the round and "Host let ni Ann" on the hosts' record. Prompts have the first fault too: one offer had "It's in the web" twice, once with U+2800 at its end.

### For the owner to decide
I tried each of these gaps. They look deliberate, but could hurt someone.
- **A host can learn a new member's list.** Ed joined between two rounds and listed `miscarriage`, which was then the only difference between their ruled-out themes. A host can start and call off rounds at will, so needn't wait a month to compare.
- **A list can protect less than its owner thinks, with no warning.** `gore; blood` was saved as one theme, and a prompt tagged `gore` was then offered. `spiders` didn't stop `spider`.
- **Different themes can count as one.** Accents are ignored, which NOTES.md doesn't say, so the Vietnamese `máu` (blood) ruled out `màu` (color). `m/m` ruled out `m&m`, though fan fiction uses / for romance and & for friendship. `18+` was dropped quietly from a list that had `<18`.
- **Someone who joins during a round can't protect themselves in it.** Ed joined after it began and listed `war`. Five prompts tagged `war` were then offered, and he couldn't flag one as that. Once there's a winner, nobody can flag it or call the round off.
- **Flags are easy to misuse and to get round.** Three members flagged all five prompts, with nothing to check the theme, which ended the round and barred them from the next. But a full stop at the end got a flagged prompt offered again.
- **Whoever reads the server's log can tell who flagged,** and the host may well be that person. Each call is logged with its time and the caller's id, which the hosts' list of people also returns.
- **An invitation sways the turns off the record.** Ed was invited and got the pick in the next round, and Turns listed nothing.
- **A member who only flags and keeps a list and a notebook shows "Not yet"** under "Last active". That's the open question in NOTES.md.
- **Letters that look alike make another name.** `Аnn`, with a Cyrillic `А`, was accepted beside `Ann`.

## 2027-01-09, second review, of a476a60

The code hasn't changed since the review above, so its three bugs stand. I looked elsewhere:
- **Chromium against the built server,** at widths from 320 to 1440 pixels: double clicks, held keys, pasting, markup in prompts, long names and tags, and Back after signing out.
- **Scenes:** invitations that expire, are sent again or are withdrawn, removal and return during a round, a round called off under an open dialog, control characters in mail, and a page left open over a month's end.
- **The server:** two hosts demoting each other, two members taking one name, a pick racing a flag, a kill, a second server on the same data, and a data file cut short, which it refused to start on. In 240 rounds, each cast was the one forecast just before it, and the eight queries that I then timed took under 5 ms each.

I saw no panic, no lost data and no leak. I couldn't try README.md's `stet deploy docker` or its backups, since this machine lacks the tool that they need. The three new bugs are all small.

### Bugs, worst first

**1. A member who is let back in is never told that the round is waiting for them.**
- Input: a round begins with Ann to offer and Bo to cut. The host removes Bo, Ann offers ten minutes later, and the host lets Bo back in ten minutes after that. Bo has mail turned on.
- Right answer: Bo gets "It's your turn", as he does if he's never removed. He still holds the cut, and NOTES.md says that members are mailed when a step is waiting for them.
- What it did: he got no mail in the next 72 hours, while the round waited for him. By then the host could pass his step on. A picker who is out of the circle as the reading time ends isn't mailed on their return either.

**2. One long tag makes the prompts cover each other.**
- Input: one of the five is tagged `недопонимание между главными персонажами` ("a misunderstanding between the main characters"), which has the 40 characters allowed. It's kept and picked, and a member opens the round in a window that's 900 pixels wide.
- Right answer: every prompt can be read, since everyone is meant to watch the narrowing.
- What it did: every card in a column with that tag grew into the next column. "A letter arrives forty years late, and the wrong person opens it." lost words behind a card, two others were printed over each other, and the winner ran off the right edge. The columns also overlap at 1024 pixels, and a phone of 360 has to scroll sideways. A tag of 40 `w`s does it at 1280. With the everyday `alternate universe - canon divergence`, the cutter's flag button is drawn on top of the tag's words at 1024.

**3. While a round can't go on, the likely turns suppose that it will.**
- Input: in March, with the host on a break, Ann, Bo, Cy and Di are in their first round. Ann offers, Bo cuts, and all three that he kept are flagged. Cy, who was to pick, opens the first screen.
- Right answer: she isn't told that the pick is hers to take. NOTES.md says that no step of this round can be taken, and that calling it off leaves March free. Once it's called off, the app itself says that she offers in March, cuts in May and picks in June.
- What it did: under "You would have picked one" and "Can't go on", it said "Your next pick: This round. It's yours". It gave her next cut as April and her next offer as June, though the very next round gave her the offer. The year ahead left out March. This lasts until a host calls the round off.

### For the owner to decide
I tried each of these too. They look deliberate, but could hurt someone.
- **A list that's pasted with a theme on each line becomes one theme.** `needles`, `vomit` and `drowning` were saved as `needles vomit drowning`, with no warning. It's the same gap as `gore; blood` above, but someone who already keeps such a list is likely to meet it.
- **Someone who won't offer never gets to cut or pick.** Ann passed the offer in eight rounds running. Each time she was given it again and sat the round out, while her next cut kept moving a month or two ahead.
- **A member's three days run even when they can't act.** After the server had been off for five days, the host could pass for the picker within a minute of her being mailed. Bo was removed for 73 hours, and the host could pass for him as soon as he was back.
- **A theme can't be taken back once a round has begun with it.** Di took hers off her list, but it stayed on that round, and was among the suggestions for a member who joined later. The page doesn't say that it's kept for good.
- **Nobody can leave, or erase what's theirs afterwards.** Only a host can remove a member. Di then couldn't sign in to take her story's link down, and it stayed up under her pen name.
- **A pen name can be "You".** The app uses that word for the reader, so the year ahead shows "You" in two steps of one month, and only a tint tells them apart.
- **A prompt's line breaks aren't shown,** though its field takes them and a note's are. Three lines of dialogue ran together as one.
- **The archive's search only finds winners,** though its heading also promises "the ones that got away". `March` finds nothing either, while `2027-03`, which the page never shows, does.
