# Notes
Under each subject, **Always** has the rules that must always hold, and the rest are those that a user would also notice. SPEC.md has the idea, and README.md has the limits and the known bugs.

## Open questions
There are none.

## Who may see and do what
**Always**
- A *visitor* can only sign in, ask to join or reset a password.
- A *newcomer* has an account but hasn't been let in. They see nothing of the circle, and change nothing in it.
- A *member* sees every round, the stories, who is in the circle and the likely turns. They change only their own name, mail setting, themes, notebook and stories, and they can take a break or flag a prompt.
- A *host* is a member who also starts and calls off rounds, lets people in, removes them and makes other hosts. Only hosts see email addresses, and when members were last active.
- Only a member can be made a host, a host who is removed is no longer one, and no host can demote or remove themselves.
- Nobody comes into the circle but on the word of someone who is a host at that moment.
- Nobody else sees my list of themes or my notebook, not even a host. The circle sees all the lists merged, with no names or counts.

**Also**
- Someone who is invited is in the circle once they've chosen a password, if whoever last invited them is still a host. Anyone else waits for a host to let them in.
- Inviting an address that's taken is refused with "That email address already has an account.", whatever the name.
- Hosts see the whole name and address of everyone who is asking to join, at any width from 320 pixels.
- Someone who is removed is signed out and gets no steps. Their past turns and stories stay, and a host can let them back in.

## Pen names
**Always**
- No change leaves two members, present or removed, sharing a name that they didn't share before.
- Nobody outside the circle can find out which names it has. So asking to join is never refused for the name, and goes just as it would with a free one.

**Also**
- Names are compared by their wording, as prompts are. So one can pass for another by way of U+2800 or U+202E, which is a known bug.
- Being invited, asking to join or being turned away reserves no name.
- Renaming yourself to a name in use, or inviting someone under one, is refused with "A member already has that name." Nothing is saved or mailed, and what was typed stays.
- Whoever first comes into the circle with a name in use, by any way, gets a space and the lowest number from 2 that makes it free. The name's end is cut to keep it to 40 characters. A member who is let back in keeps their name.
- Someone who was removed before the record under Turns began counts as a member if a round names them, or they have a story, a list or a notebook. Otherwise their name is free, and they get a number if it's been taken when they come back.
- Members who already share a name keep it until one of them changes it. Either can still change its capitals or gaps.

## Rounds
**Always**
- Only a host starts a round or calls it off.
- Only one round is open at a time, and a month gets at most one winning prompt.
- Exactly five different prompts are offered, exactly three of those five are kept, and the winner is one of those three.
- Only the member whose step it is can take it. A host can't take it for them.
- Nobody picks until the round's reading time is over. The cut doesn't wait for it, and nor does a pass.
- A step that has been taken is never changed, and a round is never erased.

**Also**
- A round needs three members who aren't on a break. Hosts take turns like anyone else.
- A round is for this month or the next, by the calendar in UTC. If this month or a later one already has its prompt, it's for the month after the latest that has one. A round that's called off leaves its month free.
- A host chooses a reading time of none, 24 hours or 48 hours, and the page suggests 24. A round that was started without that choice has none. It runs from the offer, and everyone sees when it ends.
- Once a round has a winner, each member can link one story to it, at any time. A host can take a link down.

## Turns
**Always**
- Each step goes to the member who has gone longest without it, of those who have no other step in the round. Never having had a step counts as longer than any wait.
- Nobody takes two steps in one round. The offer is given out first, then the cut, then the pick. So a member who has gone longest without two steps gets the earlier one, and stays at the front of the line for the other.
- A member can pass their step, and it goes to the next in line. A host can pass for them once the round has waited three days for them, or at once if they've been removed. The picker's three days only begin once they can pick.
- A host can sway the turns by starting or ending someone's break, removing them, letting them in or calling a round off, but never in secret. Everyone sees each of those, for good.

**Also**
- A step counts as had once it's taken. Whoever passes, or is still to act when a round is called off, keeps their place in line.
- Among members who have never had a step, it goes to whoever has gone longest without any step. If their last was in the same round, the one whose step came later goes first, and after that whoever joined first.
- Whoever passes sits out the rest of that round. A step can't be passed if nobody else is free.
- Everyone sees who passed, and whether a host did it. What else hosts have done to members is on the record under Turns. Newcomers who were turned away aren't.
- A member on a break is given no new steps, but keeps any that they hold, their place in line and their list of themes.
- The likely turns assume one round a month, with nobody joining, passing or taking a break.
- "Not in line" gives its reason: my break, or else that too few are taking turns. If both apply, it's my break.

## Themes
**Always**
- A new round rules out the themes of everyone who is in the circle, or was removed less than 30 days (720 hours) before it, and no others. Nothing shows that a removed member's list is among them.
- A prompt can't be offered if it's tagged with a theme that its round rules out. Later changes to a list count from the next round.
- Entering several themes at once, with commas or line breaks between them, protects a member exactly as adding them one at a time would. If they're refused, the list stays as it was.
- A theme stays on a member's list until they remove it.

**Also**
- Themes match whatever their capitals, accents, spaces and punctuation, so "Non-con" rules out "noncon". Emoji and other symbols only count in a theme that has no letters or digits, and punctuation only in one that has nothing else.
- Themes are separated in the same way on a list and on a prompt, from the page or by a direct call. A line break is a line feed, a carriage return or both. One that's pasted or dragged into a field for themes turns into a comma there.
- Empty parts, repeats and themes that are already on the list are dropped quietly, and the first spelling on a list stays. Input with no theme in it is refused, and in a direct call each of a prompt's tags is such an input.
- A theme has up to 40 characters once it's tidied, and a list has up to 50 themes. The limits count what's left after the dropping. If one would be broken, the message names it, and what was typed stays.
- A list that was saved with two spellings that now match, such as "trauma" and "trauma™", keeps both, and each is removed by itself. A round shows them as one.
- A removed member's 30 days run from their latest removal, and the dialog that confirms it mentions them. A removal from before the record under Turns began counts as long ago.
- At any width from 320 pixels, a theme wraps so that all of it can be read. It covers nothing, no button covers it, and the page doesn't scroll sideways. Only a field that it's being typed in scrolls instead.

## Prompts and notebooks
**Always**
- An offered prompt keeps every tag that it was sent with, and every tag that it has in the offerer's notebook. A direct call that leaves one off is refused, though it may respell tags, add some, or offer a prompt that isn't there.

**Also**
- A prompt has up to 280 characters and one to six themes. A notebook has up to 100 prompts, and none twice.
- Two prompts are the same if their wording is, whatever their tags. Wording leaves out capitals, the gaps between words, and most characters that don't show. U+2800 still counts, which is a known bug.
- An offer from the page goes through only if all five are in the notebook just as they were shown when "Offer these five" was pressed. Otherwise the message names each that has changed, in its old words, and the notebook, the note and the other ticks stay. A prompt that was changed and then put back counts as unchanged.
- Prompts that are offered leave the notebook. Any member can copy one into their own once it has lost, or its round has been called off.

## Flags
**Always**
- Any member can flag a prompt that's in the running in an open round: one of the five before the cut, or one of the three after. They name one of the round's ruled-out themes, which needn't be on their own list.
- A prompt is flagged at most once in a round, and each member has two flags a round. A refused flag isn't used up, and being removed and let back in gives none back.
- A flagged prompt never wins its round. From then on it counts as also tagged with that theme, whoever offers it, even if its round was called off.
- A flag is never undone. It changes no step that was taken, and nobody's place in line.
- Nothing that the app shows, replies or mails tells anyone else who flagged a prompt, not even a host. Only I see how many flags I have left.
- The cut keeps as few flagged prompts as it can. If three or more are unflagged it keeps no flagged one, and otherwise it keeps all the unflagged.
- If every prompt in the running is flagged, no step can be taken or passed, and a host has to call the round off. Until then, everyone's likely turns are already what they'll be once it has been.

**Also**
- A member confirms a flag first. Everyone then sees "Flagged: spiders" on the prompt, beside its own tags, in the spelling that the round shows.
- A prompt that's flagged after it was ticked stays ticked, and the page says why it can't be chosen. The note that's being typed stays too.
- While an open round rules out the theme that a prompt was flagged as, the same prompt is marked in every notebook, as one with that tag is. In a round that doesn't, it can be offered, and isn't flagged.

## Last active
**Always**
- A member's time never goes back, and nothing that someone else does changes it, not even removing them. What a host does to a member, such as passing for them, counts for the host alone.
- Flagging a prompt, or changing a list of themes or a notebook, changes nobody's time, not even a host's own.
- It changes nobody's place in line, and nobody is put on a break or mailed because of it.

**Also**
- It gives the date and time, in the reader's zone, at which a member last took or passed a step, linked, edited or took down a story, or changed their pen name, break or mail setting. A host's hosting counts too, including invitations and roles.
- Signing in or out, a new password, reading, coming into the circle and a refused request don't count. Nor does a request that finds nothing to change, apart from giving a role.
- A member who has done nothing that counts shows "Not yet". It's blank for someone who is only invited, or was turned away. It's also blank for someone who was removed before the record under Turns began, unless a round names them or they have a story.
- It sorts by time, with blanks and then "Not yet" before the earliest, and shows a new time without a reload.
- Of what was saved before this column was added, only the steps that members took and the passes that they made count.

## Mail about rounds
- "It's your turn" goes to whoever holds a step as it comes due, and for the pick, not until the reading time is over. Someone who is out of the circle just then never gets it, which is a known bug.
- As a reading time begins, every member but the offerer and the cutter is mailed a link and how long they have, with no prompts. That gives the end in UTC, and is dropped if it's held up until then.
- When the last prompt in the running is flagged, whoever is a host then is mailed once, even the one who flagged it.
- Every member is mailed when a winner is picked.
- One setting turns off all of this mail.
