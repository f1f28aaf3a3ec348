# Notes

## Open questions
There are none.

## Rules that always hold

### Who may see and do what
- **A visitor** can only sign in, ask to join or reset a password.
- **A newcomer** has an account but hasn't been let in. They see nothing of the circle, and change nothing in it.
- **A member** sees every round, the stories, who is in the circle and the likely turns. They change only their own name, themes, notebook and stories, and they can take a break or flag a prompt.
- **A host** is a member who also starts and calls off rounds, lets people in, removes them and makes other hosts. Only a member can be made a host, a host who is removed is no longer one, and no host can demote or remove themselves. Only hosts see email addresses, and when members were last active.
- Nobody comes into the circle but on the word of someone who is a host at that moment.
- Nobody else sees my list of themes or my notebook, not even a host. The circle sees all the lists merged, with no names or counts, though people may still guess in a small circle, or compare rounds as README.md says.

### Pen names
- No change leaves two members, present or removed, sharing a name that they didn't share before.
- Nobody outside the circle can find out which names it has. So asking to join is never refused for the name, and goes just as it would with a free one.

### Rounds
- Only a host starts a round or calls it off.
- Only one round is open at a time, and a month gets at most one winning prompt.
- Each step goes to the member who has gone longest without it, of those who have no other step in the round.
- Never having had a step counts as longer than any wait, so someone who has just joined is soon given a turn.
- Nobody takes two steps in one round. The offer is given out first, then the cut, then the pick. So a member who has gone longest without two steps gets the earlier one, and stays at the front of the line for the other.
- A host can sway the turns by starting or ending someone's break, removing them, letting them in or calling a round off, but never in secret. Everyone sees each of those, for good.
- Only the member whose step it is can take it. A host can't take it for them.
- A member can pass their step, and it goes to the next in line. A host can pass for them once the round has waited three days for them, or at once if they've been removed. The picker's three days only begin once they can pick.
- Exactly five different prompts are offered, exactly three of those five are kept, and the winner is one of those three.
- A new round rules out the themes of everyone who is in the circle, or was removed less than 30 days (720 hours) before it, and no others. Nothing shows that a removed member's list is among them.
- A prompt can't be offered if it's tagged with a theme that was on any of those lists when the round began. Later changes to a list count from the next round.
- Nobody picks until the round's reading time is over. The cut doesn't wait for it, and nor does a pass.
- A step that has been taken is never changed, and a round is never erased.

### Flags
- A flagged prompt never wins its round, and a flag is never undone.
- Nothing that the app shows, replies or mails tells anyone else who flagged a prompt, not even a host. Only I see how many flags I have left.
- A flag changes no step that was taken, and nobody's place in line.
- Any member can flag a prompt that's in the running in an open round: one of the five before the cut, or one of the three after. They name one of the round's ruled-out themes, which needn't be on their own list.
- A prompt is flagged at most once in a round, and each member has two flags a round. A refused flag isn't used up, and being removed and let back in gives none back.
- The cut keeps as few flagged prompts as it can. If three or more are unflagged it keeps no flagged one, and otherwise it keeps all the unflagged.
- If every prompt in the running is flagged, no step can be taken or passed, and a host has to call the round off.
- Calling off a round that can't go on changes nobody's likely turns. While it stays open, each member's next turns and the year ahead are already what they'd be if a host called it off.
- From then on, a flagged prompt counts as also tagged with that theme, whoever offers it, even if its round was called off.

### Themes
- Typing several themes on one line, or pasting a list with a theme on each line, protects a member exactly as adding them one at a time would.
- A line that's refused leaves the list as it was.
- A theme stays on a member's list until they remove it, and an offered prompt keeps every tag that it was sent with.
- An offer never drops a tag that the prompt has in the offerer's notebook. A direct call that leaves one off is refused, though it may respell tags, add some, or offer a prompt that isn't there.

### Last active
- A member's time never goes back, and nothing that someone else does changes it.
- It changes nobody's place in line, and nobody is put on a break or mailed because of it.
- Flagging a prompt, or changing a list of themes or a notebook, changes nobody's time, not even a host's own.

## Other rules that a user would notice

### Turns
- A step counts as had once it's taken. Whoever passes, or is still to act when a round is called off, keeps their place in line.
- Among members who have never had a step, it goes to whoever has gone longest without any step. If their last was in the same round, the one whose step came later goes first, and after that whoever joined first.
- Whoever passes sits out the rest of that round. A step can't be passed if nobody else is free.
- Everyone sees who passed, and whether a host did it. What else hosts have done to members is listed under Turns. Invitations, and newcomers who were turned away, aren't.
- A member on a break is given no new steps, but keeps any that they hold, their place in line and their list of themes. A host can also start or end someone's break.
- A round needs three members who aren't on a break. Hosts take turns like anyone else.
- The likely turns assume one round a month, with nobody joining, passing or taking a break.
- "Not in line" gives its reason: my break, or else that too few are taking turns. If both apply, it's my break.

### Months
- A round is for this month or the next, by the calendar in UTC. If this month or a later one already has its prompt, it's for the month after the latest that has one.
- A round that's called off leaves its month free.

### Themes and prompts
- Themes match whatever their capitals, spaces and punctuation, so "Non-con" rules out "noncon". Emoji and other symbols only count in a theme that has no letters or digits, and punctuation only in one that has nothing else. ™ and ℠ are punctuation, so "trauma" rules out "Trauma™". Different words for the same thing don't match, and the app relies on honest tags.
- A comma or a line break (a line feed, a carriage return or both) separates themes wherever they're entered, and nothing else does. README.md lists the commas. Empty parts, repeats and parts that are already on the list are dropped quietly, and the first spelling on a list stays.
- A line break that's pasted or dragged into a field for themes turns into a comma there. Pasting alone saves nothing.
- A list that was saved with two spellings that now match, such as "trauma" and "trauma™", keeps both, and each is removed by itself. A round shows them as one.
- A line with no theme in it is refused. In a direct call, each of a prompt's tags is such a line.
- A theme has up to 40 characters, once it's tidied. The limits count the themes that are left after the dropping. If one would be broken, nothing is saved, the message names it, and what was typed stays.
- At any width from 320 pixels, a theme wraps so that all of it can be read. It covers nothing, no button covers it, and the page doesn't scroll sideways. Only a field that it's being typed in scrolls instead.
- A prompt has up to 280 characters and one to six themes. A list has up to 50 themes, and a notebook up to 100 prompts.
- Two prompts are the same if they differ only in their tags, their capitals, the gaps between their words or characters that don't show, apart from the one under README.md's known bugs. A notebook can't have the same one twice either.
- An offer from the page goes through only if all five are in the notebook just as they were shown when "Offer these five" was pressed. Otherwise the message names each that has changed, in its old words, and the notebook, the note and the other ticks stay. A prompt that was changed and then put back counts as unchanged.
- Prompts that are offered leave the notebook. Any member can copy one into their own once it has lost, or its round has been called off.

### Flagging
- A member confirms a flag first. Everyone then sees "Flagged: spiders" on the prompt, for good, in the spelling that the round shows. The prompt keeps its text and tags.
- A prompt that's flagged after it was ticked stays ticked, and the page says why it can't be chosen. The note that's being typed stays too.
- While an open round rules out the theme that a prompt was flagged as, the same prompt is marked in every notebook, as one with that tag is. In a round that doesn't, it can be offered, and isn't flagged.
- When the last prompt in the running is flagged, whoever is a host then is mailed once, even the one who flagged it.

### Reading time
- A host who starts a round chooses none, 24 hours or 48 hours, and the page suggests 24. A round that was started without that choice has none.
- It runs from the offer, and everyone sees when it ends. Flagging stays open until the pick.
- As it begins, every member but the offerer and the cutter is mailed a link and how long they have, with no prompts. That gives the end in UTC, and is dropped if it's held up until then.
- "It's your turn" goes to whoever holds the pick once they can pick, and not before.

### Pen names
- A name is in use if another member, present or removed, has it. Names are compared as prompts are, so README.md's known bugs have two characters that let one pass for another. Being invited, asking to join or being turned away reserves nothing.
- Someone who was removed before the record under Turns began counts as a member if a round names them, or they have a story, a list or a notebook. Otherwise their name is free, and they get a number if it's been taken when they come back.
- Renaming yourself to a name in use, or inviting someone under one, is refused with "A member already has that name." Nothing is saved or mailed, and what was typed stays.
- Inviting an address that's taken is refused with "That email address already has an account.", whatever the name.
- Whoever first comes into the circle with a name in use, by any way, gets a space and the lowest number from 2 that makes it free. The name's end is cut to keep it to 40 characters. A member who is let back in keeps their name.
- Members who already share a name keep it until one of them changes it. Either can still change its capitals or gaps.

### People, stories and mail
- Someone who is invited is in the circle once they've chosen a password, if whoever last invited them is still a host. Anyone else waits for a host to let them in.
- Hosts see the whole name and address of everyone who is asking to join, at any width from 320 pixels.
- Someone who is removed is signed out and gets no steps. Their past turns and stories stay, and a host can let them back in.
- A removed member's 30 days run from their latest removal, and the dialog that confirms it mentions them. A removal from before the record under Turns began counts as long ago.
- Once a round has a winner, each member can link one story to it, at any time. A host can take a link down.
- Members are mailed as a step comes due for them, if they're in the circle then, and when a winner is picked. One setting turns off all the mail about rounds, including that about reading times and flags.

### The hosts' "Last active" column
- It gives the date and time, in the reader's zone, at which a member last took or passed a step, linked, edited or took down a story, or changed their pen name, break or mail setting. A host's hosting counts too, including invitations and roles.
- Signing in or out, a new password, reading, coming into the circle and a refused request don't count. Nor does a request that finds nothing to change, apart from giving a role.
- What a host does to a member, such as passing for them, counts for the host alone.
- A member who has done nothing that counts shows "Not yet". It's blank for someone who is only invited, or was turned away. It's also blank for someone who was removed before the record under Turns began, unless a round names them or they have a story.
- A removed member keeps their time, also once they're let back in.
- It sorts by time, with blanks and then "Not yet" before the earliest. The list opens sorted by name, and shows a new time without a reload.
- Of what was saved before this column was added, only the steps that members took and the passes that they made count.
