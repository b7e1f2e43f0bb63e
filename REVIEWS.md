# Reviews

## 2027-01-09, of be8dddb

I read the server and the page, and drove the built server over HTTP and from Chromium, with a mail relay that I could make fail. Ann is an analyst, Dev and Dan are developers, and Tess and Tom are testers.

- **Clearing:** at a phone's width, from two places, offline, and around a reload, Back and a closed tab.
- **The server:** a stranger, the wrong role, a repeated call, a kill and a restart, and 40 races of two clearings with two closings.
- **The editors:** the keyboard, impossible dates, rows that are added and removed, the comparison of wordings, and a draft through a reload, an outage and a sign-out.
- **Mail:** a relay that's down, and one that refuses one reader among several.
- **Size:** the largest round, and 2,000 rules, for which the first screen took about a second.

I saw no leaked secret, no lost answer, no panic, and no verdict that goes against NOTES.md. All three bugs are on the page.

### Bugs, worst first
1. **Enter in "Readers" opens the round, if the name isn't found.**
   - *Input:* Ann opens "Post a rule" and presses "Start from an example". In "Readers" she types "Tesa" for Tess, or the name of an invitee who hasn't accepted. The list says "No matches", and she presses Enter.
   - *Right:* she stays in the editor. Enter is how that field picks a name, and opening a round can't be undone.
   - *Seen:* round 1 opens at once, with nobody named and no due date, and nobody is mailed. Naming Tess is then refused with "This round opened with nobody named, and stays so." If she had already picked a developer and a tester, it opens without the reader whom she was typing, and with no word of that. A later round's editor does the same.
2. **"Close round 1?" doesn't warn of an answer that's cleared while it's showing.**
   - *Input:* Ann names Dev and Tess, and both finish. She presses "Close the round". While the question is showing, Dev clears case 2. Two seconds later she presses "Close it".
   - *Right:* she's told that Dev hasn't finished, and can still cancel. NOTES.md says "Before she closes a round, she's shown which of those haven't", and the question does say so if he clears before it opens.
   - *Seen:* the question has no warning, and the round closes as "Too few answers", with "Dev didn't finish". Its intended outcomes are now known, so she needs another round and a new case. The question is just as stale in a round with nobody named.
3. **Typing a reader's whole name and Enter can name someone else.**
   - *Input:* there's also a tester called Eve. Ann types "Eve" in "Readers" and presses Enter.
   - *Right:* Eve is picked, since she's the only person with that in her name.
   - *Seen:* the list is "Dan (developer)", "Dev (developer)" and "Eve (tester)", and Dan is picked. "Dev" picks Dan too. His chip shows, so Ann can put it right if she notices.

### For the owner to decide
I saw each of these. They're deliberate or could be, but they can hurt a user.
- **Two developers can pass a rule.** Tom brushes an outcome, clears it, becomes a developer, and finishes, as does Dev. The round is understood, with "1 tester answered every case", though no answer that's left was given by a tester. SPEC.md asks for one. This is the open question in NOTES.md.
- **A round can wait for nobody.** Ann names Dev and Tess, with no due date. Dev finishes, and Tess is excused. The round isn't ready to close, and is in nobody's "Waiting for you". The same happens if the last unfinished reader is disabled, and the rule's screen then lists him at "0 of 2" as if he could still answer.
- **A reader who's made an analyst can't clear an answer.** Dan brushes a wrong outcome and is promoted. His clearing is refused, his answer still counts, and the wording is barred, which is what clearing was meant to prevent.
- **"Done" leaves a note unsaved.** Tom types a note without pressing "Save note", and answers every case. The page says "All your answers are saved", and "Done" leaves with no warning. He only hears of it if he goes back to that rule.
- **Enter in an outcome or in "Area" opens the round too,** once the form is filled in. That's usual for a form, but this one can't be undone.
- **One space makes a new case.** After a round that was understood, Ann keeps the wording, changes "30 days" to "30days" in the only case, and intends the opposite outcome. The round opens. NOTES.md allows that for a situation, though not for a wording, and the top of README.md says that spacing is overlooked.
- **A misreading can vanish.** Both readers misread case 2. Ann changes the wording's full stop to "!", asks one other case in place of both, and the rule is understood. She can also post the misread wording unchanged as a new rule. And a reader who isn't waited for can clear a wrong answer, which leaves no trace in the results.
- **A reminder can reach someone who has finished,** if he finished while mail was down.
- **A half-written round's intended outcomes stay in the browser's storage** after Ann signs out. Another account's page doesn't show them, but the browser's console does.
