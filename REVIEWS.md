# Reviews

## 2027-01-09, of be8dddb

I read the server and the page, and drove the built server over HTTP and from Chromium, with a mail relay that I could make fail. Ann is an analyst, Dev and Dan are developers, and Tess and Tom are testers.

- **Clearing:** at a phone's width, from two places, offline, and around a reload, Back and a closed tab.
- **The server:** a stranger, the wrong role, a repeated call, a kill and a restart, and 40 races of two clearings with two closings.
- **The editors:** the keyboard, impossible dates, rows that are added and removed, the comparison of wordings, and a draft through a reload, an outage and a sign-out.
- **Mail:** a relay that's down, and one that refuses one reader among several.
- **Size:** the largest round, and 2,000 rules, for which the first screen took about a second.

I saw no leaked secret, no lost answer, no panic, and no verdict that goes against NOTES.md. All three bugs are on the page.

### Bugs, worst first
1. **Enter in "Readers" opens the round, if the name isn't found.**
   - *Input:* Ann opens "Post a rule" and presses "Start from an example". In "Readers" she types "Tesa" for Tess, or the name of an invitee who hasn't accepted. The list says "No matches", and she presses Enter.
   - *Right:* she stays in the editor. Enter is how that field picks a name, and opening a round can't be undone.
   - *Seen:* round 1 opens at once, with nobody named and no due date, and nobody is mailed. Naming Tess is then refused with "This round opened with nobody named, and stays so." If she had already picked a developer and a tester, it opens without the reader whom she was typing, and with no word of that. A later round's editor does the same.
2. **"Close round 1?" doesn't warn of an answer that's cleared while it's showing.**
   - *Input:* Ann names Dev and Tess, and both finish. She presses "Close the round". While the question is showing, Dev clears case 2. Two seconds later she presses "Close it".
   - *Right:* she's told that Dev hasn't finished, and can still cancel. NOTES.md says "Before she closes a round, she's shown which of those haven't", and the question does say so if he clears before it opens.
   - *Seen:* the question has no warning, and the round closes as "Too few answers", with "Dev didn't finish". Its intended outcomes are now known, so she needs another round and a new case. The question is just as stale in a round with nobody named.
3. **Typing a reader's whole name and Enter can name someone else.**
   - *Input:* there's also a tester called Eve. Ann types "Eve" in "Readers" and presses Enter.
   - *Right:* Eve is picked, since she's the only person with that in her name.
   - *Seen:* the list is "Dan (developer)", "Dev (developer)" and "Eve (tester)", and Dan is picked. "Dev" picks Dan too. His chip shows, so Ann can put it right if she notices.

### For the owner to decide
I saw each of these. They're deliberate or could be, but they can hurt a user.
- **Two developers can pass a rule.** Tom brushes an outcome, clears it, becomes a developer, and finishes, as does Dev. The round is understood, with "1 tester answered every case", though no answer that's left was given by a tester. SPEC.md asks for one. This is the open question in NOTES.md.
- **A round can wait for nobody.** Ann names Dev and Tess, with no due date. Dev finishes, and Tess is excused. The round isn't ready to close, and is in nobody's "Waiting for you". The same happens if the last unfinished reader is disabled, and the rule's screen then lists him at "0 of 2" as if he could still answer.
- **A reader who's made an analyst can't clear an answer.** Dan brushes a wrong outcome and is promoted. His clearing is refused, his answer still counts, and the wording is barred, which is what clearing was meant to prevent.
- **"Done" leaves a note unsaved.** Tom types a note without pressing "Save note", and answers every case. The page says "All your answers are saved", and "Done" leaves with no warning. He only hears of it if he goes back to that rule.
- **Enter in an outcome or in "Area" opens the round too,** once the form is filled in. That's usual for a form, but this one can't be undone.
- **One space makes a new case.** After a round that was understood, Ann keeps the wording, changes "30 days" to "30days" in the only case, and intends the opposite outcome. The round opens. NOTES.md allows that for a situation, though not for a wording, and the top of README.md says that spacing is overlooked.
- **A misreading can vanish.** Both readers misread case 2. Ann changes the wording's full stop to "!", asks one other case in place of both, and the rule is understood. She can also post the misread wording unchanged as a new rule. And a reader who isn't waited for can clear a wrong answer, which leaves no trace in the results.
- **A reminder can reach someone who has finished,** if he finished while mail was down.
- **A half-written round's intended outcomes stay in the browser's storage** after Ann signs out. Another account's page doesn't show them, but the browser's console does.

## 2027-01-09, of 463ab52

The code is as it was for the review above, so I looked where that one didn't, and didn't try its bugs again. I read the server and the page, and drove the built server over HTTP and from Chromium. The people are the same.

- **Accounts:** joining, changing a password, inviting an address that's taken, a disabled invitee, two admins who remove each other at once, a role that changes under an open screen, and one browser shared by two people.
- **The results as they're drawn:** 40 random rounds, with cleared answers and excused readers. Every verdict, table, split and highlight matched my own working. I also tried 110 named readers, 14 rounds, long names, and "Copy as tests" with text that looks like Gherkin.
- **The other screens:** searching and filtering the rules, the archive, handing over, "Name another", and a title, a note or a due date that's edited in two tabs.
- **Drafts and slow calls:** drafts of two rules and in two tabs, a draft whose round was opened elsewhere, double clicks, an answer that's changed while the first is held up, and a lost reply to "Open round 1".
- **Running it:** an upgrade from the data of 2a9efda under an open page, going back to that build, a data file cut short, mail that's set up late, and plain HTTP under a local name. The upgrade kept every answer and verdict. Going back and the short file each stopped the start, and said why.

I saw no leaked secret, no lost answer, no panic and no wrong verdict. There's one bug, on the page.

### Bugs
1. **One reader's long name hides everyone's answers in the results' table.**
   - *Input:* a developer is called "Christopher Featherstonehaugh (Northern Mutual Ltd)", which is 51 of the 100 characters that a name may have. He, Dev, Dan and Tess answer two cases, and Ann closes the round. She opens the results on a phone that's 390 pixels wide.
   - *Right:* she can see each reader's answers, if need be by scrolling the table sideways. NOTES.md says "Results show who chose what, by name."
   - *Seen:* the names fill the table and stay over it as it scrolls, so none of its 10 letters can be seen at any position. The cases below it show only initials, where Dev and Dan are the same green "D". A name of 100 characters hides all 10 in a window that's 1,280 pixels wide too. Anyone can give themselves such a name, and an admin can't change it.

### For the owner to decide
I saw each of these, and none is in the list above. They're deliberate or could be, but they can hurt a user.
- **The down arrow changes an answer.** Tess clicks the right outcome, and presses the down arrow to scroll on. The page stays where it is, and the next outcome is chosen and saved. Unless she notices, the round is misread and its wording is barred. That's how radio buttons work, but these save at once.
- **A round can contradict itself.** Ann gives two cases the same situation and outcomes, and intends "Accept" in one and "Reject" in the other. The round opens. Readers who answer both alike have then misread it, and the wording is barred. The same slip across two rounds is refused.
- **A reader can take another's name.** Dan misreads a case, and after the close renames himself "Dev". The closed results then have two rows of "Dev, Developer", one right and one wrong. "Readers" offers "Dev (developer)" twice, so Ann can't tell whom she's naming. NOTES.md allows it.
- **One click loses what an analyst has written.** "Remove" on a case asks nothing, and neither Ctrl+Z nor a reload brings it back. The "Discard" beside "You typed this earlier" erases the whole draft with no question, though the one at the foot of the form asks first.
- **Disabling an admin leaves his invitations working.** Bo invites his home address as an admin, and is disabled. He then opens the link, and is an admin again. NOTES.md says that admins are trusted. As it also says, one who invites herself as a developer and a tester can pass her own rule.
- **Disabling an invitee ends her link for good.** After "Enable" she's still listed as "Invited", but her link is refused and "Forgot your password?" mails nothing. Nothing tells the admin to invite her again.
- **On a phone, the editor shows about a dozen characters of each outcome.** Two that begin "Pay the claim" look the same, just where Ann marks the one that she intends, which can't be changed once the round is open.
- **On a phone, a later round's tab is off the screen.** A rule in round 4 opens with the tabs of its first rounds showing, marked "Misread", and not the one that's selected and open.
