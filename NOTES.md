# Notes

## Open questions
None.

## Rules that must always hold

### Who may do what
| Person | May see | May do |
|-|-|-|
| A visitor | Nothing | Join, and sign in |
| Someone who is waiting for a role | Their own name | Change their name and password |
| A developer or a tester | Every rule and its cases, who is named and who has answered, their own answers, and closed rounds' results | Answer an open round |
| An analyst | The same, the intended outcomes of her own open rounds, and the names and roles of those who can be named | Post a rule. Close, reword, rename and archive her own. Name, excuse and remind their readers, and set their due dates |
| An admin | What an analyst sees, and everyone's email address | What an analyst does. Give roles, invite and disable people, close any round, and hand a rule over |

### Secrets
1. Until a round closes, nobody sees anyone else's answers, notes or marked words. That includes the analyst and the admins.
2. Until a round closes, nobody but the analyst who opened it sees its intended outcomes.

### Answers
3. Only developers and testers answer, each for themselves, and never in a round that they opened.
4. A reader counts once in a round, in the role that they had when they gave their first answer in it, even if they've since cleared it, or every answer. A note or a mark isn't an answer.
5. No answer is added, changed or removed after its round has closed.

### Rounds
6. Once a round has opened, its wording, its cases and its intended outcomes never change.
7. Only a rule's analyst opens its rounds, and only one is open at a time.
8. Only a rule's analyst or an admin closes a round. It stays closed, and its verdict never changes.
9. A wording that was misread is never asked again for that rule.
10. Every round after the first asks at least one situation that none of its rule's rounds has asked, whether or not anyone answered it.
11. No round opens with a case that offers what a reader chose for its situation, in any earlier round of the rule with the same wording, while the analyst intends another outcome. An outcome goes by its text, and not its position.

### Understanding
12. A rule counts as understood only when its latest round has closed, at least one developer and one tester answered every case in it, so did every named reader who wasn't excused, and every answer matches the analyst's. That includes the answers of people who didn't finish, weren't named or were excused.
13. A case is highlighted whenever all the developers, or all the testers, who answered it chose the same thing, and it isn't what the analyst intended.

### When an analyst leaves
14. A rule that's neither archived nor understood is waiting for every admin whenever its analyst is disabled, deleted, or neither an analyst nor an admin.

### Named readers and due dates
15. Only a developer or a tester who can sign in is named. A round opens with nobody named, and stays so, or with at least one of each role.
16. Only a rule's analyst names, excuses or reminds its readers, or sets, moves or removes a due date, and only while the round is open.
17. A reader stays named until they're excused, whatever becomes of their account. Excusing someone never removes an answer.
18. No due date is set to a day before today, by UTC, and nothing closes by itself.
19. A round's reminders are at least 24 hours apart.

### Mail about a round
20. Each mail goes to one named reader, who isn't excused and can sign in as a developer or a tester when it's sent.
21. No mail gives away an answer, an intended outcome, the verdict or someone else's address.
22. No request to answer is sent once its round has closed.

### Clearing an answer
23. Clearing takes away that one answer, and changes no other answer, note or marked word.
24. A cleared answer is never shown in the results, and never counts as right or wrong.

### Opening a round
25. No round opens in which two cases have the same situation, and either one offers what the other intends while itself intending something else. A round that an older build opened goes on as it is, and keeps its verdict.
26. A round opens only when its analyst presses its "Open round" button: by a click, a tap, or Enter or Space while it has the focus. Enter in a field of either editor never opens it.

### The results' table
27. No name hides an answer. From 360 pixels up, every answer can be scrolled into view beside its reader's whole name, and the page itself doesn't scroll sideways.

## Other rules that a user would notice
- Every case also offers "The wording doesn't say". That's an answer, and it never matches the analyst's. She can't list it as an outcome of her own.
- A choice is saved as soon as it's made, and can be changed or cleared until the round closes.
- Each case that a reader has answered offers "Clear my answer", which is saved at once, asks nothing and mails nobody. Clearing a case that has no answer changes nothing, and isn't an error while the round is open.
- Counts, "Waiting for you", "Ready to close", "Remind" and what a later round may intend all go by the answers that are left. With none left, a named reader shows at 0, and any other drops off the list of who has answered.
- A reader whose role changes after their first answer still counts in the role that they had then. So a tester who answers one case, becomes a developer and finishes, is the round's tester.
- While a round is open, the analyst sees who has answered how many cases, and nothing of what they chose.
- Results show who chose what, by name. Two people may have the same name, and anyone can change theirs.
- A long name wraps in the results, where it takes about half of the table's width at most. In the bar at the top, a person's own is cut short.
- One person can be "a whole role". A role is the developers, or the testers, who answered that case, and if there was only one, the highlight says so.
- A round has 1 to 12 cases, and a case has 2 to 6 outcomes, no two of which are the same.
- Two wordings, situations or outcomes are the same if they differ only in capitals, invisible characters, the width of a gap, or the curl of a quotation mark: ‘ and ’ count as ', and “ and ” as ". Any other visible change makes a text different, even a full stop.
- Adding or dropping a space isn't rewording either, even from "30days" to "30 days". So a misread wording is still refused if a fix only indents a clause, or capitalizes a defined term. It can be posted as a new rule.
- The page's comparison of two wordings shows every edit but the curl of a quotation mark, and draws those marks straight.
- A round may ask one situation twice, if both cases intend the same outcome, or neither offers what the other intends.
- A case may be repeated beside a new one, and it still counts. The editor warns the analyst of each, and tells her when none is new. While a round is open, the rule's earlier results are put away from everyone but her.
- The analyst may keep the wording and change what she intends for a case that nobody answered under it, or that no longer offers what they chose.
- A round that breaks several rules is refused for a misread wording first, then for a case that's badly filled in, then for two that contradict each other, then for one that was answered differently, and then for having no new case. After those come someone who can't be named, a role that isn't named, and a due date that has passed. The refusal names the first case that was answered differently, and the earliest such round for it. Of several pairs that contradict, it names the one with the lowest first number, and then the lowest second.
- Opening another round takes away "understood", which that round then has to earn.
- No rule is ever deleted. One with no open round can be archived, which takes it out of the counts, and it has to be restored before it's reworded.
- A half-written round is kept on the analyst's device, and not on the server. It stays in the browser's storage after she signs out, with its intended outcomes, though no other account's page shows it. So analysts shouldn't share browsers.
- Admins are trusted. Nothing stops one from inviting two addresses of her own, as a developer and a tester, and passing her own rule.
- A round with named readers is waiting for those of them who haven't finished and aren't excused. One with nobody named is waiting for every developer and tester, mails nobody, and has no "Remind".
- The analyst is told "Ready to close" once someone of each role has finished, and so has every named reader who isn't excused. Before she closes a round, she's shown which of those haven't, and any role in which nobody has finished. That warning follows the screen behind it for as long as the question is showing, and never stops her from closing. The results list them, and separately the excused.
- She may excuse anyone who's named, even the last of a role. Naming someone twice changes nothing, and naming an excused reader again mails them again.
- While a named reader has no answers, the rule's screen lists them in the role that they had when they were named.
- "Readers" lists everyone whose name and role have what's typed, whatever its capitals or accents. First come those whose whole name it is, compared as situations are, so that accents count. Then come those whose name contains it, and then the rest. Each group has its developers and then its testers, by name. Enter picks the first, unless the analyst has moved to another.
- The editor for a later round starts with the last round's named readers who weren't excused and can still be named, and with no due date.
- A reader's list has the earliest due date first, and undated rounds last. Once its day has ended, an open round says "Overdue" and is waiting for its analyst too. Unless it's ready to close, she's told to remind its readers or close it, or if nobody is named, to move its date or close it. Late answers count.
- Named readers are mailed on being named and at the close, and "Remind" mails those who haven't finished. A "Remind" that finds nobody to mail says so, and doesn't start the 24 hours. Moving a due date mails nobody.
- A mail has the rule's title, the round's number, any due date and a link, as they are when it's sent. While mail is down or isn't set up, it's kept and tried again, for as long as it's still wanted. One can arrive twice if the server stops just as the relay takes it.
- An admin can close any round, which then says who closed it, and can hand a rule to another analyst between rounds. If its analyst has left, the admins are told to close its round while that's open, and after that to hand it over.
- An invitee can be handed a rule, and hasn't left. If the invitation is deleted, the rule shows "No analyst".
- The answers of someone who has been disabled, or given another role, still count.
- A new build doesn't start if the saved rows contradict one another, as when a round is "understood" and its answers say otherwise. Its log says "the rows fit together" was broken.
