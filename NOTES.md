# Notes

## Rules that must always hold

### Who may do what
| Person | May see | May do |
|-|-|-|
| A visitor | Nothing | Join, and sign in |
| Someone who is waiting for a role | Their own name | Change their name and password |
| A developer or a tester | Every rule and its cases, who is named and who has answered, their own answers, and closed rounds' results | Answer an open round |
| An analyst | The same, the intended outcomes of her own open rounds, and the names and roles of those who can be named | Post a rule. Close, reword, rename and archive her own. Name, excuse and remind their readers, and set their due dates |
| An admin | What an analyst sees, and everyone's email address | What an analyst does. Give roles, invite and disable people, close any round, and hand a rule over |

### Secrets
1. Until a round closes, nobody sees anyone else's answers, notes or marked words. That includes the analyst and the admins.
2. Until a round closes, nobody but the analyst who opened it sees its intended outcomes. Meanwhile the rule's earlier results are put away from everyone but its analyst.

### Answers
3. Only developers and testers answer, each for themselves, and never in a round that they opened.
4. A reader counts once in a round, in the role that they had at their first answer in it, even if they've since changed roles or cleared every answer. A note or a mark isn't an answer.
5. An answer is saved as soon as it's chosen, and can be changed or cleared until its round closes. After that, none is added, changed or removed.
6. "Clear my answer" takes away that one answer, if there is one, and changes no other answer, note or marked word. It asks nothing and mails nobody. A cleared answer is never shown, and counts toward nothing: not the results, who has finished, or what a later round may intend.

### Rounds
7. Only a rule's analyst opens its rounds, and only one is open at a time.
8. A round opens only when she presses its "Open round" button: by a click, a tap, or Enter or Space while it has the focus. Enter in a field of either editor never opens it.
9. Once a round has opened, its wording, its cases and its intended outcomes never change.
10. Only a rule's analyst or an admin closes a round, and nothing closes by itself. It stays closed, and its verdict never changes.

### What a new round has to pass
Two situations or outcomes are the same if they differ only in capitals, invisible characters, the width of a gap, or the curl of a quotation mark: ‘ and ’ count as ', and “ and ” as ". Two wordings are also the same if spaces are added or dropped, as from "30days" to "30 days".

11. A wording that was misread is never asked again for that rule.
12. Two of a round's cases may have the same situation only if they intend the same outcome, or neither offers what the other intends.
13. No case offers what a reader chose for its situation, in any earlier round of the rule with the same wording, while the analyst intends another outcome. An outcome goes by its text, and not its position.
14. Every round asks at least one situation that none of its rule's earlier rounds asked, whether or not anyone answered it. A case that's repeated beside it still counts.

### Results
15. A rule counts as understood only when its latest round has closed, at least one developer and one tester answered every case in it, so did every named reader who wasn't excused, and every answer matches the analyst's. That includes the answers of people who didn't finish, weren't named, were excused, or have since been disabled or given another role.
16. A case is highlighted whenever all the developers, or all the testers, who answered it chose the same thing, and it isn't what the analyst intended. If that's only one person, the highlight says so.
17. The results show who chose what, by name, and no name hides an answer. A long one wraps, in about half of the table's width at most. From 360 pixels up, every answer can be scrolled into view beside its reader's whole name, and the page itself doesn't scroll sideways.

### When an analyst leaves
18. A rule that's neither archived nor understood is waiting for every admin whenever its analyst is disabled, deleted, or neither an analyst nor an admin. They're told to close its round while that's open, and after that to hand it over.

### Named readers and due dates
19. Only a developer or a tester who can sign in is named. A round opens with nobody named, and stays so, or with at least one of each role.
20. Only a rule's analyst names, excuses or reminds its readers, or sets, moves or removes a due date, and only while the round is open.
21. A reader stays named until they're excused, whatever becomes of their account. Anyone who's named can be excused, even the last of a role, and that never removes an answer.
22. No due date is set to a day before today, by UTC.
23. A round's reminders are at least 24 hours apart. A "Remind" that finds nobody to mail says so, and doesn't count.

### Mail about a round
24. Each mail goes to one named reader, who isn't excused and can sign in as a developer or a tester when it's sent.
25. No mail gives away an answer, an intended outcome, the verdict or someone else's address.
26. No request to answer is sent once its round has closed.

## Other rules that a user would notice

### Writing a round
- A round has 1 to 12 cases, and a case has 2 to 6 outcomes, no two of which are the same.
- Every case also offers "The wording doesn't say". That's an answer, and it never matches the analyst's. She can't list it as an outcome of her own.
- A round that breaks several rules is refused for a misread wording first, then for a case that's badly filled in, then for two that contradict each other, then for one that was answered differently, and then for having no new case. After those come someone who can't be named, a role that isn't named, and a due date that has passed. The refusal names the first case that was answered differently, and the earliest such round for it. Of several pairs that contradict, it names the one with the lowest first number, and then the lowest second.
- The editor for a later round starts with the last round's named readers who weren't excused and can still be named, and with no due date. It warns of each repeated case, and says when none is new.
- The comparison of two wordings shows every edit but the curl of a quotation mark, and draws those marks straight.
- "Readers" lists everyone whose name and role have what's typed, whatever its capitals or accents. First come those whose whole name it is, compared as situations are, so that accents count. Then come those whose name contains it, and then the rest. Enter picks the first, unless the analyst has moved to another.
- A half-written round is kept on the analyst's device, and not on the server. It stays in the browser's storage after she signs out, with its intended outcomes, though no other account's page shows it. So analysts shouldn't share browsers.

### While a round is open
- Readers are listed with the developers first and then the testers, each by name, in the results too. That's also the order within each of the groups in "Readers".
- A rule's screen shows how many cases each reader has answered. A named reader with no answers shows at 0, in the role that they had when they were named, and any other isn't listed.
- A round with named readers is waiting for those of them who haven't finished and aren't excused. One with nobody named is waiting for every developer and tester, mails nobody, and has no "Remind".
- A reader's list has the earliest due date first, and undated rounds last. Once its day has ended, an open round still takes answers, says "Overdue", and is waiting for its analyst too. Unless it's ready to close, she's told to remind its readers or close it, or if nobody is named, to move its date or close it.
- Named readers are mailed on being named and at the close, and "Remind" mails those who haven't finished. Excusing someone or changing a due date mails nobody. Naming someone twice changes nothing, and naming an excused reader again mails them again.
- A mail has the rule's title, the round's number, any due date and a link, as they are when it's sent. While mail is down or isn't set up, it's kept and tried again, for as long as it's still wanted. One can arrive twice if the server stops just as the relay takes it.

### Closing a round
- The analyst is told "Ready to close" once someone of each role has finished, and so has every named reader who isn't excused.
- "Close round 1?" says which of those readers haven't, and any role in which nobody has finished. It follows the screen behind it for as long as it's showing, and never stops the round from being closed.
- The results list the named readers who didn't finish, and separately the excused. They also say who closed the round.

### Rules and people
- No rule is ever deleted. One with no open round can be archived, which takes it out of the counts, and it has to be restored before it's reworded.
- A rule is handed over only between rounds. An invitee can be handed one, and hasn't left. If the invitation is deleted, the rule shows "No analyst".
- Two people may have the same name, and anyone can change theirs. In the bar at the top, a long one is cut short.
