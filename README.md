# Do We Read It Alike

This web app finds out whether an insurer's software team reads a rule the way that its analyst meant it. The analyst posts a rule with a few invented cases. Developers and testers each choose what it requires in every case, without seeing anyone else's answers. When she closes the round, everyone sees where readers split, and where a whole role agreed on something that she didn't intend. She rewords the rule and asks again until it's understood, and its cases can then be copied as acceptance tests.

Readers can also add notes, and mark the words that they found unclear. The analyst can name a round's readers, remind or excuse them, and set a due date. NOTES.md has the rules in full.

## Running it
You need Stet, and Node 22.15 or later. This starts the server, which saves its data in data/ and prints each mail instead of sending it:

    ADMIN_EMAIL=admin@example.com ADMIN_PASSWORD=correct-horse-battery stet run

Here is one round from start to finish. An admin can do all that an analyst can, so it takes three accounts.

1. Open http://127.0.0.1:8080, and sign in with that address and password.
2. Under "People", press "Invite someone". Invite Dev, at dev@example.com, as a developer, and then Tess, at tess@example.com, as a tester. The server prints a link for each.
3. Under "Rules", press "Post a rule", "Start from an example" and "Open round 1".
4. Open Dev's link in a private window, choose a password, and sign in as him. Open the rule under "Waiting for you", and answer A, B and C. Then do the same with Tess's link, and answer A, A and C.
5. Back in the admin's window, press "Close the round" and "Close it".

The results say:

    This wording wasn't read as intended
    1 developer answered every case
    1 tester answered every case
    5 of 6 answers matched the analyst's
    Case 2: The only developer who answered chose “Reject it as late”.

Dev counted the 30 days from when the pipe began to leak, and the analyst meant from when the damage was found. "Reword the rule" starts round 2.

## Finding your way around
The server is in src/, the page is in site/src/, and share/ has what both use. Start with src/state.stet for the data and its rules, src/access.stet for who may see and do what, and src/judging.stet for what the answers add up to. AGENTS.md has advice on changing them. These two commands check the proofs and run the tests:

    stet prove --thorough
    stet test --thorough --scripts

## What's proved
These hold for every request to the server. The proofs trust Stet's store and its sign-in, and say nothing of a call that panics. A reader counts as a developer or a tester by the role that they had at their first answer in the round.

- **Understanding.** The list of rules has every rule once, with its latest wording and status. A rule is "understood" exactly when its latest round has closed, a developer and a tester answered every case, so did every named reader who wasn't excused, and every answer matches the analyst's. A round closes as "misread" exactly when an answer doesn't match.
- **Results.** A closed round's results have its verdict, its intended outcomes, and every answer and note under its own case. A case is split exactly when two answers differ. It's highlighted exactly when all the developers, or all the testers, who answered it agree on something that wasn't intended.
- **Secrets.** While a round is open, the list of rules and the rule's screen tell a person nothing of its answers or intended outcomes, apart from their own, and who has answered how many cases in which role. Of the rule's earlier results, all but its analyst get only the verdicts. Whether an answer or a closing is accepted gives nothing away.
- **Saving.** A round is saved as it was posted, and an answer or a mark as it was made. No answer, note or mark changes another. Clearing takes away just that answer, which then has no say in the results.
- **Refusals.** Answering, clearing and closing are refused only if the person has no right to, if the round, case or outcome isn't there, or if the round has closed. Anyone who has a role can see every rule and round.
- **Who may change what.** Nobody answers for someone else, in their own round or after it has closed, or changes the role that a reader counts in. Only a rule's analyst opens its rounds, one at a time, and their wording, cases and intended outcomes never change. Only she names or excuses readers or sets a due date, and only while the round is open. Only she or an admin closes it, and only once.
- **New rounds.** No round opens that repeats its rule's misread wording, has two cases that contradict each other, goes against what a reader chose under the same wording, or has no new case. Rounds that an older build opened may break the last three.
- **Named readers.** Only developers and testers who can sign in are named, and a round opens with both roles named, or with nobody and stays so. Excusing someone stops the wait for them alone, and changes no answer. No due date is set in the past, and "Remind" is refused for 24 hours after the last recorded reminder.
- **Mail.** A mail about a round has one recipient, and the code that sends it can't read an answer or an intended outcome. It counts as still wanted exactly when its reader is named, isn't excused and can sign in as a developer or a tester, and it isn't a request to answer a closed round.
- **When an analyst leaves.** Given the accounts, the admins' list has exactly the rules that are neither archived nor understood, and whose analyst is deleted, disabled or no longer allowed to post.
- **The saved data fits together.** A rule's rounds run from 1 to its latest, every intended outcome and answer is one that its case offers, and a closed round is "understood" exactly when its answers say so. Most of the proofs above rest on this, so a new build checks it when it starts.

## What's only tested
- Everything on the page is only tested, including that it draws what it's sent. That only its button opens a round, and that no name hides an answer, are tried in Chromium alone.
- Tests check which wordings, situations and outcomes count as the same, and that no two of a case's choices look alike. The proofs take both on trust.
- Tests show that the other requests give no secret away, and that each role is refused what isn't for it. Nothing checks what could be learned from how long a reply takes.
- Tests show that a round which keeps the rules does open, and check the words and the order of its refusals.
- They cover what's waiting for each person, "Ready to close", "Overdue", the list of named readers, the order of names, the marked words in the results, and that a note is saved as it was typed.
- They cover which mails are made, what they say and whom they reach, that each reminder is recorded, and that unsent mail outlasts an outage or a crash.
- They cover accounts, archiving and handing over, and that only admins get the list of rules whose analyst has left, from up-to-date accounts. src/model.tests compares a rule's whole life with a plain model.
- They try calls that race, lost replies, stale screens, crashes and failing disks. The command above tries about ten orders of each race, and `stet test FILE --for 1m` tries far more.

## Known limits
A rule can pass without being read alike.
- The app can't tell whether a rewording or a new case is a real one. A full stop makes a wording new, and one space makes a situation new. A later round can leave out the case that was misread, and a misread wording can be posted again as a new rule.
- Admins are trusted. One can invite herself as a developer and a tester, and pass her own rule. And nothing stops readers from comparing notes outside the app.
- An analyst can excuse the reader whom the rule most needed, though the results say so. A reader who isn't waited for can clear an answer that showed a misreading, and the results don't say so.
- A tester who becomes a developer in mid-round can still count as its tester, so two developers can pass a rule.

These can catch someone out.
- A round with no due date can end up waiting for nobody, as when its only named tester is excused or disabled. A disabled reader is still listed as if he could answer.
- An answer that changes just as the analyst presses "Close it" can miss her warning.
- A reader who's made an analyst can no longer clear an answer, and it still counts.
- After a click on an outcome, the down arrow chooses and saves the next one instead of scrolling.
- "Done" leaves without a warning if a note hasn't been saved.
- "Remove" on a case, and the "Discard" beside "You typed this earlier", ask nothing and can't be undone.
- A reminder that waited while mail was down can reach someone who has since finished.
- Disabling an admin leaves his invitations working. Disabling an invitee ends her link even once she's enabled, so she has to be invited again.
- On a phone, the editor shows only the start of each outcome, and a later round's tab can be off the screen.

## Stet's parts that aren't used
- extra/sortable, since the order of a few cases has no bearing on the result.
- extra/panes, since the page scrolls as one, and the wording goes above the cases on a phone.
- combobox's SearchableSelect, for naming one more reader, since a team fits in a plain select. The editor has its MultiSelect.
- dialog's `confirm`, for "Close round 1?", since its words can't change while it's showing. That question is an AlertDialog.
- widgets/shortcuts, since radio buttons and tabs already have their keys.

## Putting it online
Stet's support for web pages is still experimental. For a hosting service, run `stet release --verify --target x86_64-linux-gnu` and then `stet deploy docker`, which adds a Dockerfile and out/backup. Ship everything in out/, and give it these settings.
- HOST=0.0.0.0 serves other machines, and PORT is 8080 by default. HOSTS lists the names that people call it by, separated by commas, such as notes.example.com or a router's nas.lan or nas.fritz.box. The server refuses any other, apart from an address or a local name such as localhost.
- STET_BEHIND_PROXY=https says that a proxy in front of it handles TLS. With no proxy, as on a local network, set it to `none`. Passwords and cookies then travel unencrypted.
- DATA is the folder that it saves in, which has to be on a disk that lasts. After the first start, set DATA_THERE=1, so that it won't start empty if that disk is missing. Back it up with `out/backup --from FOLDER --to NEW_FOLDER`, and never with cp.
- ADMIN_EMAIL and ADMIN_PASSWORD add an admin. Use an address that's yours, since its mail can reset the password. If no admin can sign in, a new address adds another.
- SMTP is the mail relay's HOST:PORT, and SMTP_LOGIN is user:password@HOST if it needs a login. MAIL_FROM is the sender's address, and SITE_URL is where a mail's links lead. Until those are set, mail to named readers is kept, and is sent afterwards if it's still wanted.

Anyone who can reach the server can create an account, and sees nothing until an admin gives them a role. A new build doesn't start if the saved rows contradict one another, and its log then says that "the rows fit together" was broken.
