# Do We Read It Alike

A specification check for an insurer's software team. An analyst posts a rule with a few invented cases. Developers and testers each choose what the rule requires, and can clear an answer, add notes and mark the words that they found unclear. When she closes the round, everyone sees where readers split, and where a whole role agreed on something that she didn't intend. She rewords the rule and asks again, with at least one new case each time, until it's understood, and its cases can then be copied as acceptance tests.

She can name a round's readers, and give it a due date. Named readers are mailed, she can remind or excuse them, and the round isn't understood until all who aren't excused have finished.

The app can't tell whether a rewording or a new case is a real one. It overlooks capitals, spacing, invisible characters and curled quotation marks, but any other visible change makes a text different, even a full stop.

    ADMIN_EMAIL=you@example.com ADMIN_PASSWORD=… stet run --watch    # http://127.0.0.1:8081
    stet prove --thorough
    stet test --thorough --scripts

Sign in as the admin, and invite a developer and a tester on the People screen. `stet run` prints the mail. Anyone can also join by themselves, and then sees nothing until an admin gives them a role. Admins post rules as analysts do, and can demote or disable each other. "Post a rule" has an example to start from. It needs Node 22.15 or later.

NOTES.md has the rules. In src/, start with state.stet (the data), access.stet (who may see and do what) and judging.stet (what the answers add up to). on_record.stet has the words that the claims use, and src/proofs/ has their lemmas. The page is in site/src/, and share/ has what both use.

## What's proved
The proofs are about the server. They trust Stet's store and its sign-in, and say nothing of a call that panics.

- **Understanding.** The first screen is sent every rule once, with the wording and status of its last round. That status is "understood" exactly when the round has closed, a developer and a tester answered every case in it, so did every named reader who wasn't excused, and every answer in it matches the analyst's. A round closes as misread exactly when one of its answers doesn't match.
- **The findings.** A closed round's results have its own verdict and intended outcomes, and each case has all of that round's choices and notes for it, and no others. A case is called split exactly when two of its answers differ, and highlighted exactly when all of a role's agree on something that wasn't intended. Answers are compared by their position in the case. That no two of a case's choices look alike is only tested, as are the order of the names and adding up the marked words.
- **Secrets.** Of an open round's secrets, a person is sent who has answered how many cases, their own sheet, and the intended outcomes if they opened it. Whatever else those secrets are, the list of rules and a rule's screen get the same reply or refusal (src/privacy.stet). So too for earlier results, while they're put away. No route can look inside a private row, except through the functions that src/main.stet lists. Whether a choice or a Close is accepted doesn't depend on a secret, and a Close that's refused hasn't looked at the verdict. That the other routes give nothing away is only tested, and how long a reply takes isn't checked at all.
- **What's sent is what's saved.** A round is saved with the wording, cases, intended outcomes, readers and due date that were posted. A choice or a mark is saved as it was made. No choice, note or mark changes any other. That a note has the text that was typed is only tested. A choice, a Close and those two screens are refused only for a missing right, something that isn't there, or a round that has closed.
- **Clearing an answer** takes away that one answer, and changes no other answer, note or marked word, nor the role that its reader counts in. The round is then left with no answer of theirs to that case, for its findings or its verdict to use. Clearing a case that has no answer changes no row. A clearing is refused only for a missing right, a case that isn't there, or a round that has closed. That it mails nobody is only tested.
- **No route can** change an opened round or its intended outcomes, change an answer after its round has closed, answer for someone else or in one's own round, count a reader in any role but the one that they had at their first answer, open a round of someone else's rule or a second one at once, close a round twice or as anyone but the rule's analyst or an admin, or ask a misread wording again. Which wordings count as the same is only tested. These are also checked on every change.
- **Later rounds.** No route can open a round unless it has a situation that none of its rule's rounds has asked. Nor can one open a round with a case that offers what a reader chose for that situation, in a closed round of the rule with the same wording, while another outcome is intended. The search for such a case finds the first, and its earliest round. Both rules are also checked on every change, and neither applies to rounds that an older build opened. Which texts count as the same is only tested, as are the refusals' words and order, and that a round which keeps these rules does open.
- **Named readers and due dates.** No route can name or excuse a reader, or change a due date, after the round has closed or as anyone but the rule's analyst. Nor can one drop a named reader, name one in a round that opened with nobody named, or set a date that has passed. These are also checked on every change. Opening a round and naming another reader accept only developers and testers who can sign in, and a round that opens with names has both roles. Naming someone twice changes no row. Excusing someone stops the wait for them alone, and changes no answer. A reminder is refused for 24 hours after the last that was recorded. Whom it mails is only tested, as is the list of named readers on a rule's screen.
- **Mail to readers.** Given the rows and the accounts, a saved mail is still wanted exactly when its reader is named, isn't excused and can sign in as a developer or a tester, and it either tells of the close or its round is open. It's written from that reader's address, the rule's title and the due date, and has one recipient. The code that sends it can't look inside an answer or an intended outcome. Which mails are saved, their words, that they don't tell the verdict, and that just the wanted ones go, each to its reader, are only tested.
- **When an analyst leaves.** Given the accounts, the admins' list of such rules has exactly those that are neither archived nor understood, and whose analyst is deleted, disabled or no longer an analyst or an admin. Each is to be closed if its round is open, and otherwise handed over. That it's given the current accounts, and that only admins get it, is only tested.
- **The rows fit together** (src/soundness.stet). A rule's rounds run from 1 to its latest, every intended outcome and answer is one that its case offers, and a closed round is "understood" just if its answers say so. Most of the proofs above rest on this. It's proved of every route, and rows that another build saved are checked when the server starts.

## What's only tested
- That nobody's replies differ when a secret does, on every route but Close, in a first round, a later one and after a handover.
- That each role is refused what isn't for it, that the other allowed calls succeed, and the rules about archiving and whom a rule can be handed to. src/model.tests compares a rule's whole life with a plain model.
- What else is waiting for each person and in what order, "Ready to close", "Overdue", "No analyst", accounts and their mail.
- That unsent mail outlasts an outage, a crash and a restart.
- Calls that race one another, lost replies, stale screens, crashes and failing disks. The gate tries about ten orders of each race, and `stet test FILE --for 1m` tries thousands.
- Everything on the page, including that it draws what it's sent.

"Understood" is proved of the last round's answers alone. A rule can still pass without being read alike, if a rewording, a new case or a changed outcome is only a token one, or an admin answers from accounts of her own. An analyst can excuse the very reader whom the rule most needed, though the results then say so. A reader who isn't waited for can clear an answer that showed a real misreading, and the results don't say so. And nothing stops readers from comparing notes outside the app.

## Stet's parts that aren't used
- extra/sortable, since the order of a few cases has no bearing on the result.
- extra/panes, since the page scrolls as one, and the wording goes above the cases on a phone.
- combobox's SearchableSelect, for naming one more reader, since a team fits in a plain select. The editor has its MultiSelect.
- widgets/shortcuts, since radio buttons and tabs already have their keys.

## Putting it online
Stet's pages are experimental, and `stet doc KNOWN.pages` lists their known bugs.

For a hosting service, run `stet release --verify --target x86_64-linux-gnu` and then `stet deploy docker`, which adds a Dockerfile and out/backup. Ship everything in out/, and give it these settings. `stet doc DEPLOY BACKUPS` has the rest.
- HOST=0.0.0.0 serves other machines, and PORT is 8080 by default. HOSTS lists the names that people call it by, separated by commas, such as notes.example.com or a router's nas.lan or nas.fritz.box. The server refuses any other, apart from an address or a local name such as localhost.
- STET_BEHIND_PROXY=https says that a proxy in front of it handles TLS. With no proxy, as on a local network, set it to `none`. Passwords and cookies then travel unencrypted.
- DATA is the folder that it saves in, which has to be on a disk that lasts. After the first start, set DATA_THERE=1, so that it won't start empty if that disk is missing. Back it up with `out/backup --from FOLDER --to NEW_FOLDER`, and never with cp.
- ADMIN_EMAIL and ADMIN_PASSWORD add an admin. Use an address that's yours, since its mail can reset the password. If no admin can sign in, a new address adds another.
- SMTP is the mail relay's HOST:PORT, and SMTP_LOGIN is user:password@HOST if it needs a login. MAIL_FROM is the sender's address, and SITE_URL is where a mail's links lead. Until those are set, mail to named readers is kept, and is sent afterwards if it's still wanted.
