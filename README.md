# Do We Read It Alike

A specification check for an insurer's software team. An analyst posts a rule with a few invented cases. Developers and testers each choose what the rule requires, and can clear an answer, add notes and mark the words that they found unclear. When she closes the round, everyone sees where readers split, and where a whole role agreed on something that she didn't intend. She rewords the rule and asks again, with at least one new case each time, until it's understood, and its cases can then be copied as acceptance tests.

She can name a round's readers, and give it a due date. Named readers are mailed, she can remind or excuse them, and the round isn't understood until all who aren't excused have finished.

"Close round 1?" warns her if too few have finished, and follows the answers while it's showing. Closing is never refused for that, so a change at the last moment can still be missed.

The app can't tell whether a rewording or a new case is a real one. It overlooks capitals, spacing, invisible characters and curled quotation marks, but any other visible change makes a text different, even a full stop.

    ADMIN_EMAIL=you@example.com ADMIN_PASSWORD=… stet run --watch    # http://127.0.0.1:8081
    stet prove --thorough
    stet test --thorough --scripts

Sign in as the admin, and invite a developer and a tester on the People screen. `stet run` prints the mail. Anyone can also join by themselves, and then sees nothing until an admin gives them a role. Admins post rules as analysts do, and can demote or disable each other. "Post a rule" has an example to start from. It needs Node 22.15 or later.

NOTES.md has the rules. In src/, start with state.stet (the data), access.stet (who may see and do what) and judging.stet (what the answers add up to). on_record.stet has the words that the claims use, and src/proofs/ has their lemmas. The page is in site/src/, and share/ has what both use.

## What's proved
The proofs are about the server. They trust Stet's store and its sign-in, and say nothing of a call that panics. Two things apply throughout:
- In a round's results, a reader counts as a developer or a tester by the role that they had at their first answer in it, even if they've since cleared it or changed roles.
- Which wordings, situations and outcomes count as the same is only tested.

These are the rules.
- **Understanding.** The list of rules has every rule once, with the wording and status of its last round. A rule is "understood" exactly when all of these are true of that round:
  - It has closed.
  - A developer and a tester answered every case, and so did every named reader who wasn't excused.
  - Every answer matches the analyst's. A round closes as "misread" exactly when one doesn't.
- **The findings.** A closed round's results have its verdict, its intended outcomes, and all of its answers and notes, each under its own case. A case is called split exactly when two of its answers differ. It's highlighted exactly when all the developers, or all the testers, who answered it agree on something that wasn't intended. The marked words in the results are only tested, as is the order of the names.
- **Secrets.** While a round is open, a person is sent who has answered how many cases, their own answers, notes and marks, and the intended outcomes if they opened the round. Nothing else about its answers or intended outcomes affects what the list of rules or a rule's screen is sent (src/privacy.stet). The rule's earlier results are hidden in the same way from all but its analyst, apart from their verdicts. Nobody can learn a secret from whether an answer or "Close the round" is accepted. That the other requests give nothing away is only tested, and how long a reply takes isn't checked at all.
- **What's sent is what's saved.** A round is saved with the wording, cases, intended outcomes, readers and due date that were posted. An answer or a mark is saved as it was made, and no answer, note or mark changes any other. That a note has the text that was typed is only tested.
- **Clearing an answer** takes away that one answer, so that it has no say in the findings or the verdict. It changes no other answer, note or marked word. Clearing a case that has no answer changes nothing. That it mails nobody is only tested.
- **Refusals.** Answering, clearing and closing are refused only if the person has no right to, if the round, case or outcome isn't there, or if the round has closed. Anyone who has a role can see the list of rules, and each round's screen.
- **No request can** do any of these, and every change is checked for them as well:
  - Change a round's wording, cases or intended outcomes.
  - Answer for someone else, in one's own round, or after the round has closed.
  - Change the role that a reader counts in.
  - Open a round of someone else's rule, or while another of its rounds is open.
  - Close a round twice, or as anyone but the rule's analyst or an admin.
  - Name or excuse a reader, or change a due date, after the round has closed or as anyone but the rule's analyst.
  - Drop a named reader, name one in a round that opened with nobody named, or set a date that has passed.
- **Contradictions.** No round opens with two cases that have the same situation, if one offers what the other intends while itself intending something else. Every change is checked for that too, but rounds that an older build opened may have such cases. The refusal's words, the pair that it names and its place among the others are only tested, as is that a round with other repeats does open.
- **Later rounds.** A wording that was misread is never asked again for that rule, though it can be posted as a new rule. Every round asks a situation that's new to its rule. And once a reader has chosen an outcome for a situation, no later round with the same wording offers that outcome there while intending another. Rounds that an older build opened may break the last two. The words and order of these refusals are only tested, as is that a round which keeps the rules does open.
- **Named readers.** Only developers and testers who can sign in are named, and a round that opens with names has both roles. Naming someone who's already waited for changes nothing. Excusing someone stops the wait for them alone, and changes no answer. "Remind" is refused for 24 hours after the round's last recorded reminder. That each reminder is recorded and stays so is only tested, as are whom it mails and the list of named readers on a rule's screen.
- **Mail to readers.** The test of whether a waiting mail should still go is proved. It passes exactly when the reader is named, isn't excused, and can sign in as a developer or a tester, and the mail isn't a request to answer a round that has closed. A mail has one recipient, and the code that sends it can't read an answer or an intended outcome. The rest is only tested: which mails are made, what they say, that they don't tell the verdict, and that just those which pass go, each to its own reader.
- **When an analyst leaves.** The admins' list has exactly the rules that are neither archived nor understood, and whose analyst is deleted, disabled, or no longer an analyst or an admin. Each is marked to be closed if its round is open, and otherwise to be handed over. That the list goes by up-to-date accounts, and that only admins get it, is only tested.
- **The saved data fits together** (src/soundness.stet). A rule's rounds run from 1 to its latest, every intended outcome and answer is one that its case offers, and a closed round is "understood" exactly when its answers say so. No request can break this, and data that another build saved is checked when the server starts. Most of the proofs above rest on it.

## What's only tested
- That nobody's replies differ when a secret does, on every route but Close, in a first round, a later one and after a handover.
- That each role is refused what isn't for it, that the other allowed calls succeed, and the rules about archiving and whom a rule can be handed to. src/model.tests compares a rule's whole life with a plain model.
- What else is waiting for each person and in what order, "Ready to close", "Overdue", "No analyst", accounts and their mail.
- That no two of a case's choices look alike. The proofs compare answers by their position in the case.
- That unsent mail outlasts an outage, a crash and a restart.
- Calls that race one another, lost replies, stale screens, crashes and failing disks. The gate tries about ten orders of each race, and `stet test FILE --for 1m` tries thousands.
- Everything on the page, including that it draws what it's sent, that only its button opens a round, and that no name hides an answer. Those last two are tried in Chromium alone, with the fonts that the machine has.

"Understood" is proved of the last round's answers alone. A rule can still pass without being read alike, if a rewording, a new case or a changed outcome is only a token one, or an admin answers from accounts of her own. An analyst can excuse the very reader whom the rule most needed, though the results then say so. A reader who isn't waited for can clear an answer that showed a real misreading, and the results don't say so. A tester who becomes a developer in mid-round can still count as its tester, so two developers can pass a rule. And nothing stops readers from comparing notes outside the app.

## Stet's parts that aren't used
- extra/sortable, since the order of a few cases has no bearing on the result.
- extra/panes, since the page scrolls as one, and the wording goes above the cases on a phone.
- combobox's SearchableSelect, for naming one more reader, since a team fits in a plain select. The editor has its MultiSelect.
- dialog's `confirm`, for "Close round 1?", since its words can't change while it's showing. That question is an AlertDialog.
- widgets/shortcuts, since radio buttons and tabs already have their keys.

## Putting it online
Stet's pages are experimental, and `stet doc KNOWN.pages` lists their known bugs.

For a hosting service, run `stet release --verify --target x86_64-linux-gnu` and then `stet deploy docker`, which adds a Dockerfile and out/backup. Ship everything in out/, and give it these settings. `stet doc DEPLOY BACKUPS` has the rest.
- HOST=0.0.0.0 serves other machines, and PORT is 8080 by default. HOSTS lists the names that people call it by, separated by commas, such as notes.example.com or a router's nas.lan or nas.fritz.box. The server refuses any other, apart from an address or a local name such as localhost.
- STET_BEHIND_PROXY=https says that a proxy in front of it handles TLS. With no proxy, as on a local network, set it to `none`. Passwords and cookies then travel unencrypted.
- DATA is the folder that it saves in, which has to be on a disk that lasts. After the first start, set DATA_THERE=1, so that it won't start empty if that disk is missing. Back it up with `out/backup --from FOLDER --to NEW_FOLDER`, and never with cp.
- ADMIN_EMAIL and ADMIN_PASSWORD add an admin. Use an address that's yours, since its mail can reset the password. If no admin can sign in, a new address adds another.
- SMTP is the mail relay's HOST:PORT, and SMTP_LOGIN is user:password@HOST if it needs a login. MAIL_FROM is the sender's address, and SITE_URL is where a mail's links lead. Until those are set, mail to named readers is kept, and is sent afterwards if it's still wanted.
