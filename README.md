# Do We Read It Alike

A specification check for an insurer's software team. An analyst posts a rule with a few invented cases. Developers and testers each choose what the rule requires, and can add notes and mark the words that they found unclear. When she closes the round, everyone sees where readers split, and where a whole role agreed on something that she didn't intend. She rewords the rule and asks again until it's understood, and its cases can then be copied as acceptance tests.

    ADMIN_EMAIL=you@example.com ADMIN_PASSWORD=… stet run --watch    # http://127.0.0.1:8081
    stet prove --thorough
    stet test --thorough --scripts

Sign in as the admin, and invite a developer and a tester on the People screen. `stet run` prints the mail. Anyone can also join by themselves, and then sees nothing until an admin gives them a role. Admins post rules as analysts do, and can demote or disable each other. "Post a rule" has an example to start from. It needs Node 22.15 or later.

NOTES.md has the rules. In src/, start with state.stet (the data), access.stet (who may see and do what) and judging.stet (what the answers add up to). The page is in site/src/, and share/ has what both use.

## What's proved
- **The verdict.** A round closes as understood exactly when a developer and a tester answered every case in it, and every answer in it matches the analyst's. It's judged from all of that round's saved answers, and no others.
- **The findings.** Given a case's answers, it's called split exactly when two differ, and highlighted exactly when all of a role's agree on something that wasn't intended. Gathering those answers for the screen is only tested.
- **No route can** change an opened round or its intended outcomes, change an answer after its round has closed, answer for someone else or in one's own round, open a round of someone else's rule or a second one at once, close a round twice or as anyone but the rule's analyst or an admin, or ask a misread wording again. Which wordings count as the same is only tested. These are also checked on every change.
- **Secrets.** Answers and intended outcomes are private rows, which only the functions that src/main.stet lists can read. Those that return them give a person's own, or a closed round's. The rest give a count of answers, or a verdict as its round closes. That they let nothing more slip is only tested.

## What's only tested
- That nobody's replies differ when a secret does, on every route, and that each role is refused what isn't for it.
- That a choice is saved as it was made, that allowed calls succeed, and that a rule's status is taken from its latest round.
- Answers that race a closing, lost replies, stale screens, crashes and failing disks.
- Everything on the page.

Nothing stops readers from comparing notes outside the app, or an admin from giving themselves a second account.

## Stet's parts that aren't used
- extra/sortable, since the order of a few cases has no bearing on the result.
- extra/panes, since the page scrolls as one, and the wording goes above the cases on a phone.
- widgets/shortcuts, since radio buttons and tabs already have their keys.

## Putting it online
Stet's pages are experimental, and `stet doc KNOWN.pages` lists their known bugs.

For a hosting service, run `stet release --verify --target x86_64-linux-gnu` and then `stet deploy docker`, which adds a Dockerfile and out/backup. Ship everything in out/, and give it these settings. `stet doc DEPLOY BACKUPS` has the rest.
- HOST=0.0.0.0 serves other machines, and PORT is 8080 by default. HOSTS lists the names that people call it by, separated by commas, such as notes.example.com or a router's nas.lan or nas.fritz.box. The server refuses any other, apart from an address or a local name such as localhost.
- STET_BEHIND_PROXY=https says that a proxy in front of it handles TLS. With no proxy, as on a local network, set it to `none`. Passwords and cookies then travel unencrypted.
- DATA is the folder that it saves in, which has to be on a disk that lasts. After the first start, set DATA_THERE=1, so that it won't start empty if that disk is missing. Back it up with `out/backup --from FOLDER --to NEW_FOLDER`, and never with cp.
- ADMIN_EMAIL and ADMIN_PASSWORD add an admin. Use an address that's yours, since its mail can reset the password. If no admin can sign in, a new address adds another.
- SMTP is the mail relay's HOST:PORT, and SMTP_LOGIN is user:password@HOST if it needs a login. MAIL_FROM is the sender's address, and SITE_URL is where a mail's links lead.
