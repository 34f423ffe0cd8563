# Quote Me Fairly

A testimonial page for a small firm. Customers write private reviews. A marketer shortens one by ticking the words to keep, and is warned if the cut includes a word from the firm's caution list, such as "never". The customer is mailed a link, compares both versions, and approves or refuses. Visitors read an excerpt only while that approval stands. NOTES.md has the rules.

    ADMIN_EMAIL=you@example.com ADMIN_PASSWORD=… stet run --watch

That needs Node 22.15 or later, and prints the mail that it would send. Open http://127.0.0.1:8081 and sign in. Name the firm from the account menu, and invite marketers at People. Customers join by themselves. Any admin can demote or disable another.

## What's proved and what's tested
`stet prove` shows these of the server:
- An excerpt has just the ticked words, in their original order, with an ellipsis wherever some were cut. Splitting a review into words is only tested, and so is that no ellipsis is added anywhere else.
- The function that opens a review for visitors gives its excerpt and signature if, and only if, it's approved. That the public page lists them all, in order, is only tested.
- Only its author can make a quote public, and an approval publishes the very quote that their page sent back with it. That an up-to-date approval is accepted is only tested.
- A new cut always waits for a new answer, and editing a review or its signature discards its excerpt.
- An author's withdrawal is never refused, and leaves nothing of that review public.
- Only its author can write, edit or delete a review, or answer its excerpt.
- Only staff can cut a review, and never their own. They can't add reviews.
- Only staff can add caution words. Only an admin can remove one, or change the firm's profile.

The compiler checks that only `State.rules` and three functions in src/access.stet can look inside a saved review.

The rest is only tested, by `stet test --scripts`: the caution warnings, that outsiders learn nothing of a private review or of the words that were cut, that disabling an account takes its excerpts down, the mail, races, lost replies, crashes, and everything on the page.

Nothing shows that a reviewer really was a customer, and whoever runs the server can read its files and its mail.

## Reading the code
- share/ has what the server and the page both use. cutting.stet makes an excerpt, and warnings.stet finds caution words.
- src/ is the server. review.stet has the steps that a review takes, state.stet the rules for every change, and access.stet who may see what.
- site/src/ is the page, which starts in app.stet.

The page uses Stet's look, data tables, tabs, menus, dialogs, toasts, tooltips and undo. It leaves out two parts that might seem to fit:
- extra/diff_view works out a difference for itself, so where a word is repeated it could strike out the wrong one. The comparison is drawn from the ticks.
- MultiSelect lets anyone who adds a chip remove one, and a marketer mustn't remove a caution word.

## Putting it online
Stet's pages are experimental, and `stet doc KNOWN.pages` lists their known bugs.

For a hosting service, run `stet release --verify --target x86_64-linux-gnu` and then `stet deploy docker`, which adds a Dockerfile and out/backup. Ship everything in out/, and give it these settings. `stet doc DEPLOY BACKUPS` has the rest.
- HOST=0.0.0.0 serves other machines, and PORT is 8080 by default. HOSTS lists the names that people call it by, separated by commas, such as notes.example.com or a router's nas.lan or nas.fritz.box. The server refuses any other, apart from an address or a local name such as localhost.
- STET_BEHIND_PROXY=https says that a proxy in front of it handles TLS. With no proxy, as on a local network, set it to `none`. Passwords and cookies then travel unencrypted.
- DATA is the folder that it saves in, which has to be on a disk that lasts. After the first start, set DATA_THERE=1, so that it won't start empty if that disk is missing. Back it up with `out/backup --from FOLDER --to NEW_FOLDER`, and never with cp.
- ADMIN_EMAIL and ADMIN_PASSWORD add an admin. Use an address that's yours, since its mail can reset the password. If no admin can sign in, a new address adds another.
- SMTP is the mail relay's HOST:PORT, and SMTP_LOGIN is user:password@HOST if it needs a login. MAIL_FROM is the sender's address, and SITE_URL is where a mail's links lead.
