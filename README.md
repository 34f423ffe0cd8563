# Quote Me Fairly

A testimonial page for a small firm. Customers write private reviews. A marketer shortens one by ticking the words to keep, and is warned if the cut includes a word from the firm's caution list, such as "never". The customer is mailed a link, compares both versions, and approves or refuses. Visitors read an excerpt only while that approval stands, with the month in which the review was first saved. "Don't ask again" stops the firm from sending another. Staff can also put chosen quotes on the firm's own site, in showcases. NOTES.md has the rules.

    ADMIN_EMAIL=you@example.com ADMIN_PASSWORD=… stet run --watch

That needs Node 22.15 or later, and prints the mail that it would send. Open http://127.0.0.1:8081 and sign in. Name the firm from the account menu, and invite marketers at People. Customers join by themselves. Any admin can demote or disable another.

## Showing quotes on your own site
1. At Showcases, create one and open it. Add up to 12 public quotes, and put them in order by dragging, tapping or the keys.
2. Copy its snippet, and paste it into your page's HTML. The snippet uses the address at which you opened the app, so use the public one.

       <iframe src="https://quotes.example.com/embed/…" title="Testimonials" style="width: 100%; height: 480px; border: 0; color-scheme: light"></iframe>

You only paste it once. It has none of the quotes, and a page that's open catches up within a minute when you change the showcase or an approval ends.
- Set the `height` to suit your page. Visitors scroll down to the quotes that don't fit. Keep `color-scheme`, which lets your page's background show through.
- An empty or deleted showcase shows nothing, though the frame keeps its height. One that's open also goes blank while it can't reach the server. If the server is down as your page loads, the browser or your proxy may show its own error there.
- It needs JavaScript. If your site is on https the app has to be too, and if your site has a content security policy, add the app to its `frame-src`.
- Any site may frame an address under /embed/, and no other. Don't let a proxy add `X-Frame-Options` to those.

## Limits
- Anyone who confirms an email address may review, and nothing checks a purchase. So one person can have two accounts, and a marketer could approve their own quote under a second address.
- A caution word warns the marketer and the customer, and doesn't block the excerpt. Its other forms each have to be listed. That goes for prefixes and vowel marks in Hebrew and Arabic, and for circled, underlined or small-capital letters.
- A quote's month goes by UTC, and its approval date by the reader's clock. So west of UTC, one that's written and approved as a month begins can seem to have been approved before it was written.
- Words split only at spaces, so a run of Chinese or Japanese is kept or cut whole.
- An account has 2,000 saves a day, and can still withdraw after those. That keeps one account from filling the server's memory, though many together still could.

## What's proved and what's tested
### Proved
The numbers are those of the rules in NOTES.md.

| Rule | What `stet prove` shows | Where the proof stops |
|-|-|-|
| 1 | A review is split at its spaces and nowhere else. An excerpt has just the ticked words, in their original order, and at least one. No new excerpt, review or signature is blank. | Which characters count as blank is only tested, though for every character. Drawing the words on the page is only tested. Where left-to-right and right-to-left words are mixed, the direction is a guess. |
| 2 | Each cut has one ellipsis, at the start and the end too, and none is added anywhere else. | The same. |
| 3 | Only its author can make a quote public, and an approval publishes the very quote that their page sent back with it. | That the page sends what it showed is only tested. |
| 3, 8 | Each quote that a visitor is sent is the excerpt and signature of a review whose approval stands. Every such review is on some page, with the latest approval first. | That none is listed twice is only tested. |
| 4 | Only its author can answer an excerpt. Their approval or refusal is accepted if their screen is up to date. Their withdrawal is accepted even if it isn't, and leaves nothing of that review public. | They have to be able to sign in, and be under their limit of saves to approve or refuse. The withdrawal's proof is of its transaction, `answers.take_down`. That the route runs that, even past the limit, is only tested. |
| 4 | Disabling an account retracts all of its excerpts. | That its owner can't approve another afterward is only tested. |
| 5, 6 | A new cut always waits for a new answer, and editing a review or its signature discards its excerpt. | |
| 7 | Only its author can write, edit or delete a review. Each of those takes effect if it's accepted, and an up-to-date deletion is accepted. A customer's valid review is accepted just if they have fewer than 20. No other customer can change any part of a review. | That a valid edit is accepted is only tested. |
| 8 | A customer's list has just their own reviews. If they try to open, edit, delete or answer another's, they get the same refusal as if it didn't exist. Nothing in the quote that visitors get depends on what the cut words were, apart from the direction of one that mixes left-to-right and right-to-left words. | Which way a word runs is only tested. So are other calls, and that an excerpt hides how many words were cut. Nothing checks what timing gives away. |
| 9, 10 | Only staff can cut a review, and never their own. They can't add reviews. A valid cut or retraction is accepted if their screen is up to date, unless rule 14 stops the cut, and touches no other review. | This goes by accounts, and one person can have two. |
| 11 | The server refuses a cut unless it's told that the marketer was warned of each caution word in it. The page only tells it so after their yes to a dialog. The customer is sent just the listed words that are cut. | Which spellings count as a caution word is only tested, and so is what the dialog says. This is proved of `excerpts.send`, so a new route that wrote an excerpt's fields itself wouldn't be covered. |
| 12, 13 | Only staff can add caution words. Only an admin can remove one, or change the firm's profile. | That they can is only tested. |
| 14 | Only its author can change a review's "Don't ask again", and no new cut is saved while it's on. Their change is accepted from any screen, and leaves the excerpt and its answer alone. Editing and answering don't change it. | It counts as a save. That it stops the mail, and that staff see it, are only tested. A mail that the relay has already taken can't be called back. |
| 16, 19 | A visitor is sent the quote of each of a showcase's picks whose approval stands, in their order, and no other. An unknown showcase sends none. Only a quote that's public can be picked, and no change to a review alters a picked quote or brings back one that left. | A pick names a review's id and revision, so this trusts the store never to reuse an id. That the page draws them and catches up in a minute is only tested, and so is that nothing else it's sent has the name. |
| 17 | Only staff change a showcase, and no change touches both a showcase and a review. Rule 4's proof holds whatever the showcases have. An author is sent the names of just the showcases that have their quote. | That picking sends no mail is only tested. |
| 20 | A pick, move, removal, dismissal or deletion is only accepted if the screen has the showcase as it is now, and touches no other. A pick is then accepted just if its approval stands, it's new there, and there are fewer than 12. It goes last. A move or removal adds no quote, and renaming changes none. A showcase is marked just if one of its saved picks has come down. There's no 21st showcase. | That the page sends what it showed is only tested. So are the rules for names, an out-of-date renaming, and that a move repeats no quote. |
| 21 | A review is saved with the time of the change that adds it, and no later change moves that. Each quote on the public page or in a showcase is sent with the year and month of that time. | It trusts the server's clock, and Stet's calendar for the date in UTC. That the page words the month rightly, and has the same one in the previews, is only tested. |
| 22 | Two reviews that read the same, and were written at any two moments of one month, give visitors the same quote, whatever their histories. | That nothing else they're sent has the day is only tested. They still get the time of the approval, which may be that same day. |

Who may change what, rules 5, 6 and 14, a review's date, the numbering of revisions, what may be picked and the ban on blanks are in `State.rules`. They're proved for every route and job, and package.stet lets none skip that. They're about changes, and say nothing of rows that another release saved.

The proofs are about calls that return. They trust Stet's store, its sign-in and its page runtime, so "accepted" means that the app's own code doesn't refuse. A disk can still fail.

### Checked by the compiler
- Only `State.rules`, the table's indexes and four functions in src/access.stet can look inside a saved review.
- Only `excerpts.send` calls `Review.cut`, and only `people.set_disabled` calls `members.disable`.
- Nothing calls `members.set_name`, and only the withdrawal of an invitation calls `members.remove_account`.
- `account.join` never calls `members.set_role`, and only `invitations.withdraw_if_expired` uses the app's own permission to change an account.

### Checked as it runs
- At each change, that only staff set someone else's name or date an invitation. The proved rules in `State.rules` are checked again then too.
- As someone joins, that their account isn't one of the staff's, which is rule 15.
- As a request is read, the lengths of its texts.

### Only tested
`stet test --scripts` tests the rest, which includes the limits of 200 caution words and 2,000 saves a day, the history, the desk, the search of public quotes, showcases' addresses, accounts, invitations, the mail, races, lost replies, crashes, and all else on the page. src/model.tests compares the server with a plain model over generated steps. src/access.tests plays scenes with a secret and without it, and compares what outsiders are sent. src/old_data.tests starts on data that an earlier release saved. Rule 18 is only tested: src/embed.tests reads the headers, and test/framing.py pastes the snippet into another site in Chromium.

Whoever runs the server can read its files and its mail.

## Reading the code
- share/ has what the server and the page both use. cutting.stet makes an excerpt, direction.stet keeps it in order on the screen, and warnings.stet finds caution words.
- src/ is the server. review.stet has the steps that a review takes, state.stet the rules for every change, and access.stet who may see what. showcase.stet says how a quote leaves a showcase. privacy.stet is a proof, and never runs.
- site/src/ is the page, which starts in app.stet.

The page uses Stet's look, data tables, tabs, menus, dialogs, toasts, tooltips, undo, sortable lists and code view. It leaves out three parts that might seem to fit:
- extra/diff_view works out a difference for itself, so where a word is repeated it could strike out the wrong one. The comparison is drawn from the ticks.
- MultiSelect lets anyone who adds a chip remove one, and a marketer mustn't remove a caution word.
- A combobox would suit picking by a short label, but staff need to read a whole quote and page through the rest. So they pick from a data table.

## Putting it online
Stet's pages are experimental, and `stet doc KNOWN.pages` lists their known bugs.

For a hosting service, run `stet release --verify --target x86_64-linux-gnu` and then `stet deploy docker`, which adds a Dockerfile and out/backup. Ship everything in out/, and give it these settings. `stet doc DEPLOY BACKUPS` has the rest.
- HOST=0.0.0.0 serves other machines, and PORT is 8080 by default. HOSTS lists the names that people call it by, separated by commas, such as notes.example.com or a router's nas.lan or nas.fritz.box. The server refuses any other, apart from an address or a local name such as localhost.
- STET_BEHIND_PROXY=https says that a proxy in front of it handles TLS. With no proxy, as on a local network, set it to `none`. Passwords and cookies then travel unencrypted.
- DATA is the folder that it saves in, which has to be on a disk that lasts. After the first start, set DATA_THERE=1, so that it won't start empty if that disk is missing. Back it up with `out/backup --from FOLDER --to NEW_FOLDER`, and never with cp.
- ADMIN_EMAIL and ADMIN_PASSWORD add an admin. Use an address that's yours, since its mail can reset the password. If no admin can sign in, a new address adds another.
- SMTP is the mail relay's HOST:PORT, and SMTP_LOGIN is user:password@HOST if it needs a login. MAIL_FROM is the sender's address, and SITE_URL is where a mail's links lead.
