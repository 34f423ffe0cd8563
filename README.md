# Quote Me Fairly

Quote Me Fairly gives a small firm a page of testimonials that its customers have agreed to, word for word.

Customers write private reviews. A marketer shortens one by ticking the words to keep, and the app puts an ellipsis wherever words were cut. It warns the marketer if the cut includes a word from the firm's caution list, such as "never". The customer is then mailed a link, compares both versions, and approves or refuses. Visitors can read the quote only while that approval stands, and the customer can withdraw it at any time.

## Trying it
You need Stet, and Node 22.15 or later. Start the server from this folder:

    ADMIN_EMAIL=admin@example.com ADMIN_PASSWORD=try-it-at-home stet run

It prints "ready 8080" once it has started. The server saves its data in data/, and prints each mail in the terminal instead of sending it. You'll play both a customer and the firm, so use a private window for one of them.

1. **Join as a customer.** Open http://127.0.0.1:8080, and press "Write a review" and then "Create an account". Enter `ann@example.com`, `Ann` and the password `my-new-stairs`, and press "Join". Enter the code that the terminal shows under "Your code to join", and press "Join" again.
2. **Write a review.** Type `Lovely stairs, but a week late`, and press "Send privately".
3. **Cut it, as the firm.** In the other window, open http://127.0.0.1:8080/sign-in, and sign in as `admin@example.com` with `try-it-at-home`. Press "Ann", and then each of the last four words, to cut them. You're warned that this cuts "but". Press "Send for approval", and then "Send it anyway".
4. **Approve it, as Ann.** Her window now shows both versions, with the same warning. Press "Approve this excerpt". It came while her page was open, so she's asked to confirm. Press "Publish it".
5. **Read it.** At http://127.0.0.1:8080, anyone can now read "Lovely stairs, …", signed by Ann, with the month in which she wrote it.

Press Ctrl-C to stop the server.

For a real firm, an admin sets its name from the account menu, and invites marketers at People. Customers join by themselves. Any admin can demote or disable another, which ends that admin's unaccepted invitations to the staff. Disabling a customer retracts their excerpts, since they could no longer withdraw them.

## Showing quotes on your own site
A showcase is a choice of public quotes that you can put in another web page.

1. At Showcases, create one and open it. Add up to 12 public quotes, and put them in order by dragging, tapping or the keys.
2. Copy its snippet, and paste it into your page's HTML. The snippet uses the address at which you opened the app, so use the public one.

       <iframe src="https://quotes.example.com/embed/SHOWCASE-ID" title="Testimonials" style="width: 100%; height: 480px; border: 0; color-scheme: light"></iframe>

You only paste it once. It has none of the quotes, and a page that's open catches up within a minute when you change the showcase or an approval ends.
- Set the `height` to suit your page. Visitors scroll down to the quotes that don't fit. Keep `color-scheme`, which lets your page's background show through.
- An empty or deleted showcase shows nothing, though the frame keeps its height. One that's open also goes blank while it can't reach the server. If the server is down as your page loads, the browser or your proxy may show its own error there.
- It needs JavaScript. If your site is on https the app has to be too, and if your site has a content security policy, add the app to its `frame-src`.
- Any site may frame an address under /embed/, and no other. Don't let a proxy add `X-Frame-Options` to those.

## Limits
**Who is who**
- Anyone who confirms an email address may review, and nothing checks a purchase. So one person can have two accounts, and a marketer could approve their own quote under a second address.
- A disabled customer can't delete a review. A deleted review's words stay on the disk for a while.
- An account has 2,000 saves in any 24 hours, and after those it can only withdraw an approval. That keeps one account from filling the server's memory, though many together still could.
- Whoever runs the server can read its files and its mail.

**Cutting and asking**
- A caution word warns the marketer and the customer, and doesn't block the excerpt. Its other forms each have to be listed. That goes for prefixes and vowel marks in Hebrew and Arabic, and for circled, underlined or small-capital letters.
- Some caution words are missed, such as Greek in capitals. Some can't be added to the list, such as Persian with a non-joiner.
- Words split only at spaces, so a run of Chinese or Japanese is kept or cut whole.
- If a marketer sends a cut, and then puts the ticks back as they first were, leaving the screen drops those ticks without asking.
- Staff can send a refused excerpt again by retracting it first, until the customer ticks "Don't ask again".
- After a mail outage of over three days, a customer isn't mailed about an excerpt that's waiting.

**What visitors see**
- Losing data, or restoring a backup, can bring back a quote that was withdrawn. A public page that's already open keeps its quotes while the server is down.
- A review that's rewritten keeps its first month.
- A quote's month goes by UTC, and its approval date by the reader's clock. So west of UTC, one that's written and approved as a month begins can seem to have been approved before it was written.
- A long web address in the firm's introduction, or in a refusal's note, overflows a phone's screen.
- A showcase in a sandboxed frame needs `allow-same-origin`.

**Languages that run from right to left**
- Signatures, the words to tick and the arrow keys among them can go the wrong way.
- In a quote that mixes left-to-right and right-to-left words, visitors are sent where the direction turns. That can tell which way some cut words ran, but not what they were or how many.
- Invisible direction marks in pasted text can let a cut swap the words beside it. Cutting "03" from a pasted phone number can turn "555 1234" into "1234 555". A few rare symbols, such as musical ones, can be misplaced too. The customer's preview shows what visitors would get.

## What's proved and what's tested
The app is written in Stet, whose compiler can prove that a rule holds for every input. A test only tries some inputs. `stet prove` runs the proofs, and `stet test --scripts` runs the tests.

### Proved
Each point says what's proved, and then what's left out.

**Reviews**
- Only its author can write, edit or delete a review, and what they send is what's saved. No other customer can change any part of it. A customer can write up to 20, and can delete one from a screen that's up to date. That a valid edit is accepted is only tested.
- Staff can't add reviews. They can still rewrite those that they wrote as customers.
- No new review, signature or excerpt is blank. Which characters count as blank is only tested.
- A customer's list has just their own reviews. If they try to open, edit, delete or answer another's, they're refused as if it didn't exist. That other calls give nothing away is only tested, and nothing checks what timing gives away.

**Excerpts**
- An excerpt has just the ticked words, in their original order, and at least one of them. Words are split at spaces and nowhere else. The order on the screen is only tested, and Limits has the exceptions.
- Each cut has one ellipsis, at the start and the end too, and none is added anywhere else.
- Only staff can cut a review, and never one that their own account wrote. From a screen that's up to date they can retract an excerpt, or send a valid cut unless its author has ticked "Don't ask again". Neither touches another review.
- A cut is only sent once the marketer has said yes to a warning about each caution word that was found among the cut words. The customer is told of those words too. Finding them is only tested, and misses some. The server takes the page's word that the marketer said yes.
- A new cut always waits for a new answer. Editing a review or its signature discards its excerpt.
- No new cut is saved while "Don't ask again" is on. Only the review's author can turn it on or off, which works from any screen and leaves the excerpt and its answer alone. Editing and answering don't change it. That it stops the mail is only tested, and a mail that has already gone can't be called back.

**Approvals**
- Only its author can make a quote public, and what's published is exactly the quote that their page sent with the approval. That the page asks first about an excerpt that has just changed is only tested.
- Only its author can answer an excerpt, and they can approve or refuse from a screen that's up to date. The step that withdraws an approval works from any screen, and leaves nothing of that review public. That the Withdraw button always reaches that step, even past the limit on saves, is only tested.
- Disabling an account retracts all of its excerpts. That its owner can't approve another afterward is only tested.

**What visitors get**
- The public page has every quote whose approval stands, and no other, with the latest approval first. That none is listed twice is only tested.
- A quote gives away none of the cut words, though they can set the layout of one that mixes directions. Which way a word runs is only tested, and so is that a quote hides how many words were cut.
- A quote on the public page or in a showcase has a month just if its approval is recorded as covering one. That's the year and month in which its review was first saved, and nothing moves it. An excerpt that isn't public is offered with its month. That earlier releases' approvals load without that record is only tested, and so is the month in the marketer's preview.
- A quote is the same whichever day and time of that month its review was written. That nothing else gives visitors the day is only tested. They do get the exact time of the approval, which may be that same day.

**Showcases**
- A showcase has just the picked quotes whose approvals still stand, in the order that staff gave them, and an unknown showcase has none. Only a public quote can be picked, and no change to a review alters a picked quote or brings back one that left. That visitors are never sent the showcase's name is only tested.
- Only staff change a showcase, and that changes no review and stops no withdrawal. An author is told the names of just the showcases that have their quote. That picking sends no mail is only tested.
- Picking, moving or removing a quote, dismissing a mark and deleting a showcase only work from a screen that has the showcase as it is now, and touch no other showcase. From such a screen, a public quote can be picked if it's new there and there are fewer than 12, and it goes last. Moving, removing and renaming add no quote. That a move repeats no quote is only tested.
- A showcase is marked as having lost a quote just while one of its saved picks is down. There are at most 20 showcases. The rules for their names, and for renaming from an out-of-date screen, are only tested.

**The firm**
- Nobody but staff can add a caution word. Nobody but an admin can remove one, or change the firm's name or introduction. That they can is only tested.

### What no proof covers
- **What's on the screen is only tested.** The proofs cover what the server saves and sends, and the marketer's yes to a warning. They don't cover how the page draws and words things, that it sends back what it showed, or how soon an open page drops a quote that has come down.
- **Who counts as staff or an admin is only tested.** The proofs go by the role that an account has. They don't cover giving out roles, inviting, who may disable whom, or the ending of an invitation when its admin is disabled or demoted.
- **"Can" means that the app's own rules don't refuse.** The person still has to sign in, and a disk can fail. Past 2,000 saves in a day, every change but a withdrawal is refused.
- **The proofs trust Stet and the machine:** the sign-in, the page's runtime, the calendar, the server's clock, and a store that never reuses an id. They say nothing of a call that crashes, or of whether data from an earlier release kept the rules.
- **Some are only about today's routes.** Those in `State.rules`, in src/state.stet, also cover any route or job that's added later. They say who may change a review, a showcase, the caution list or the firm's profile, and which quotes may be picked and stay picked. They also say that a recut waits for an answer, an edit discards the excerpt, no cut follows "Don't ask again", nothing new is blank, and a review keeps its date. The rest, including the caution warning and what each person is sent, are proved only of the routes that exist now.

### Checked by the compiler
- Only `State.rules`, the table's indexes and four functions in src/access.stet can look inside a saved review.
- Only `excerpts.send` calls `Review.cut`, and only `people.set_disabled` calls `members.disable`.
- Nothing calls `members.set_name`, and only the withdrawal of an invitation calls `members.remove_account`.
- Only `people.set_role` and the sending or ending of an invitation call `members.set_role`, and `account.join` never does.
- Only `invitations.withdraw_if_expired` and `invitations.end_earlier_staff_invitations` use the app's own permission to change an account.

### Checked as it runs
- At each change, the server checks that only staff set someone else's name, date an invitation or say who is behind one. It checks the proved rules in `State.rules` again too.
- As someone joins, it checks that their account isn't one of the staff's.
- As it reads a request, it checks the lengths of the texts.

### Only tested
Everything else is only tested. That includes the limits of 200 caution words and 2,000 saves a day, a review's history, the searches, showcases' addresses, accounts, invitations, the mail, races, lost replies and crashes. It also includes that another site can frame a showcase and no other screen.
- src/model.tests and src/invitations.tests compare the server with plain models, over generated steps.
- src/access.tests plays scenes with a secret and without it, and compares what outsiders are sent.
- src/old_data.tests starts the server on data that earlier releases saved.
- The scripts in test/ run the built server. In Chromium they paste a showcase into another site, compare the order of mixed quotes' words with the browser's layout of the whole review, and press a review's controls while its page loads.

## Reading the code
NOTES.md has the rules that the app follows, and AGENTS.md says how to work on it.
- share/ has what the server and the page both use. cutting.stet makes an excerpt, warnings.stet finds caution words, and quote.stet puts a quote together. To keep its words in order on the screen, direction.stet chooses its direction, turns.stet finds what runs against that, and stretches.stet divides it for drawing.
- src/ is the server. review.stet has the steps that a review takes, state.stet the rules for every change, and access.stet who may see and do what. showcase.stet says how a quote leaves a showcase, and invitations.stet tells an invitation's life. privacy.stet is a proof, and never runs.
- site/src/ is the page, which starts in app.stet.
- A .tests file is named after the module or the subject that it tests. The helpers that they share are in src/helpers/ and share/helpers.tests.

The page uses Stet's look, data tables, tabs, menus, dialogs, toasts, tooltips, undo, sortable lists and code view. It leaves out three parts that might seem to fit:
- extra/diff_view works out a difference for itself, so where a word is repeated it could strike out the wrong one. The comparison is drawn from the ticks.
- MultiSelect lets anyone who adds a chip remove one, and a marketer mustn't remove a caution word.
- A combobox would suit picking by a short label, but staff need to read a whole quote and page through the rest. So they pick from a data table.

## Putting it online
Stet's support for web pages is still experimental.

For a hosting service, run `stet release --verify --target x86_64-linux-gnu` and then `stet deploy docker`, which adds a Dockerfile and out/backup. Ship everything in out/, and give it these settings. `stet doc DEPLOY BACKUPS` has the rest.
- HOST=0.0.0.0 serves other machines, and PORT is 8080 by default. HOSTS lists the names that people call it by, separated by commas, such as notes.example.com or a router's nas.lan or nas.fritz.box. The server refuses any other, apart from an address or a local name such as localhost.
- STET_BEHIND_PROXY=https says that a proxy in front of it handles TLS. With no proxy, as on a local network, set it to `none`. Passwords and cookies then travel unencrypted.
- DATA is the folder that it saves in, which has to be on a disk that lasts. After the first start, set DATA_THERE=1, so that it won't start empty if that disk is missing. Back it up with `out/backup --from FOLDER --to NEW_FOLDER`, and never with cp.
- ADMIN_EMAIL and ADMIN_PASSWORD add an admin. Use an address that's yours, since its mail can reset the password. If no admin can sign in, a new address adds another.
- SMTP is the mail relay's HOST:PORT, and SMTP_LOGIN is user:password@HOST if it needs a login. MAIL_FROM is the sender's address, and SITE_URL is where a mail's links lead.

### Upgrading
Back up the data before you upgrade, since an older release may refuse what a newer one has saved.

Afterward, open People, and delete any invitation to the staff that you don't expect. Earlier releases didn't record who sent an invitation, so one can still be standing from an admin who was demoted back then.
