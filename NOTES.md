# Notes
README.md's Limits say where the app falls short of these rules, and it has some rules that aren't repeated here.

## Rules that always hold
One server is for one firm. Its staff are its marketers and admins, and "I" is a review's author.

| Who | Sees | Does |
|-|-|-|
| A visitor | The firm's name and introduction, each public quote, and the quotes of any showcase whose address they have | Joins as a customer |
| A customer | That, their own reviews, and the names of the showcases that have their quotes | Writes, edits and deletes them. Approves or refuses an excerpt, withdraws an approval, and says "Don't ask again" |
| A marketer | Every review and showcase, the caution list and the list of people | Cuts and retracts excerpts, makes showcases, adds caution words, and invites or disables customers |
| An admin | The same | That, and removes caution words, describes the firm and gives out roles |

### Reviews
1. Only I can write, edit or delete my review.
2. No account of the staff's can add a review.
3. Visitors and other customers learn nothing of my review but the quote that I approved, what its layout needs, and the time of my approval.
4. A quote's month is the one in which its review was first saved, and is only public under an approval that was given with it on the screen. Visitors are never sent the day or the time of writing.

### Excerpts
5. An excerpt has only my words, at least one of them, in the order that I wrote them. It's drawn in that order too, apart from the cases in Limits.
6. Wherever my words were cut there's an ellipsis, at the start and the end too. The app adds none anywhere else.
7. Only staff cut excerpts, and no account cuts its own review.
8. An excerpt isn't sent until the marketer has been warned of each caution word that the app finds among the cut words.
9. Recutting takes an excerpt down until I approve the new one. Editing my review takes it down, and discards it.
10. While I've said "Don't ask again", I'm sent no new excerpt of that review. Only I can turn that on or off, and I can at any stage.

### Approvals
11. Nothing of mine becomes public unless I approve it, and then it's exactly the excerpt, signature and month that I was shown.
12. Only I can approve, refuse or withdraw an excerpt of my review, and I can always withdraw. A press on Withdraw is never silently lost.

### Showcases
13. A showcase shows only the exact quotes that staff picked for it, each only while the approval that it was picked under stands.
14. Only staff change a showcase, and that never changes my review or keeps me from withdrawing.
15. A change to a showcase from an out-of-date screen never loses a colleague's change, or brings back a quote that left.
16. Visitors learn nothing from a showcase but the quotes that it shows now, and not its name.
17. Another site can frame a showcase, and no other screen.

### The firm
18. Only an admin changes the firm's name or introduction.
19. Only staff add to the caution list. Only an admin removes from it, so a marketer can't silence a warning.

### Accounts
20. Joining by oneself never makes anyone staff.
21. No invitation makes anyone staff once an admin behind it has been disabled or demoted. Those are the admin who last sent it, and any who has since given it its role. README.md's Upgrading has the one exception.

## Other rules that people will notice
### Writing
- A review has up to 2,000 characters, a signature or a person's name 100, the firm's name 60, and its introduction or a refusal's note 300.
- A review, a signature, an excerpt or a name is refused as empty if it has only spaces, control characters and Unicode's invisible (default-ignorable) characters. One that's already saved still loads, and its author can approve, withdraw, rewrite or delete it. A review that was signed with a blank can still be cut.
- The customer chooses the signature. Changing it counts as editing the review, but saving with no change doesn't.
- A customer who joins the staff keeps control of the reviews that they wrote before.
- The author and the staff see a review's last 30 steps, with the names of the staff and the notes on refusals.

### Cutting
- A word's punctuation is kept or cut with it.
- A review has one excerpt at a time. Sending the one that it has now is refused, and the customer's answer stands.
- A marketer's ticks aren't saved until they're sent. The page asks before it's left with ticks that are neither those that it opened with nor those that the customer has. They start over if the customer edits the review's text.
- "What you wrote" keeps the review's line breaks and blank lines, whether the words around them are kept or cut. Among the words to tick, each line and each sentence starts a row. A quote and the desk's list run the lines together.
- The caution list holds up to 200 single words, and a new firm starts with some common ones. Warnings go by the list as it is now, and changing it takes no excerpt down.
- Apart from the misses in Limits, a caution word matches in capitals, and in bold, italic or full-width letters. It also matches with punctuation, the digits 0 to 9 or emoji around it, and with the usual apostrophes or invisible characters inside it. "Nothing's" counts as "nothing", and "d'aucun" as "aucun". One in a script without spaces, such as Chinese or Thai, matches anywhere in a run.
- A search ignores capitals and accents, and finds the rows that have all of its words, even inside longer ones. The desk's looks in the account's name and the whole review. The one for quotes to pick looks in the excerpt and the signature.

### Answering
- A customer is mailed for each excerpt that they're sent, unless it's no longer waiting when the mail goes, or the mail is down for over three days. If their account is disabled, it goes once that's enabled. The mail has none of their words.
- A customer may approve an excerpt that they refused or withdrew, until the firm recuts or retracts it.
- One press of Approve only publishes an excerpt that has been waiting since its screen was first drawn, whether the customer came by a link, a reload, Back or Forward. For any other they're asked to confirm, even if the screen had no excerpt at first.
- Until a review's screen has loaded, its Withdraw, Approve, Refuse, Delete and "Don't ask again" are dimmed, and take no press.
- "Don't ask again" starts off, and only stops new excerpts and mail, including mail that's held up. So the present excerpt can still be answered, retracted or picked, and none of that lifts it, nor does an edit or a disabled account. Turning it off sends no mail. Staff see it on the desk and above the words to tick, the history has each change, and visitors learn nothing of it.

### Quotes
- The public page has 24 quotes to a page.
- A quote has a line such as "Written in March 2027", in English for every reader, between its signature and its approval date. It's there on the public page, in a showcase and its preview, and in "What visitors would read", but not in the staff's other lists. Nobody types it or turns it off, and it's never ticked, counted, warned of or searched. A review that's deleted and written again gets a new month.
- An approval from a release that didn't record the month's approval counts as given without it, so its quote has no such line on any screen. Any excerpt that isn't public is previewed with its month.
- A quote that all runs one way is read in its own direction, numbers included, even if its review ran the other way.
- A quote that mixes directions is laid out like most of the words in the paragraphs that it comes from, cut or not. On each line, kept words stand to the left and right of each other as they did in the review, apart from the cases in Limits. Arabic-Indic digits, such as ٥, count as right-to-left for that. A line break of the review keeps the words on its two sides in separate runs, unless both lines are all in the opposite direction.

### Picking
- Showcases are listed by name, and deleting one asks first. A name has up to 60 characters, differs from the others by more than capitals or spaces at its ends, and is saved without those spaces.
- A showcase keeps its address when it's renamed, and no later one gets it. It's the same whoever is signed in, and each load is current. One that went blank in an outage comes back by itself.
- Staff pick from all the quotes that are public now, and a quote may be in several showcases. A pick is refused if the approval that the marketer saw has ended, even if the same excerpt has been approved again.
- A change from an out-of-date screen is refused with a message. Renaming instead asks what to keep, if the name has changed.
- Whatever takes a quote off the public page takes it out of every showcase at that moment, and frees its place. It only returns if staff pick it again. The showcase is marked until staff change its picks or dismiss the mark, and renaming doesn't count.
- Before approving, a customer is told that the firm may also show the quote on its own site, and their review's screen names the showcases that have it. Picking, moving or removing it sends no mail, adds no history, and never gets their next action refused.

### Invitations
- An invitation lasts for a week from when it was last sent, and its address can't join meanwhile. After that it joins like any other, as a customer under the name that's given then, and the old link stays dead. People lists the invitation until then.
- Staff can delete an unaccepted invitation of anyone whom they could disable, and an invitation to the staff ends by itself under rule 21. Either way its link is dead for good, People drops it, and its address can join or be invited at once.
- A customer's invitation stands even if the admin who sent it is disabled or demoted. While that admin is, making the invitee staff is refused, with a message to send a new invitation.
- A disabled invitee stays out even after the invitation expires or ends, until they're enabled or the invitation is deleted. People lists one whose invitation has ended as a disabled customer, and enabling them just frees the address.
- If an earlier release didn't save an invitation's time, it frees its address a week after it was first sent. If it didn't save who sent it, every admin counts as behind it, including any whose account is disabled as the server starts.
