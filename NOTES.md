# Notes

## Open questions
Each says what the app does until the owner decides otherwise.
- **Should a quote that all runs one way keep the places that its words had in a review of the other direction?** It's read in its own direction instead. English words from a Hebrew review run from the left, first word first, since a visitor who sees no Hebrew would otherwise read them backward. Its numbers follow that direction too.
- **May an invitee be made staff once the admin who invited them as a customer has been disabled or demoted?** It's refused, with a message to send a new invitation, since that admin may hold the link. The customer's invitation stays as it was.
- **Should an earlier release's invitation to the staff end if an admin was already disabled or demoted by then?** It ends as the server starts if any admin's account is disabled, since nothing says who sent it. An earlier demotion left no trace, so check People once after upgrading.

## Rules that always hold
One server is for one firm.

| Who | Sees | Does |
|-|-|-|
| A visitor | The firm's name and introduction, and each approved excerpt with its signature and the time of its approval, and the month in which its review was written if that was approved too. The quotes of any showcase whose address they have | Joins as a customer |
| A customer | That, their own reviews, and the names of the showcases that have their quotes | Writes, edits and deletes them. Approves or refuses an excerpt, withdraws an approval, and says "Don't ask again" |
| A marketer | Every review and showcase, the caution list and the list of people | Cuts and retracts excerpts, makes showcases, adds caution words, and invites or disables customers |
| An admin | The same | That, and removes caution words, describes the firm and gives out roles |

1. An excerpt has only my words, and at least one of them. They read in the order that I wrote them, wherever it's drawn.
2. Wherever my words were cut there's an ellipsis, at the start and the end too. The app adds none anywhere else.
3. Nothing of mine becomes public unless I approve it, and then it's exactly the excerpt, signature and month that I was shown.
4. Only I can approve, refuse or withdraw an excerpt of my review, and I can always withdraw. A press on Withdraw is never silently lost.
5. Recutting an excerpt takes it down until I approve the new one.
6. Editing my review takes its excerpt down, and discards it.
7. Only I can write, edit or delete my review.
8. Visitors and other customers learn nothing of my review but the approved excerpt, what its layout needs, and the month in which I wrote the review if I approved that.
9. Only the firm's staff cut excerpts, and nobody cuts their own review.
10. The firm's staff can't add reviews.
11. An excerpt that cuts a caution word isn't sent until the marketer has been warned of that word.
12. Only staff add to the caution list. Only an admin removes from it, so a marketer can't silence a warning.
13. Only an admin changes the firm's name or introduction.
14. While I've said "Don't ask again", I'm sent no new excerpt of that review, and only I can lift that.
15. Joining by myself never makes me staff.
16. A showcase shows only the exact quotes that staff picked for it, each only while the approval that it was picked under stands.
17. Only staff change a showcase, and that never changes my review or keeps me from withdrawing.
18. Another site can frame a showcase, and no other screen.
19. Visitors learn nothing from a showcase but the quotes that it shows now, and not its name.
20. A change to a showcase from an out-of-date screen never loses a colleague's change, or brings back a quote that left.
21. A month that's shown is the one in which that review was first saved. It's only public under an approval that was given with it on the screen.
22. Visitors are never sent the day or the time at which a review was written.
23. No invitation makes anyone staff once an admin behind it has been disabled or demoted.

## Other rules that people will notice
- Anyone who confirms an email address may join and review, so one person can have two accounts.
- A word is whatever lies between spaces or line breaks, so its punctuation is kept or cut with it, and a run of Chinese or Japanese is kept or cut whole.
- A review has up to 2,000 characters, and a customer has up to 20 reviews.
- A review, a signature, an excerpt or a name is refused as empty if it has only spaces, control characters and Unicode's invisible (default-ignorable) characters. One that's already saved still loads, and its author can withdraw, rewrite or delete it.
- A blank excerpt or signature that's already saved may still be approved, and a review that was signed with a blank may still be cut.
- An account has 2,000 saves in any 24 hours. Past that, every save is refused but a withdrawal.
- The customer chooses the signature. Changing it counts as editing the review, but saving with no change doesn't.
- A review has one excerpt at a time. Sending the one that it already has is refused, and leaves the customer's answer as it was.
- A marketer's ticks aren't saved until they're sent, so the page asks before it's left with unsent ones. They start over if the customer edits the review's text.
- A customer may approve an excerpt that they refused or withdrew, until the firm recuts or retracts it.
- One press of Approve only publishes an excerpt that has been waiting since its screen was first drawn, whether the customer came by a link, a reload, Back or Forward. For any other they're asked to confirm, even if the screen had no excerpt at first.
- Until a review's screen has loaded, its Withdraw, Approve, Refuse, Delete and "Don't ask again" are dimmed, and take no press.
- Each review has a "Don't ask again", which starts off. Only its author turns it on or off, at any stage. Editing, retracting and disabling leave it as it is.
- "Don't ask again" leaves the present excerpt and its answer alone. The author can still answer, and staff can still retract.
- Turning on "Don't ask again" drops any mail about that review that's held up. Turning it off sends none.
- Staff see "Don't ask again" on the desk, and above the words to tick. The history has each change to it, and visitors learn nothing of it.
- Disabling an account retracts its excerpts, since its owner could no longer withdraw them.
- An invitation lasts for a week from when it was last sent, and its address can't join meanwhile. After that it joins like any other, as a customer under the name that's given then, and the old link stays dead. People lists the invitation until then.
- An unaccepted invitation to the staff ends when the admin who last sent it, or who has since given it its role, is disabled or demoted. Sending it again makes it the new sender's alone. One from a release that didn't record them ends when any admin is.
- Its link is then dead for good, People drops it, and its address can join or be invited. Customers' invitations and accepted accounts aren't affected.
- A disabled invitee stays out even after the invitation expires or ends, until they're enabled or the invitation is deleted. People lists one whose invitation has ended as a disabled customer, and enabling them just frees the address.
- An invitation from a release that didn't save its time frees its address a week after it was first sent, even if it was sent again.
- A customer who joins the staff keeps control of the reviews that they wrote before.
- A customer is mailed for each excerpt that they're sent, unless it's no longer waiting when the mail goes. If their account is disabled, it goes once that's enabled. The mail has none of their words.
- The author and the staff see a review's last 30 steps, with the names of the staff and the notes on refusals. A note has up to 300 characters.
- The public page has the latest approval first, and 24 quotes to a page. A quote's line breaks become spaces.
- "What you wrote" keeps the review's line breaks and blank lines, whether the words around them are kept or cut. Among the words to tick, each line and each sentence starts a row. The desk's list runs lines together.
- A quote has a line such as "Written in March 2027" between its signature and its approval date, even if both are in one month. Nobody types it, changes it or turns it off.
- That line is on the public page, in a showcase and its preview, and in "What visitors would read" for the marketer and the customer. The staff's other lists of quotes leave it out.
- An approval from a release that didn't record the month's approval counts as given without it. Its quote has no such line on any screen, and visitors aren't sent the month. Any excerpt that isn't public is previewed with its month, and has it once it's approved.
- The month goes by UTC, and is in English for every reader. Editing, recutting and approving again don't move it, but a review that's deleted and written again is a new one.
- The month isn't one of the excerpt's words, so it's never ticked, counted, warned of or searched.
- An excerpt that mixes left-to-right and right-to-left words is laid out like most of the words in the paragraphs that it comes from, cut or not.
- On each line of such an excerpt, kept words stand to the left and right of each other as they did in the review. Arabic-Indic digits, such as ٥, count as right-to-left.
- In such an excerpt, a line break of the review keeps the words on its two sides in separate runs, unless both lines are all in the opposite direction.
- The caution list holds up to 200 single words. Warnings go by the list as it is now, and changing it takes no excerpt down.
- A caution word warns, and doesn't block. Its other forms each have to be listed.
- Caution words match in capitals, and in bold, italic or full-width letters, whatever the punctuation, digits or emoji around them, or the apostrophes and invisible characters inside them. "Nothing's" also counts as "nothing", and "d'aucun" as "aucun". One in a script without spaces, such as Chinese or Thai, matches anywhere in a run. A new firm starts with a list of common ones.
- The firm has up to 20 showcases, listed by name. Deleting one asks first.
- A showcase's name has up to 60 characters, and differs from the others by more than capitals or spaces at its ends. It's saved without those spaces.
- A showcase holds up to 12 quotes, each once, and a new pick goes last. A quote may be in several.
- Staff pick from the quotes that are public now, whenever they were approved. A search looks for each of its words in the excerpt and the signature, and not in what was cut.
- A pick is refused if the approval that the marketer saw has ended, even if the same excerpt has been approved again.
- Picking, moving, removing, dismissing and deleting are refused, with a message, if the showcase has changed since the screen showed it. Renaming asks what to keep if its name has.
- Whatever takes a quote off the public page takes it out of every showcase at that moment, and frees its place. It only returns if staff pick it again.
- A showcase that has lost a quote that way is marked until staff change its picks or dismiss the mark. Renaming leaves the mark.
- A showcase keeps its address when it's renamed, and no later one gets it. An empty, deleted or unknown showcase shows nothing at all.
- A showcase is the same whoever is signed in. Each load is current, and one that's on a screen catches up within a minute.
- A showcase on a screen that can't reach the server goes blank within the minute, with no error, since it can't tell that its approvals still stand. It comes back by itself.
- Before approving, a customer is told that the firm may also show the quote on its own site. Their review's screen names the showcases that have it.
- Picking, moving or removing a quote sends no mail, adds no history, and never gets its author's next action refused. "Don't ask again" doesn't prevent it.
