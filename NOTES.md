# Notes

## Open questions
Each says what the app does until the owner decides otherwise.
- **May a disabled invitee join once the invitation has expired?** No, since that would undo the staff's decision. They can once they're enabled, or the invitation is deleted.
- **May a blank excerpt or signature that's already saved still be approved?** Yes. Only new text and new cuts are refused, so a review that was signed with a blank can still be cut too.

## Rules that always hold
One server is for one firm.

| Who | Sees | Does |
|-|-|-|
| A visitor | The firm's name and introduction, and each approved excerpt with its signature and the time of its approval | Joins as a customer |
| A customer | That, and their own reviews | Writes, edits and deletes them. Approves or refuses an excerpt, withdraws an approval, and says "Don't ask again" |
| A marketer | Every review, the caution list and the list of people | Cuts and retracts excerpts, adds caution words, and invites or disables customers |
| An admin | The same | That, and removes caution words, describes the firm and gives out roles |

1. An excerpt has only my words, in the order that I wrote them, and at least one of them.
2. Wherever my words were cut there's an ellipsis, at the start and the end too. The app adds none anywhere else.
3. Nothing of mine becomes public unless I approve it, and then it's exactly the excerpt and signature that I was shown.
4. Only I can approve, refuse or withdraw an excerpt of my review, and I can always withdraw.
5. Recutting an excerpt takes it down until I approve the new one.
6. Editing my review takes its excerpt down, and discards it.
7. Only I can write, edit or delete my review.
8. Visitors and other customers learn nothing of my review but the approved excerpt.
9. Only the firm's staff cut excerpts, and nobody cuts their own review.
10. The firm's staff can't add reviews.
11. An excerpt that cuts a caution word isn't sent until the marketer has been warned of that word.
12. Only staff add to the caution list. Only an admin removes from it, so a marketer can't silence a warning.
13. Only an admin changes the firm's name or introduction.
14. While I've said "Don't ask again", I'm sent no new excerpt of that review, and only I can lift that.
15. Joining by myself never makes me staff.

## Other rules that people will notice
- Anyone who confirms an email address may join and review, so one person can have two accounts.
- A word is whatever lies between spaces or line breaks, so its punctuation is kept or cut with it, and a run of Chinese or Japanese is kept or cut whole.
- A review has up to 2,000 characters, and a customer has up to 20 reviews.
- A review, a signature, an excerpt or a name is refused as empty if it has only spaces, control characters and Unicode's invisible (default-ignorable) characters. One that's already saved still loads, and its author can withdraw, rewrite or delete it.
- An account has 2,000 saves in any 24 hours. Past that, every save is refused but a withdrawal.
- The customer chooses the signature. Changing it counts as editing the review, but saving with no change doesn't.
- A review has one excerpt at a time. Sending the one that it already has is refused, and leaves the customer's answer as it was.
- A marketer's ticks aren't saved until they're sent, so the page asks before it's left with unsent ones. They start over if the customer edits the review's text.
- A customer may approve an excerpt that they refused or withdrew, until the firm recuts or retracts it.
- One press of Approve only publishes an excerpt that has been waiting since the customer opened the screen. For any other, they're asked to confirm.
- Each review has a "Don't ask again", which starts off. Only its author turns it on or off, at any stage. Editing, retracting and disabling leave it as it is.
- "Don't ask again" leaves the present excerpt and its answer alone. The author can still answer, and staff can still retract.
- Turning on "Don't ask again" drops any mail about that review that's held up. Turning it off sends none.
- Staff see "Don't ask again" on the desk, and above the words to tick. The history has each change to it, and visitors learn nothing of it.
- Disabling an account retracts its excerpts, since its owner could no longer withdraw them.
- An invitation lasts for a week from when it was last sent, and its address can't join meanwhile. After that it joins like any other, as a customer under the name that's given then, and the old link stays dead. People lists the invitation until then.
- An invitation from a release that didn't save its time frees its address a week after it was first sent, even if it was sent again.
- A customer who joins the staff keeps control of the reviews that they wrote before.
- A customer is mailed for each excerpt that they're sent, unless it's no longer waiting when the mail goes. If their account is disabled, it goes once that's enabled. The mail has none of their words.
- The author and the staff see a review's last 30 steps, with the names of the staff and the notes on refusals. A note has up to 300 characters.
- The public page has the latest approval first, and 24 quotes to a page. A quote's line breaks become spaces.
- An excerpt that mixes left-to-right and right-to-left words is laid out like most of the words in the paragraphs that it comes from, cut or not.
- The caution list holds up to 200 single words. Warnings go by the list as it is now, and changing it takes no excerpt down.
- A caution word warns, and doesn't block. Its other forms each have to be listed.
- Caution words match in capitals, and in bold, italic or full-width letters, whatever the punctuation, digits or emoji around them, or the apostrophes and invisible characters inside them. "Nothing's" also counts as "nothing", and "d'aucun" as "aucun". One in a script without spaces, such as Chinese or Thai, matches anywhere in a run. A new firm starts with a list of common ones.
