# Reviews

## 8 January 2027, of bd056f5
I read all of the code, and tried the built server with Chromium, and scenes that aren't committed.

**Fixed since:** bugs 1 and 2, apart from the pasted phone number, which README.md gives as a limit.

### Bugs, worst first
1. **A cut can swap the words on either side of it, in a quote that mixes directions.**
   - Input: write `אני מעדיפה את Acme על פני Zenith בכל יום` ("I prefer Acme over Zenith any day"). Cut words 5 and 6 ("over"), and approve. Open the public page 1,200 pixels wide.
   - Right: Acme comes straight after "I prefer", as in the original. SPEC.md and rule 1 keep the words in their order.
   - Seen: the two names change places, so from the right it reads "I prefer Zenith … Acme any day". The comparison shows Acme to the right of Zenith under "What you wrote", and to its left in the excerpt. At 320 pixels the line breaks between them and Acme comes first, so one approval gives two readings.
   - English does it too: cut "and then" from `Great job by דני and then יוסי was late`, and each name stands where the other did. Cutting "03" from a pasted phone number, `חייגו <U+202A>03 555 1234<U+202C> שירות טוב`, turns "555 1234" into "1234 555".
2. **After the browser's Back, one press publishes a recut that came onto the open screen.**
   - Input: Ann has approved all of "Really good work, shame about the price". She opens that review, and presses My reviews. Staff recut it to "Really good work, …". She presses Back, on a network with 2 seconds of delay. The screen shows the old quote, with "Withdraw my approval". She points at that, and clicks about 3 seconds after Back.
   - Right: she's asked "Publish this new excerpt?". NOTES.md lets one press publish only an excerpt that has been waiting since she opened the screen. With the same recut and no Back, the same click publishes nothing.
   - Seen: the new cut and "Approve this excerpt" replaced the old ones after 2 seconds, and her click made the new cut public, with no question. Nor is she asked if the old excerpt was still waiting, or if she was offline as she went Back. In a scene: open the review, `click("My reviews")`, recut, `set_network(:offline)`, `back()`, `set_network(:ok)`, `wait(20s)`, `click("Approve this excerpt")`.
3. **A Greek caution word in capitals is cut with no warning.**
   - Input: add `ποτέ` ("never") to the caution list. Write `ΠΟΤΕ ΞΑΝΑ ΕΔΩ` ("NEVER AGAIN HERE"), cut the first word, and send it.
   - Right: the marketer and the customer are both warned. NOTES.md says that caution words match in capitals, and Greek is written in capitals without its accents.
   - Seen: "… ΞΑΝΑ ΕΔΩ" is sent, and neither is warned. `όχι` misses `ΟΧΙ` too, and `εκτός` misses `ΕΚΤΟΣ`. `Ποτέ` does warn.
   - NOTES.md also says "whatever the digits around them", but only 0 to 9 work. `never２`, `لا٣` and `नहीं५` bring no warning of `never`, `لا` and `नहीं`.
4. **The cutting screen can drop unsent ticks without asking.**
   - Input: "Really good work." has the excerpt "… good work.". Open it from the desk, untick "work.", and send that. Tick "work." again, so that Send for approval is enabled, and press People.
   - Right: "Leave without sending this cut?", since NOTES.md says that the page asks before it's left with unsent ticks.
   - Seen: it leaves at once, and the customer still has "… good …".
5. **Right-to-left text is drawn out of order in a signature, and among the words to tick.**
   - Input: write `Acme עשו עבודה טובה מאוד. קנינו אצל Home Depot השבוע`, signed `דנה כ.` ("Dana K.").
   - Right: the signature's period follows the initial, on its left. The words to tick are in the order of the preview beside them.
   - Seen: the period is on the right, before the name, in the preview, and likewise on the public page and in a showcase. Among the words to tick, the first sentence runs from left to right, and the second has "Depot Home".

### For the owner to decide
Each is a gap that README.md or NOTES.md names, or that follows from one of their rules. I saw each happen.
- **A firm can quote itself.** An admin joined under a second address, wrote "Best firm ever", cut it and approved it. A customer who is made a marketer can also rewrite an old review from scratch and approve a colleague's cut of it, despite rule 10.
- **New words keep the old month.** "Awful", from March 2027, was rewritten as "Best firm ever" in June 2028, and says "Written in March 2027". The ticket asks for that.
- **An approval can seem to come before the writing.** In Los Angeles, one card read "Written in June 2028" above "Approved by its author on May 31, 2028".
- **Visitors are sent the approval's time to the millisecond,** though the page shows only its date. After a quick approval, that's close to the time of writing, which rule 22 hides.
- **An open public page that loses the server keeps a withdrawn quote.** It was still there an hour later, with a notice that the page is out of date. A showcase goes blank instead.
- **Some customers can't delete their review.** One who is disabled can't, and staff still read it. One who has used their 2,000 saves can withdraw, but can't delete.
- **Other forms of a caution word bring no warning,** such as `ולא` and `ولا` ("and not") for `לא` and `لا`, `HELAS` for `hélas`, and an underlined "never". The first two are everyday Hebrew and Arabic.
- **A Chinese review with no spaces can't be shortened at all,** since it's one word.
- **A review and a signature of just U+2800, the blank Braille cell, can be published,** since that counts as visible.

### Tried, with no bug found
- A stranger and a visitor opening, answering, withdrawing and deleting another's review, and a marketer taking over an admin's invitation.
- An approval, a recut and a withdrawal at once, 40 times. Signing in and withdrawing with no saves left, after the server was killed.
- A late "Don't ask again", a withdrawal while offline, a refusal or a warning that a recut overtakes, two editors, a double pick, and a session that ends during a cut. Saying no to the warning sends nothing.
- A showcase while someone signs in and out in another tab, after Back, and at 320 pixels. Odd paths around /embed/, for framing.
- What an open public page is sent as a review is written, which is nothing.
- A relay that defers or refuses some addresses among good ones, or is over its quota. Addresses with accents, "+" and an apostrophe.
- 2,000 and 2,001 emoji. With 2,000 reviews of full length, about 1,500 of them public, each list took under 0.2 seconds.

## 8 January 2027, a second review, of a68e5b9
The code is the same as above, so those five bugs are still open. I read it, and looked where that review didn't, with the built server, Chromium, and scenes that aren't committed. Nothing that I tried published a quote without its approval, or showed a review to an outsider.

**Fixed since:** bugs 1 and 3, and an admin's invitations that outlived their account.

### Bugs, worst first
1. **"What you wrote" drops the review's line breaks, so the comparison can hide an unfair cut.**
   - Input: write `Finished on time? No` and, on a second line, `problems with every door`. Keep just "No" and "problems", send that, and open the comparison.
   - Right: the original is on two lines, as she wrote it, so she and the marketer can see that the cut joins two complaints into praise. SPEC.md has her compare both versions, and NOTES.md only turns a quote's line breaks into spaces.
   - Seen: "What you wrote" is "Finished on time? No problems with every door", which makes "… No problems …" look faithful. There's no warning, since "No" is kept. The desk and the words to tick also run the lines together, so staff can't see the break on any screen. Her screen did show line breaks until there was an excerpt.
2. **After a mail outage of more than three days, a customer is never told of a waiting excerpt.**
   - Input, in a scene: `set_peer("smtp", :down)`, send Ann an excerpt, wait four days, `set_peer("smtp", :ok)`, wait a day, and restart.
   - Right: she's mailed once the relay is back, as she is after two days. NOTES.md says that she's mailed for each excerpt unless it's no longer waiting, and gives no time limit.
   - Seen: she gets no mail, and only the server's log says so. To staff the excerpt is still waiting for her answer, and sending it again is refused with "The customer already has this excerpt".
3. **A press on Withdraw while the page is loading can be dropped, with no message.**
   - Input: Ann has a public quote, and a browser in American English and New York's time zone. She opens My reviews. Clear the browser's cache but not its cookies, and slow its network to 400 ms and 50 KB a second. She opens her review's address, and presses "Withdraw my approval" as soon as it's drawn.
   - Right: the quote comes down, or she's told to press again. Rule 4 says that she can always withdraw.
   - Seen: for about 2.5 seconds the screen looks ready, and a press then does nothing, even once the page has loaded. The quote stays public, with no notice. The badge does still say Public, and a later press works. On a first visit in UTC, Approve and "Don't ask again" are dropped too. It didn't happen with a full cache, in British English, or on a first visit from another zone.
4. **An ordinary Persian word can't be added to the caution list.**
   - Input: add `نمی<U+200C>کنم` ("I don't"), in its standard spelling, which has a zero-width non-joiner after the third letter.
   - Right: it's added. By NOTES.md it's a single word, and the list takes those.
   - Seen: "Enter one word, with no spaces or hyphens, of up to 30 letters.", though it has neither. Hebrew `הו״ל` and Catalan `col·lapse` are refused the same way. Spelled without the non-joiner, the Persian word is accepted, and warns of the standard spelling.
5. **A web address in the introduction, or in a refusal's note, pushes the page off a phone's screen.**
   - Input: set the introduction to `Read our policy at https://www.examplekitchens.co.uk/about/customer_reviews`, and open the public page 375 pixels wide.
   - Right: it wraps, as a long word in a quote does.
   - Seen: the page is 506 pixels wide and scrolls sideways, with its top line cut off. A note with a link of 67 characters makes the marketer's screen 575 wide.
6. **Among right-to-left words to tick, the arrow keys go the wrong way.**
   - Input: on the cutting screen for `עבודה טובה מאוד באמת`, press the second word, and then the Right arrow.
   - Right: the focus goes to the word on its right.
   - Seen: it goes to the word on its left, and the Left arrow goes right.

### For the owner to decide
I saw each of these happen.
- **An admin's invitations outlive their account.** One invited a second address as an admin, and was then disabled. The link still worked, and gave an admin's account.
- **Staff can send a refused excerpt again and again, by retracting it first.** Doing that 35 times sent 35 mails, and pushed the refusal and its note out of the history. Only "Don't ask again" stops it.
- **A stranger can end an invitation's link,** by entering its address at "Forgot your password?". The invitee is mailed a new link, which only lasts for the rest of the first one's week, even if that's an hour.
- **A withdrawn quote comes back if the end of the saved data is lost,** as in a copy that didn't finish. After the server was killed, I cut its file short within the last change. It started with the quote public, and said only in its log that it had dropped some bytes. README.md doesn't say what going back to older data does to withdrawals.
- **A deleted review's words stay on the disk for a while,** though its author is told that the firm can no longer read it. They were gone after a clean restart.
- **A showcase shows an error on the firm's site if its frame is sandboxed without `allow-same-origin`.** It says "This page did not load fully", and has no quotes. Staff are told that the snippet works in any web page.
- **Two marks that pass for an apostrophe hide a caution word.** Cutting `don׳t`, with a Hebrew geresh, or `didnʻt`, with U+02BB, brings no warning.

### Tried, with no bug found
- Writing, cutting, approving and saving unchanged in Chromium, with a byte order mark, a NUL, half an emoji, unusual spaces or HTML in the review. Writing and deleting a 20th review.
- "never" between each of some 9,000 punctuation marks and symbols, which all warn. Searches with accents, capitals and either apostrophe. Odd page numbers, sorts and addresses.
- Two admins demoting each other at once, 60 times. Demoting a marketer whose screens are open. Inviting a member's address, an expired invitee's "Forgot your password?", and a call from another origin.
- Reloading halfway through joining, changing a password with other tabs open, and signing out with unsent ticks or a draft, and then going Back.
- A restart, and a proxy that answers 502, 404 or 403, under unsent ticks, a draft, a showcase and an open comparison. A recut during that, or while the page loads, isn't published by one press.
- A withdrawal, or a colleague's move or removal, while a showcase's quote is being moved. A showcase on a dark site, and eight on one page. Withdrawing with nine tabs open.
- A second server on the same data, a missing folder with DATA_THERE, and data that's cut off halfway, all of which refuse to start.
- A public page of 24 quotes with 500 cuts each, which was served in under 0.1 seconds.

I couldn't try `stet deploy docker` or out/backup, since this copy of Stet lacks the tool that writes them.
