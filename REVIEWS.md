# Reviews

## 8 January 2027, of bd056f5
I read all of the code, and tried the built server with Chromium, and scenes that aren't committed.

### Bugs, worst first
1. **A cut can swap the words on either side of it, in a quote that mixes directions.**
   - Input: write `אני מעדיפה את Acme על פני Zenith בכל יום` ("I prefer Acme over Zenith any day"). Cut words 5 and 6 ("over"), and approve. Open the public page 1,200 pixels wide.
   - Right: Acme comes straight after "I prefer", as in the original. SPEC.md and rule 1 keep the words in their order.
   - Seen: the two names change places, so from the right it reads "I prefer Zenith … Acme any day". The comparison shows Acme to the right of Zenith under "What you wrote", and to its left in the excerpt. At 320 pixels the line breaks between them and Acme comes first, so one approval gives two readings.
   - English does it too: cut "and then" from `Great job by דני and then יוסי was late`, and each name stands where the other did. Cutting "03" from a pasted phone number, `חייגו <U+202A>03 555 1234<U+202C> שירות טוב`, turns "555 1234" into "1234 555".
2. **After the browser's Back, one press publishes a recut that came onto the open screen.**
   - Input: Ann has approved all of "Really good work, shame about the price". She opens that review, and presses My reviews. Staff recut it to "Really good work, …". She presses Back, on a network with 2 seconds of delay. The screen shows the old quote, with "Withdraw my approval". She points at that, and clicks about 3 seconds after Back.
   - Right: she's asked "Publish this new excerpt?". NOTES.md lets one press publish only an excerpt that has been waiting since she opened the screen. With the same recut and no Back, the same click publishes nothing.
   - Seen: the new cut and "Approve this excerpt" replaced the old ones after 2 seconds, and her click made the new cut public, with no question. Nor is she asked if the old excerpt was still waiting, or if she was offline as she went Back. In a scene: open the review, `click("My reviews")`, recut, `set_network(:offline)`, `back()`, `set_network(:ok)`, `wait(20s)`, `click("Approve this excerpt")`.
3. **A Greek caution word in capitals is cut with no warning.**
   - Input: add `ποτέ` ("never") to the caution list. Write `ΠΟΤΕ ΞΑΝΑ ΕΔΩ` ("NEVER AGAIN HERE"), cut the first word, and send it.
   - Right: the marketer and the customer are both warned. NOTES.md says that caution words match in capitals, and Greek is written in capitals without its accents.
   - Seen: "… ΞΑΝΑ ΕΔΩ" is sent, and neither is warned. `όχι` misses `ΟΧΙ` too, and `εκτός` misses `ΕΚΤΟΣ`. `Ποτέ` does warn.
   - NOTES.md also says "whatever the digits around them", but only 0 to 9 work. `never２`, `لا٣` and `नहीं५` bring no warning of `never`, `لا` and `नहीं`.
4. **The cutting screen can drop unsent ticks without asking.**
   - Input: "Really good work." has the excerpt "… good work.". Open it from the desk, untick "work.", and send that. Tick "work." again, so that Send for approval is enabled, and press People.
   - Right: "Leave without sending this cut?", since NOTES.md says that the page asks before it's left with unsent ticks.
   - Seen: it leaves at once, and the customer still has "… good …".
5. **Right-to-left text is drawn out of order in a signature, and among the words to tick.**
   - Input: write `Acme עשו עבודה טובה מאוד. קנינו אצל Home Depot השבוע`, signed `דנה כ.` ("Dana K.").
   - Right: the signature's period follows the initial, on its left. The words to tick are in the order of the preview beside them.
   - Seen: the period is on the right, before the name, in the preview, and likewise on the public page and in a showcase. Among the words to tick, the first sentence runs from left to right, and the second has "Depot Home".

### For the owner to decide
Each is a gap that README.md or NOTES.md names, or that follows from one of their rules. I saw each happen.
- **A firm can quote itself.** An admin joined under a second address, wrote "Best firm ever", cut it and approved it. A customer who is made a marketer can also rewrite an old review from scratch and approve a colleague's cut of it, despite rule 10.
- **New words keep the old month.** "Awful", from March 2027, was rewritten as "Best firm ever" in June 2028, and says "Written in March 2027". The ticket asks for that.
- **An approval can seem to come before the writing.** In Los Angeles, one card read "Written in June 2028" above "Approved by its author on May 31, 2028".
- **Visitors are sent the approval's time to the millisecond,** though the page shows only its date. After a quick approval, that's close to the time of writing, which rule 22 hides.
- **An open public page that loses the server keeps a withdrawn quote.** It was still there an hour later, with a notice that the page is out of date. A showcase goes blank instead.
- **Some customers can't delete their review.** One who is disabled can't, and staff still read it. One who has used their 2,000 saves can withdraw, but can't delete.
- **Other forms of a caution word bring no warning,** such as `ולא` and `ولا` ("and not") for `לא` and `لا`, `HELAS` for `hélas`, and an underlined "never". The first two are everyday Hebrew and Arabic.
- **A Chinese review with no spaces can't be shortened at all,** since it's one word.
- **A review and a signature of just U+2800, the blank Braille cell, can be published,** since that counts as visible.

### Tried, with no bug found
- A stranger and a visitor opening, answering, withdrawing and deleting another's review, and a marketer taking over an admin's invitation.
- An approval, a recut and a withdrawal at once, 40 times. Signing in and withdrawing with no saves left, after the server was killed.
- A late "Don't ask again", a withdrawal while offline, a refusal or a warning that a recut overtakes, two editors, a double pick, and a session that ends during a cut. Saying no to the warning sends nothing.
- A showcase while someone signs in and out in another tab, after Back, and at 320 pixels. Odd paths around /embed/, for framing.
- What an open public page is sent as a review is written, which is nothing.
- A relay that defers or refuses some addresses among good ones, or is over its quota. Addresses with accents, "+" and an apostrophe.
- 2,000 and 2,001 emoji. With 2,000 reviews of full length, about 1,500 of them public, each list took under 0.2 seconds.
