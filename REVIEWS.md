# Reviews

## 2027-01-08, of d473ea0
One bug, in the board's layout. I found no figure that breaks the rules, no lost data, and no way to see or change another owner's dog.

### What I tried
I read the server and the page, and ran the built server with Chromium and a mail relay, as well as scenes.
- Callers: a visitor, another owner, a groomer who invites a pending admin again, and addresses that already have an account.
- Delays: six at once on 95 stops, and then a crash. One was accepted, and 95 mails came. Also a double click, lost, late and repeated calls, and a form left open past midnight.
- Forms for a booking, a request and a visit, while someone else changed, canceled or archived what they were about.
- Odd input: February 31, the years 0 and 9999, mistyped prices, old names for time zones, and names with control characters, emoji or a mail's headers.
- Correcting, deleting and back-filling visits. With 600 dogs and 60,000 visits, the server gave the board and the diary in about 50 ms each.
- The screens at widths from 320 to 1,280 pixels. I used no real phone, and no browser but Chromium.

### Bug: the board cuts off its warnings at a tablet's width
**Input.** Add these two dogs, and open the board as the groomer, 820 pixels wide.
- Biscuit, a Cockapoo, is Ann's. He was left at Teddy 200, 150, 80 and 40 days ago, and arrived tangled, matted, tangled and tangle-free. He's booked for 20 days from now.
- Waffle, a Cavalier King Charles Spaniel, is Alexandra Richardson-Smith's. He was left at Puppy 94 and 45 days ago, and arrived tangled and matted. He's booked for 10 days from now.

**Right answer.** Both bookings say "Has matted by then", and Biscuit's row says "Nearing the limit" with the limit's date. README.md said that no warning is cut off, and NOTES.md says that no booking is shown without its warning.

**What it did.** Both bookings say "Has matted by", and Biscuit's status is "Nearing the". Only part of the first letter of his limit's date shows. Nothing marks the text as shortened. The warnings were cut at each width that I tried from 780 to 1,024 pixels, and were whole at 768 and 1,100. With Biscuit alone, his is cut at 820 and 844. It also happens at 800, a width that src/layout.tests tries.

### For the owner to decide
The program follows SPEC.md and NOTES.md in each of these, but each could hurt someone. I saw them all.
1. **Should a cut elsewhere outlast a change to the visits around it?** A dog was left at Teddy 130, 50 and 20 days ago. It was tangle-free at the last two, and the middle one has "Cut by someone else". Deleting that visit raises the safe gap from 30 days to 110, and the question before deleting doesn't mention the cut. Back-filling does the same. With just the visits of 130 and 20 days ago, and the cut on the later, there's no estimate. Adding a tangle-free one 30 days ago makes 100 days safe, and she isn't asked which side the cut was on.
2. **Should an owner be told when an older report takes away their safe gap?** Ann chose Teddy at 8 weeks, and is booked within that. The groomer corrects the visit before last to matted, after 41 days. Teddy then has no safe gap, and the booking is marked "Has matted by then". Ann gets no mail, and isn't asked to choose again.
3. **Should moving a booked dog mail anyone?** The booking stays, and neither owner is mailed. The former one was told that the van is coming, and the new one never is.
4. **Should a mail that's out of date be dropped?** With the relay down for 12 seconds, she cancels a booking. Once it's back, she books the dog for a day later. The owner gets "visit is booked" and then "visit is canceled", so their last mail says canceled while a booking stands. Each mail does have its own day.
5. **Should archiving tell an owner that their request is gone?** With a request and no booking, Archive asks nothing and mails nothing. The owner's form had promised "You'll get a mail when the groomer answers".
6. **How does she say yes to a request that the booking already meets?** A dog is booked at 9:00, and its owner asks for that morning. Book and then "Save booking" closes the form, but the request still waits and nothing says so. To clear it and keep the time she has to decline, which mails that the request for that day was declined.
7. **Should a mat at a shorter length count against a longer one?** A dog once lasted 8 weeks at Fluffy, and has since matted after 4 weeks at Short. It's still offered 8 weeks at Fluffy.

## 2027-01-08, of cad0d65
A second look at the same code, in places that the review above left. Two bugs, both in the layout. I found no figure that breaks the rules, no saved data lost, and no way to see or change another owner's dog. The board's bug and the seven questions above are still open.

### What I tried
I read the server and the page, and ran the built server with Chromium and a mail relay, as well as scenes.
- Accounts: an expired invitation and a second one, addresses with capitals or accents, and a restart once the first admin is disabled. Also demoting or disabling someone whose screens are open, signing out and going Forward, and the HTML that a stranger is sent.
- Forms, with real keys and clicks: half-typed dates, an owner who's typed but not picked, and two corrections of one visit. Also a reload, Back, 45 seconds offline or the end of a session while a form is open.
- Tables: searching, sorting and paging a board of 43 dogs, and deleting the only visit on a history's last page.
- Browsers set to German, Persian and British English, in time zones far from the business's. Also dark mode, a phone on its side, and a long name for the business.
- Mail: a relay that puts off or refuses one owner's mail while it takes the others'.
- Data: upgrading what the first version (2bdbf70) saved, a file that's cut short or has a bit changed, a missing folder, and two servers on one folder. The upgrade kept the visits, prices, bookings and chosen lengths, and the server refused to start in the other cases.
- Not tried: README.md's Dockerfile and backups, since this copy of the toolchain can't run `stet deploy docker`. I used no real phone, and no browser but Chromium.

### Bug 1: on a laptop, "Correct a visit" hides the buttons that settle a clash
**Input.** At 1,280 pixels wide, open "Correct a visit" from a dog's history, and add to its note. Meanwhile, another groomer changes that note to "Matted behind both ears. There is a sore under the left one, so please see a vet." Press "Save visit".

**Right answer.** The form shows the other note, with "Keep mine" and "Use theirs", since she can't save until she picks one. It does that at the widths that I tried from 390 to 768 pixels.

**What it did.** The message stays on one line, and is cut off after "There is a sore under t". The form is 430 pixels wide, and the two buttons begin 781 and 875 pixels from its left edge. It says "Please check it and try again", but trying again is refused in the same words. The buttons work if she thinks of scrolling the form sideways. It's the same at 820, 1,024 and 1,920.

Even with no clash, that form's title and most of its labels are pushed to the right at those widths. So "Shaved, 3 mm" is 55 pixels from its own radio button, and 34 from the one for Short.

### Bug 2: at a tablet's width, the header cuts off the business's name
**Input.** Name the business "Pampered Paws Mobile Dog Grooming", and open the diary as a groomer, 820 pixels wide.

**Right answer.** The name fits in the header, or is marked as shortened. Settings allows 40 characters, and this has 33.

**What it did.** The name takes four lines. "Pampered" is above the top of the page, and "Grooming" hangs below the header. Its top was cut off at each width that I tried from 780 to 870 pixels. The default name is cut too, at 780 and 800, and at 780 it reads "the Coat Mats". This only looks bad, and hides no control.

### For the owner to decide
SPEC.md and NOTES.md allow each of these, but each could hurt someone. I saw them all, and the numbers go on from those above.

8. **Should booking again ask about a stop that has no visit recorded?** Biscuit's safe gap at Teddy is 6 weeks. He's groomed on the day of his booking, and she forgets to record it. The next day she picks "Book again" on that stop, for 6 weeks after it. The stop and its "No visit recorded" vanish, with no question. He then arrives tangle-free, and 12 weeks is called safe. README.md warns of missing visits, but here the app had a sign of one and dropped it.
9. **Should she be able to book the next visit before recording today's?** Nell is booked for today, and has once matted after 8 weeks at Teddy, which is how long she has now waited. The groomer changes the booking to 4 weeks ahead, and then records that she shaved her. In between, today's stop is gone from the diary. Ann is mailed that the visit "has changed" and that the new day "is late for the coat". Once the visit is recorded the booking has no warning, and no mail says so.
10. **Should the groomer be told when a mail is refused?** She cancels a booking while the relay answers that the owner's mailbox is full. That mail is given up after one try, and only the server's log says so, so the owner still expects the van. An invitation to an address that the relay refuses also says "Invitation sent".
11. **Should adding the same dog twice be questioned?** Ann adds Moss, and the groomer adds Moss for her too. One has visits 150, 100 and 10 days ago, all left at Teddy, and the last was tangle-free. The other has the mat from 60 days ago. The first calls 90 days safe, though Moss matted after 40. There's no way to join the two, except by entering the visits again.
12. **Should a stop that's done show the length that was left?** Otis costs $60, and was shaved three days ago. Ann then chooses Fluffy for next time, which has an extra of $20. His stop for that past day now says "Done" and "Fluffy · $80", which reads as what was cut and charged.
13. **Should a click beside a form throw away what's in it?** At a phone's width she picks "Matted", types a note, and touches the margin beside the form. It closes with no question, and is blank when she opens it again. A reload at least quotes her note.
