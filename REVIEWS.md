# Reviews

## 2027-01-08, of d473ea0
One bug, in the board's layout. I found no figure that breaks the rules, no lost data, and no way to see or change another owner's dog.

### What I tried
I read the server and the page, and ran the built server with Chromium and a mail relay, as well as scenes.
- Callers: a visitor, another owner, a groomer who invites a pending admin again, and addresses that already have an account.
- Delays: six at once on 95 stops, and then a crash. One was accepted, and 95 mails came. Also a double click, lost, late and repeated calls, and a form left open past midnight.
- Forms for a booking, a request and a visit, while someone else changed, canceled or archived what they were about.
- Odd input: February 31, the years 0 and 9999, mistyped prices, old names for time zones, and names with control characters, emoji or a mail's headers.
- Correcting, deleting and back-filling visits. With 600 dogs and 60,000 visits, the server gave the board and the diary in about 50 ms each.
- The screens at widths from 320 to 1,280 pixels. I used no real phone, and no browser but Chromium.

### Bug: the board cuts off its warnings at a tablet's width
**Input.** Add these two dogs, and open the board as the groomer, 820 pixels wide.
- Biscuit, a Cockapoo, is Ann's. He was left at Teddy 200, 150, 80 and 40 days ago, and arrived tangled, matted, tangled and tangle-free. He's booked for 20 days from now.
- Waffle, a Cavalier King Charles Spaniel, is Alexandra Richardson-Smith's. He was left at Puppy 94 and 45 days ago, and arrived tangled and matted. He's booked for 10 days from now.

**Right answer.** Both bookings say "Has matted by then", and Biscuit's row says "Nearing the limit" with the limit's date. README.md said that no warning is cut off, and NOTES.md says that no booking is shown without its warning.

**What it did.** Both bookings say "Has matted by", and Biscuit's status is "Nearing the". Only part of the first letter of his limit's date shows. Nothing marks the text as shortened. The warnings were cut at each width that I tried from 780 to 1,024 pixels, and were whole at 768 and 1,100. With Biscuit alone, his is cut at 820 and 844. It also happens at 800, a width that src/layout.tests tries.

### For the owner to decide
The program follows SPEC.md and NOTES.md in each of these, but each could hurt someone. I saw them all.
1. **Should a cut elsewhere outlast a change to the visits around it?** A dog was left at Teddy 130, 50 and 20 days ago. It was tangle-free at the last two, and the middle one has "Cut by someone else". Deleting that visit raises the safe gap from 30 days to 110, and the question before deleting doesn't mention the cut. Back-filling does the same. With just the visits of 130 and 20 days ago, and the cut on the later, there's no estimate. Adding a tangle-free one 30 days ago makes 100 days safe, and she isn't asked which side the cut was on.
2. **Should an owner be told when an older report takes away their safe gap?** Ann chose Teddy at 8 weeks, and is booked within that. The groomer corrects the visit before last to matted, after 41 days. Teddy then has no safe gap, and the booking is marked "Has matted by then". Ann gets no mail, and isn't asked to choose again.
3. **Should moving a booked dog mail anyone?** The booking stays, and neither owner is mailed. The former one was told that the van is coming, and the new one never is.
4. **Should a mail that's out of date be dropped?** With the relay down for 12 seconds, she cancels a booking. Once it's back, she books the dog for a day later. The owner gets "visit is booked" and then "visit is canceled", so their last mail says canceled while a booking stands. Each mail does have its own day.
5. **Should archiving tell an owner that their request is gone?** With a request and no booking, Archive asks nothing and mails nothing. The owner's form had promised "You'll get a mail when the groomer answers".
6. **How does she say yes to a request that the booking already meets?** A dog is booked at 9:00, and its owner asks for that morning. Book and then "Save booking" closes the form, but the request still waits and nothing says so. To clear it and keep the time she has to decline, which mails that the request for that day was declined.
7. **Should a mat at a shorter length count against a longer one?** A dog once lasted 8 weeks at Fluffy, and has since matted after 4 weeks at Short. It's still offered 8 weeks at Fluffy.
