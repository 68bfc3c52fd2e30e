# Notes

## Open questions about the spec
None.

## Rules that must always hold
Who may see and do what:
- A visitor can only sign in, or set a password by a mailed link. New accounts are by invitation only, and those that people once made for themselves stay.
- An owner sees only their own dogs, and can't tell what other dogs there are.
- An owner can add their own dog and edit its name, breed, address and phone.
- Only a dog's owner chooses its next length.
- Only a groomer records, corrects or deletes a visit. An owner can't edit her findings.
- Only a dog's owner asks for a visit, or changes or withdraws that request. Asking tells them nothing about other dogs, or about which times are taken.
- Only a groomer sets prices, makes, changes or cancels a booking, delays a stop, declines a request, opens the diary, archives or removes a dog, or changes the settings.
- Only a groomer moves a dog to another owner. Afterwards only its new owner and the groomers can see anything about it, and no visit is lost or changed.
- A server has one business. A groomer sees every dog, invites owners and adds dogs for them. An admin is a groomer who also gives out roles.

What the app says about a coat:
- A gap runs from one visit to the next, and belongs to the length that was left at the first of them.
- A gap is called safe only if the dog once arrived tangle-free after it, and never matted after one as short, at that length. The longest such gap is the one shown.
- No gap of over 26 weeks (182 days) is ever called safe, and no mat is ever left out because its gap was long.
- A mat never expires. A tangle neither proves a gap nor rules it out.
- A stop that's done shows only the length that was really left.
- An untried length shows no gap and no yearly cost. Nothing is borrowed from another length or another dog.
- A dog's limit is its last visit plus the safe gap for the length that was left then.
- A dog is never shown as fine once it has gone as long as it ever took to mat at its present length.
- A booking on or after such a wait is never shown without its warning.
- No screen shows a standing booking or a request without the warning that it's due. A request is due the one that a booking on its day would be.
- No warning is cut off, at any width from 320 to 1,920 pixels.

What's saved:
- A dog has at most one visit a day, and no visit is recorded for a day that hasn't come.
- Nothing but a move changes a dog's owner, and all that's saved about it belongs to its present owner.
- No two bookings ever overlap, lapsed ones included. There's one van, however many groomers. One may start as another ends.
- No booking replaces a stop marked "No visit recorded" unless the groomer has said that this visit didn't happen.
- A delay moves every ticked stop exactly once, or moves none, and changes nothing but their starts.
- A request holds no time, changes no booking, and never looks like one.
- Archiving a dog cancels its booking and drops its request, and restoring one never brings either back.
- A dog that has visits can't be removed, and nor can one whose booking stands.

## Other rules that a user would notice
- There are five fixed lengths, from 3 mm to 25 mm, so that a length always means the same in a dog's history.
- If the groomer notes that a coat was cut elsewhere between two visits, that gap can't prove anything safe. A mat at the end of it still counts, and the owner is still told of a tangle. If every gap at a length was tangle-free after such a cut, that length is shown as not tried.
- A tangle-free arrival after more than 26 weeks is treated in the same way, and its report says that the gap was too long to count. A tangle or a mat after such a gap counts as usual.
- The owner is told of a tangle that fell within the safe gap.
- Gaps are compared in days, and shown as weeks and days with no rounding.
- Correcting, deleting or back-filling a visit changes the estimates at once. A deleted visit never happened, so the gaps on each side of it become one, and its "Cut by someone else" goes with it.
- If another groomer changes a visit's note while she's changing it too, her form shows all of their note, and she has to pick one before saving.
- A year costs the whole visits that it takes to cover 52 weeks, at today's price.
- A dog is nearing its limit from 7 days before it, unless the groomer sets another number.
- A visit's price is the dog's own price plus the business's extra for that length. Until the dog has a price, no cost is shown. Changing the currency converts no amounts.
- An owner may choose any length, even an untried one. The choice stands until they change it. They're asked to look at it again whenever the latest report isn't the one that they had: if there's a newer one, or it's deleted, or anything but its note is corrected.
- Every status, warning, date and gap on the board is whole from 320 to 1,920 pixels wide. What people type may be shortened there, and then ends in "…". So does the business's name, if the header hasn't room for it.
- "Today" is the date in the business's time zone, which is UTC until a groomer sets it.
- An owner can have up to 20 dogs, counting archived ones, and an invited owner can't be deleted while they have any.
- A dog can be moved, archived or not, to anyone else for whom the groomer could add one. Its visits, price and booking go with it, and the former owner's choice and request are dropped. She keeps or changes its address and phone in the same step.
- A move sends no mail. The former owner is answered as if the dog didn't exist, and mail about it that was still waiting for them is dropped, unless the relay is already taking it.
- Removing a dog sends no mail, and drops any about it that was still waiting, except a cancellation. That still goes to its last owner, with no link.
- If a dog's booking stands, removing it is refused, and the groomer is told to cancel that first. A lapsed booking doesn't stop it, and nor does one that an earlier release left on an archived dog.
- A visit whose year is over 20 before this one is refused as mistyped.
- A dog with no safe gap at its length has no limit. If it has matted at that length, it's still flagged as it nears that gap.
- If a booking stands, the groomer is asked to confirm before archiving, and is told its day, its start and any warning.
- An archived dog leaves the board and keeps its reports. It gets no new visit, booking, request or choice until it's restored. Its old visits can still be corrected, moved or deleted, and its price changed.
- An owner is mailed a link when their dog's latest visit is recorded, unless it was over a week ago or their account is disabled.
- They're mailed again, on the same terms, for each correction that changes anything but the note, if that visit is then the latest. The mail says that the report was corrected. Deleting a visit sends none, and no mail has any findings.

Bookings:
- A dog can have one booking, from today to 365 days ahead. It may be after the limit, and is then marked as late. It lapses when a visit is recorded on that day, or the day passes.
- A booking has a start and a duration, in 15-minute steps. It lasts up to 8 hours, 90 minutes by default, and ends by midnight. A start earlier today is allowed.
- Times are by the business's clock, and are shown from 0:00 to 24:00. Changing the time zone keeps them, and a change of the clocks is ignored.
- A booking that would overlap is refused, naming the earliest dog that's in its way, with its times and any warning.
- A booking from before there were times is marked "No time set", and blocks nothing. It can be canceled as it is, but changing it needs a time.
- A lapsed booking can't be canceled. It keeps its time until the dog is booked again, archived or removed.
- If a dog has a stop marked "No visit recorded", every booking form for it gives that day, and says to record the visit first if it happened. Saving is refused until she has done so, or has ticked "That visit didn't happen". The tick counts only for that day, and only if the booking is saved.

The diary:
- It opens on today, and counts the stops on each day of that week, from Monday to Sunday.
- A day's stops come in order of start, then those with no time, and then any other dog that had a visit that day, as done. Ties go by name.
- A lapsed booking is marked "Done" if its day has a visit, and otherwise "No visit recorded". It has no warning.
- A stop that's done, booked or not, shows the length left that day, as in "Left at Shaved". Today's also shows that length's price, or "No price set yet". An earlier day's has no price, since what was charged isn't kept. Any other stop shows the owner's choice and its price.
- A visit can be recorded from a stop whose day has come, and its form starts with that day.
- A stop is "Tight" if it starts less than the travel time after the one before it ends, and that one is another owner's. That one may have lapsed, or be the last of the day before. The travel time is from 0 to 120 minutes, and 15 by default.

Running late:
- Each of today's stops that stands and has a time offers "Running late". The delay is from 15 minutes to 3 hours, in 15-minute steps, and 15 by default.
- The form lists that stop and today's later ones that stand and have a time, each with its present and new times and any warning. All are ticked. She can untick any, even the first, but with none ticked it's refused.
- Saving starts each ticked stop that much later, with the same duration.
- If a ticked stop would end after midnight, would overlap a booking that stays, or no longer has the day, times and warning that her form opened with, nothing changes and she's told which dog. A change to an unticked stop matters only if it's then in the way.
- The form keeps the times that it opened with. If the diary changes meanwhile, it says so, and she can have it show the latest, keeping her ticks.

Requests:
- A dog has one request, for a day from tomorrow to 182 days ahead, with morning, afternoon or any time, and a note of up to 200 characters. A late day is allowed.
- The groomer sees the number waiting from every screen. The diary lists them, earliest day first, and the board marks their dogs.
- Giving the dog any new day or start, other than by a delay, closes its request, and so does declining it. Either is refused unless her screen showed the request that's waiting, or showed none when there's none.
- Otherwise it waits, even after its day has passed, a visit is recorded, or the booking is canceled, delayed or given another duration.

Mail about bookings:
- An owner gets one mail when a booking is made, gets a new day or start, or is canceled while it stands, as by archiving, and when a request is declined. It says which, with the day, any start and a link. A delay sends the mail for a new start, one for each dog that it moves.
- If the booking has either warning, or had one when it was canceled, the mail says that this is late for the coat.
- Mails that the relay couldn't take at first may arrive out of order, so each says that the dog's page has the latest.
- As with reports, none goes to a disabled account or a former owner.
