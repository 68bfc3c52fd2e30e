# Notes

## Rules that must always hold
Who may see and do what:
- A visitor can only sign in, or set a password by a mailed link. New accounts are by invitation only, though an older one needs no invitation to sign in.
- A server has one business. A groomer sees every dog, invites owners and adds dogs for them. An admin is a groomer who also gives out roles.
- An owner sees only their own dogs, and can't tell what other dogs there are or which times are taken.
- An owner can add their own dog, and edit its name, breed, address and phone.
- Only a dog's owner chooses its next length, or makes, changes or withdraws its request.
- Only a groomer records, corrects or deletes a visit, sets a price, makes, changes, delays or cancels a booking, declines a request, opens the diary, archives, moves or removes a dog, or changes the settings.

What the app says about a coat:
- A gap runs from one visit to the next, and belongs to the length that was left at the first. It's called safe only if the dog once arrived tangle-free after it, and never matted after one as short, at that length. The longest such gap is the one shown.
- A tangle-free arrival proves nothing if the gap was over 26 weeks (182 days), or the coat was cut elsewhere during it. A tangle or a mat after such a gap counts as usual.
- A mat never expires. A tangle neither proves a gap nor rules it out.
- An untried length shows no gap and no yearly cost. Nothing is borrowed from another length or another dog.
- A dog's limit is its last visit plus the safe gap for the length that was left then. With no safe gap, it has no limit.
- A dog is never shown as fine once it has gone as long as it ever took to mat at its present length.
- No screen shows a standing booking or a request without the warning that its day is due: "Has matted by then" on or after such a wait, and otherwise "After the limit" if it's after that.
- A stop that's done shows only the length that was really left. It has that length's price, or "No price set yet", only if it's today's, since what was charged isn't kept.
- No warning, and no status, date or gap on the board, is cut off at any width from 320 to 1,920 pixels. What people type may be shortened on the board, as may the business's name in the header, and then ends in "…".

What's saved:
- A dog has at most one visit a day, and no visit is recorded for a day that hasn't come.
- Nothing but a move changes a dog's owner, and a move loses and changes no visit. All that's saved about a dog belongs to its present owner, and no former owner can see any of it.
- No two bookings ever overlap, lapsed ones included. There's one van, however many groomers. One may start as another ends.
- No booking replaces a stop marked "No visit recorded" unless the groomer has said that this visit didn't happen. Every booking form for the dog gives that day and asks. Her tick counts only for that day, and only if the booking is saved.
- A delay moves every ticked stop exactly once, or moves none, and changes nothing but their starts.
- A request holds no time, changes no booking, and never looks like one.
- Archiving a dog cancels its booking and drops its request, and restoring one never brings either back.
- A dog that has visits can't be removed. Nor can one whose booking stands, and the groomer is told to cancel that first. A lapsed booking doesn't stop it, and nor does one that an earlier release left on an archived dog.

## Other rules that a user would notice
Visits and figures:
- There are five fixed lengths, from 3 mm to 25 mm, so that a length always means the same in a dog's history.
- A length is shown as not tried if every gap at it was a tangle-free one that proves nothing. A report says when its gap was too long to count.
- The owner is told of a tangle that fell within the safe gap.
- Gaps are compared in days, and shown as weeks and days with no rounding.
- Correcting, deleting or back-filling a visit changes the estimates at once. A deleted visit never happened, so the gaps on each side of it become one, and its "Cut by someone else" goes with it.
- A visit whose year is over 20 before this one is refused as mistyped.
- If another groomer changes a visit's note while she's changing it too, her form shows all of their note, and she has to pick one before saving.
- A yearly cost is at today's price. Changing the currency converts no amounts.
- There are 7 days of warning before a limit, unless the groomer sets another number.
- "Today" is the date in the business's time zone, which is UTC until a groomer sets it.
- An owner may choose any length, even an untried one. The choice lasts until they change it, and they're asked to look at it again whenever it isn't up to date.

Dogs and owners:
- An owner can have up to 20 dogs, counting archived ones, and an invited owner can't be deleted while they have any.
- A dog can be moved, archived or not, to anyone else for whom the groomer could add one. She keeps or changes its address and phone in the same step, and is refused if they've changed since she saw them. The former owner is then answered as if the dog didn't exist.
- If a booking stands, the groomer is asked to confirm before archiving, and is told its day, its start and any warning.
- An archived dog leaves the board and keeps its reports. Its old visits can still be corrected, redated or deleted, and its price changed.

Bookings:
- A dog can have one booking, from today to 365 days ahead. A late day is allowed.
- A booking has a start and a duration, in 15-minute steps. It lasts up to 8 hours, 90 minutes by default, and ends by midnight. A start earlier today is allowed.
- Times are by the business's clock, and are shown from 0:00 to 24:00. Changing the time zone keeps them, and a change of the clocks is ignored.
- A refusal for an overlap names the earliest dog that's in the way, with its times and any warning.
- A booking with no time can be canceled as it is, but changing it needs a time.
- A lapsed booking can't be canceled. It keeps its time until the dog is booked again, archived or removed.

The diary:
- It opens on today, and counts the stops on each day of that week, from Monday to Sunday.
- A day's stops come in order of start, then those with no time, and then any other dog that had a visit that day, as done. Ties go by name. A booking that an earlier release left on an archived dog is no stop.
- A lapsed booking is marked "Done" if its day has a visit, and otherwise "No visit recorded". It has no warning.
- A stop that isn't done shows the owner's choice and its price.
- A visit can be recorded from a stop whose day has come, and its form starts with that day.
- A stop is "Tight" if it starts less than the travel time after the one before it ends, and that one is another owner's. That one may have lapsed, or be the last of the day before. The travel time is from 0 to 120 minutes, and 15 by default.

Running late:
- Each of today's stops that stands and has a time offers it. The delay is from 15 minutes to 3 hours, in 15-minute steps, and 15 by default.
- The form lists that stop and today's later ones that stand and have a time, each with its present and new times and any warning. All are ticked. She can untick any, even the first, but with none ticked it's refused.
- If a ticked stop would end after midnight, would overlap a booking that stays, or no longer has the day, times and warning that her form opened with, she's refused and told which dog. A change to an unticked stop matters only if it's then in the way.
- The form keeps the times that it opened with. If the diary changes meanwhile, it says so, and she can have it show the latest, keeping her ticks.

Requests:
- A dog has one request, for a day from tomorrow to 182 days ahead, with morning, afternoon or any time, and a note of up to 200 characters. A late day is allowed. An owner's change never replaces a request that they haven't seen.
- The groomer sees the number waiting from every screen. The diary lists them, earliest day first, and the board marks their dogs.
- A request waits until it's booked, declined, withdrawn or dropped, even after its day has passed or a visit is recorded.

Mail:
- An owner is mailed a link when their dog's latest visit is recorded, unless it was over a week ago. They're mailed again, on the same terms, for each correction to anything but the note, if that visit is then the latest. That mail says that the report was corrected. Deleting a visit sends none, and no mail has any findings.
- An owner gets one mail when a booking is made, gets a new day or start, or is canceled while it stands, as by archiving, and when a request is declined. It says which, with the day, any start and a link. A delay sends the mail for a new start, one for each dog that it moves.
- If the booking has either warning, or had one when it was canceled, the mail says that this is late for the coat.
- Mails about bookings that the relay couldn't take at first may arrive out of order, so each says that the dog's page has the latest.
- No mail about a dog goes to a disabled account or a former owner. Any that was waiting when the dog was moved is dropped, unless the relay is already taking it.
- Removing a dog drops any mail about it that was still waiting, except a cancellation. That still goes to its last owner, with no link.
