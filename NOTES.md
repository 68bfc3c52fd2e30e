# Notes

## Open questions about the spec
None.

## Rules that must always hold
Who may see and do what:
- A visitor can only sign in, or set a password by a mailed link. New accounts are by invitation only, and those that people once made for themselves stay.
- An owner sees only their own dogs, and can't tell what other dogs there are.
- An owner can add their own dog and edit its name, breed, address and phone.
- Only a dog's owner chooses its next length.
- Only a groomer records, corrects or deletes a visit. An owner can't edit her findings.
- Only a groomer sets prices, books a visit, archives or removes a dog, or changes the settings.
- Only a groomer moves a dog to another owner. Afterwards only its new owner and the groomers can see anything about it, and no visit is lost or changed.
- A server has one business. A groomer sees every dog, invites owners and adds dogs for them. An admin is a groomer who also gives out roles.

What the app says about a coat:
- A gap runs from one visit to the next, and belongs to the length that was left at the first of them.
- A gap is called safe only if the dog once arrived tangle-free after it, and never matted after one as short, at that length. The longest such gap is the one shown.
- No gap of over 26 weeks (182 days) is ever called safe, and no mat is ever left out because its gap was long.
- A mat never expires. A tangle neither proves a gap nor rules it out.
- An untried length shows no gap and no yearly cost. Nothing is borrowed from another length or another dog.
- A dog's limit is its last visit plus the safe gap for the length that was left then.
- A dog is never shown as fine once it has gone as long as it ever took to mat at its present length.
- A booking on or after such a wait is never shown without its warning.

What's saved:
- A dog has at most one visit a day, and no visit is recorded for a day that hasn't come.
- Nothing but a move changes a dog's owner, and all that's saved about it belongs to its present owner.
- Archiving a dog cancels its booking, and restoring one never brings a booking back.
- A dog that has visits can't be removed.

## Other rules that a user would notice
- There are five fixed lengths, from 3 mm to 25 mm, so that a length always means the same in a dog's history.
- If the groomer notes that a coat was cut elsewhere between two visits, that gap can't prove anything safe. A mat at the end of it still counts, and the owner is still told of a tangle. If every gap at a length was tangle-free after such a cut, that length is shown as not tried.
- A tangle-free arrival after more than 26 weeks is treated in the same way, and its report says that the gap was too long to count. A tangle or a mat after such a gap counts as usual.
- The owner is told of a tangle that fell within the safe gap.
- Gaps are compared in days, and shown as weeks and days with no rounding.
- Correcting, deleting or back-filling a visit changes the estimates at once. A deleted visit never happened, so the gaps on each side of it become one, and its "Cut by someone else" goes with it.
- A year costs the whole visits that it takes to cover 52 weeks, at today's price.
- A dog is nearing its limit from 7 days before it, unless the groomer sets another number.
- A visit's price is the dog's own price plus the business's extra for that length. Until the dog has a price, no cost is shown. Changing the currency converts no amounts.
- An owner may choose any length, even an untried one. The choice stands until they change it. They're asked to look at it again whenever the latest report isn't the one that they had: if there's a newer one, or it's deleted, or anything but its note is corrected.
- "Today" is the date in the business's time zone, which is UTC until a groomer sets it.
- An owner can have up to 20 dogs, counting archived ones, and an invited owner can't be deleted while they have any.
- A dog can be moved, archived or not, to anyone else for whom the groomer could add one. Its visits, price and booking go with it, and the former owner's choice is dropped. She keeps or changes its address and phone in the same step.
- A move sends no mail. The former owner is answered as if the dog didn't exist, and mail about it that was still waiting for them is dropped, unless the relay is already taking it. So is mail about a dog that has been removed.
- A visit whose year is over 20 before this one is refused as mistyped.
- A dog with no safe gap at its length has no limit. If it has matted at that length, it's still flagged as it nears that gap.
- A dog can have one booking, for today or any later day. It may be after the limit, and is then marked as late. It lapses when a visit is recorded on that day, or the day passes.
- If a booking stands, the groomer is asked to confirm before archiving, and is told its date.
- An archived dog leaves the board and keeps its reports. It gets no new visit, booking or choice until it's restored. Its old visits can still be corrected, moved or deleted, and its price changed.
- An owner is mailed a link when their dog's latest visit is recorded, unless it was over a week ago or their account is disabled.
- They're mailed again, on the same terms, for each correction that changes anything but the note, if that visit is then the latest. The mail says that the report was corrected. Deleting a visit sends none, and no mail has any findings.
