# Notes

## Open questions about the spec
The first four can hurt someone, so please decide them before a release.
- **Should one very long gap be trusted?** Today it is, as the spec says. If visits are missing from the record, as when a dog comes back tangle-free after a year in the archive, that year is called safe unless the groomer ticks "Cut by someone else". Deleting a visit joins two gaps in the same way, and drops that visit's tick. We could ask her to confirm a gap that's far longer than the dog's others.
- **Should a groomer be able to move a dog to another owner?** Today nobody can. If an invitation goes to a mistyped address, whoever gets it can read the dog's address and reports. Once the dog has a visit, the only cure is to disable that account, archive the dog and enter it all again.
- **Should anyone be able to join?** Today they can, under any name, and put 20 dogs on the board. One such account can also fill most of a 256 MB server's memory for a day by repeating an edit. The board still worked when we tried that, but a very large dog's page didn't. `anyone_may_join` in share/joining.stet makes it by invitation only.
- **Should an owner be mailed when a report is corrected?** Today they aren't, even from tangle-free to matted. They see it, and are asked to choose again, when they next open the app.
- **Should archiving a dog cancel its booking?** Today the booking is only hidden. It can't be canceled until the dog is restored, when it comes back.
- **Should a tangled arrival count against a gap?** The spec only says that a matted one does. So a tangled one neither proves a gap nor rules it out, and the owner is told if one fell within the safe gap, even after a cut elsewhere.
- **Does a mat ever expire?** The spec says "never", so one from years ago still limits that length.
- **Are gaps whole weeks?** They're compared in days and shown as weeks and days, since rounding would call a gap safe that was never tried.
- **What is the yearly cost?** We take the visits that it takes to cover 52 weeks, rounded up, times today's price for that dog at that length.
- **When is a dog "nearing" its limit?** From 7 days before it. The groomer can change that.
- **Is there one business on a server?** We assume so. Every groomer sees every dog.

## Rules that must always hold
Who may see and do what:
- A visitor can only sign in, join or reset a password. Whoever joins is an owner.
- An owner sees only their own dogs, and can't tell what other dogs there are.
- An owner can add their own dog and edit its name, breed, address and phone.
- Only a dog's owner chooses its next length.
- Only a groomer records, corrects or deletes a visit. An owner can't edit her findings.
- Only a groomer sets prices, books a visit, archives or removes a dog, or changes the settings.
- A groomer sees every dog, invites owners and adds dogs for them. An admin is a groomer who also gives out roles.

What the app says about a coat:
- A gap runs from one visit to the next, and belongs to the length that was left at the first of them.
- A gap is called safe only if the dog once arrived tangle-free after it, and never matted after one as short, at that length. The longest such gap is the one shown.
- An untried length shows no gap and no yearly cost. Nothing is borrowed from another length or another dog.
- A dog's limit is its last visit plus the safe gap for the length that was left then.
- A dog is never shown as fine once it has gone as long as it ever took to mat at its present length.
- A booking on or after such a wait is never shown without its warning.

What's saved:
- A dog has at most one visit a day, and no visit is recorded for a day that hasn't come.
- A dog never changes owner, and all that's saved about it belongs to that owner.
- A dog that has visits can't be removed.

## Other rules that a user would notice
- There are five fixed lengths, from 3 mm to 25 mm, so that a length always means the same in a dog's history.
- If the groomer notes that a coat was cut elsewhere between two visits, that gap can't prove anything safe. A mat at the end of it still counts, and the owner is still told of a tangle. If every gap at a length was tangle-free after such a cut, that length is shown as not tried.
- Correcting, deleting or back-filling a visit changes the estimates at once.
- A visit's price is the dog's own price plus the business's extra for that length. Until the dog has a price, no cost is shown. Changing the currency converts no amounts.
- An owner may choose any length, even an untried one. The choice stands until they change it. They're asked to look at it again whenever the latest report isn't the one that they had: if there's a newer one, or it's deleted, or anything but its note is corrected.
- "Today" is the date in the business's time zone, which is UTC until a groomer sets it.
- An owner can have up to 20 dogs, counting archived ones, and an invited owner can't be deleted while they have any.
- A visit whose year is over 20 before this one is refused as mistyped.
- A dog with no safe gap at its length has no limit. If it has matted at that length, it's still flagged as it nears that gap.
- A dog can have one booking, for today or any later day. It may be after the limit, and is then marked as late. It lapses when a visit is recorded on that day, or the day passes.
- An archived dog leaves the board and keeps its reports. It gets no new visit, booking or choice until it's restored. Its old visits can still be corrected, moved or deleted, and its price changed.
- An owner is mailed a link when their dog's latest visit is recorded, unless it was over a week ago or their account is disabled.
