# Notes

## Open questions about the spec
There are none.

## What must always hold
1. A seal number is never accepted twice, by a registration or a reseal, even after its pouch is closed out.
2. A pouch changes hands only when its holder has offered it and the receiver has acknowledged that same handover. Nobody is both.
3. When a seal is reported broken, its pouch and every pouch and item inside it, at any depth, are quarantined at once, and nothing else is.
4. Nothing that's quarantined changes hands: not by itself, not inside another pouch, and not on an earlier offer. Only a reseal gives a quarantined item a new seal.
5. Nothing leaves quarantine without a finding and its holder's step, by two different parties. A finding never undoes a report made after it.
6. A seal that has been found broken is never found intact.
7. A reseal loses no item: each is in the new pouch or in `MISSING`, never both. A missing item is never registered again.
8. A step that was answered with OK is never lost, even in a crash or a power failure.
9. A pouch's chain of custody shows every change of hands, including those it made inside another pouch, and is never rewritten.
10. A listing shows one moment, whatever is recorded while it's being sent.
11. Nobody acts under another party's name.
12. A pouch's list of items changes only by a correction that's in its chain, under its maker's name, and never once the pouch has changed hands.
13. However full the ledger has grown, at a limit of 32M or more, a request sent by itself gets its reply, also after a restart. A question gets its answer.
14. Every start tells the operator the ledger's last step.
15. One finding can name all of any pouch's items.

## Other rules
- A pouch has no recorded destination, and may take another pouch even after it has traveled.
- `item_in_use` or `item_missing` can confirm an item that a courier has guessed. A courier isn't shown the items that a finding calls missing, even when they reseal on it.
- There's no quota, and nothing is ever deleted. One party can use up seal numbers, take an item's reference first, or fill the memory.
- A nested pouch comes out only when the one around it is closed out or resealed. So a courier gets at a broken inner pouch by having the sound one around it reported, found broken and resealed.
- A pouch that a reseal lets out goes on showing the seal that it showed, even if its own is then reported.
- The pouches that one report quarantines are listed a layer at a time from the outside, and those in the same pouch in the order that they were put there. One that's released and quarantined again goes to the end. A restart never changes that order.
- If several reasons for a refusal apply, the caller's role and an unknown receiver come first, then an unknown or closed pouch, then who has it, whether it has traveled, whether it's nested or on offer, then quarantine, then the finding, and last a reseal's new seal. For `NEST`, that order covers both pouches together, and where their reasons rank equally, the inner pouch's comes first. A registration gives `seal_used`, then `item_missing`, then `item_in_use`, and a correction ends with the same two.
- The roster is read only at the start, and has to be an ordinary file, not a pipe. The server won't start if a name has two roles, a role is unknown or two names share a token.
- A party who leaves the roster still holds their pouches. To move those, give that name a new token.
- A connection is closed after ten idle minutes, or if a request takes over 30 seconds to arrive. A line without its line break never runs.
- From 70% of the memory limit, every step but `BROKEN` gets `try_later`, so no quarantine can be ended. Reports get it at about 84%, which leaves room to answer questions, and each one in progress counts as a megabyte. A step gets it sooner if there's no room to read its whole list: the longest takes 3 MB, so at 32M that's from about 66%. `forbidden` still comes first, but `bad_arguments` only for the part of the line that there was room for.
