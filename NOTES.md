# Notes

## Open questions about the spec
- **How does a quarantine end?** The spec gives no way, so it never does. A quarantined pouch stays with its holder, can't be closed out, and its items can't be packed again.
- **Who may report a broken seal?** Anyone who has signed in, holder or not. The report carries their name, but a false one can't be undone.
- **What of a sound pouch around a quarantined one?** It isn't quarantined, but it can't be handed over, since the quarantined one would go with it. A clerk who holds it can close it out, which frees the rest. A courier who holds it has no way to pass it on, or the sound pouches inside it, so one false report strands them all for good.
- **Can a seal be reported broken after its pouch is closed out?** No. The journey is over, and its items may be in other pouches by then. So if a break is found just after closing out, the pouches that were inside can travel on unless each is reported.
- **May a pouch be nested in one that has already traveled?** Yes, by whoever holds both. The spec doesn't say when packing ends. Both chains of custody show it.
- **Who closes a pouch out?** Any clerk who holds it. An embassy's registry signs in as a clerk, and a pouch has no recorded destination.
- **Are a pouch's items a secret from couriers?** They get no listing, but a courier who guesses an item's reference can learn that it's underway, since `REGISTER` then gives `item_in_use`. Only clerks registering would close that.
- **Should a party have a quota?** There's none, and nothing is ever deleted. One courier can use up seal numbers, keep an item's reference from the registry by registering it first, or fill the memory, which stops everyone's steps. Offering and withdrawing 1,000 nested pouches fills a gigabyte in some 90,000 requests.

## What must always hold
1. A seal number is never accepted twice, even after its pouch is closed out.
2. A pouch changes hands only when its holder has offered it and the receiver has acknowledged that same handover. Nobody is both.
3. When a seal is reported broken, its pouch and every pouch and item inside it, at any depth, are quarantined at once, and nothing else is.
4. Nothing that's quarantined changes hands: not by itself, not inside another pouch, not on an earlier offer, and not repacked under a new seal.
5. A step that was answered with OK is never lost, even in a crash or a power failure.
6. A pouch's chain of custody shows every change of hands, including those it made inside another pouch, and is never rewritten.
7. Nobody acts under another party's name.

## Other rules
- An offer never expires. One that a broken seal has blocked stays open until it's canceled.
- A pouch that's in quarantine, or encloses one that is, can't be nested or take another pouch.
- A nested pouch comes out only when the one around it is closed out.
- A report on an inner pouch is in the chains of that pouch and its contents, and not of those around it.
- The pouches that one report quarantines are listed a layer at a time from the outside, and those in the same pouch in the order that they were put there. A restart never changes that order.
- If several reasons for a refusal apply, the caller's role and an unknown receiver come first, then an unknown or closed pouch, then who has it or was offered it, and then quarantine.
- A delivered item can be registered again, in a new pouch.
- The roster is read only at the start, and has to be an ordinary file, not a pipe. The server won't start if a name has two roles, a role is unknown or two names share a token.
- A party who leaves the roster still holds their pouches. To move those, give that name a new token.
- A connection is closed after ten idle minutes, or if a request takes over 30 seconds to arrive. A line without its line break never runs.
- From 70% of the memory limit, every step is refused but `BROKEN`. Reports are refused too at about 84%, which leaves room to answer questions. Each report in progress counts as a megabyte.
