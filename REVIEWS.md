# Reviews

## 2027-01-07, of commit 9448b42

Three bugs were found, all at the edges. None is in the rules for seals, handovers, quarantines or corrections.

### What was tried
All of it was on the built server, over TCP. In the inputs below, ann is a clerk, bo a courier and ida an auditor.

- 850,000 generated requests, compared with a model written for this review, through kills and clean restarts. Some ledgers were begun by the builds from before inspections and before corrections.
- Sixteen callers who raced for the same seal numbers while the server was killed or stopped. No `OK` step was lost, and no seal was taken twice.
- Three long `QUARANTINE` listings that were left unread while their pouches were released, corrected and reported again.
- Odd numbers, items, spacing and rosters, the longest lines, 1,000 nested pouches that were each reported and released, and 900 silent strangers.
- Ledgers that were filled to the memory limit in ten shapes, and others filled further by reports, at limits from 32 to 640 MB, with restarts.
- Data files that were cut, altered, deleted or unable to grow, a folder that was replaced while in use, and a second server on the same folder, directly and through a link.

### Bugs

**1. A full ledger can stop giving `QUARANTINE` and `CHAIN`, if one pouch has a long list of items.**

- Input: start with `STET_MEMORY=80M`, and send one request at a time. ann sends `REGISTER 1` with 1,000 items, which are the numbers 0 to 999 padded with zeros to 64 digits. She sends `REGISTER 2`, `REGISTER 3` and so on, until `ERR try_later` (about 165,000). bo sends `BROKEN 1`, `BROKEN 2` and so on, until `ERR try_later` (about 80,500). Stop the server with SIGTERM, and start it with the same limit. ida sends `QUARANTINE`, and then `CHAIN 1` on a new connection.
- Right answer: both listings, as she got them before the restart. NOTES.md says that reports stop in time to leave "room to answer questions", and README.md that "a full ledger still answers, before and after a restart".
- What it did: it reset each connection without a reply, and logged `task stopped: Memory`. So auditors can't see any of the quarantine. Asking again or restarting doesn't help, but a higher limit does, and no data is lost. `STATUS 1` and `CHAIN 2` still answer.
- How often: three runs of three. With 16,800 short items in the pouch, it was also seen at 64M after a restart, and at 32M without one. It depends on just where the ledger stops growing: the input above didn't show it at eleven other limits, from 32M to 640M.

**2. A log that's cut between two steps loses the later ones with no warning.**

- Input: on a fresh ledger, ann sends `REGISTER 1 item-1`, `REGISTER 2 item-2` and `REGISTER 3 item-3`, and bo sends `BROKEN 1`. Kill the server. Cut the log just after the second step, with `truncate -s 163 data/state_machine.0`, and start it with `DATA_THERE=1`.
- Right answer: a warning, at least. README.md says, "If the log is cut short after a crash, as by a bad copy, the server warns". That's all that tells an operator that seals may be used again.
- What it did: it started, and wrote nothing to standard error. `STATUS 1` gave `OK sealed holder=ann`, `REGISTER 3` gave `OK 3`, and `OFFER 1 bo` gave `OK 4`. A cut after any other whole step was as silent. One in the middle of a step does get the warning.

**3. An inspector can't find all of the largest pouch's items missing.**

- Input: ann sends `REGISTER 7` with the numbers 0 to 1007 padded with zeros to 64 digits, and then `ABCD`. That's 65,535 bytes, and gets `OK 1`. bo sends `BROKEN 7`. ida sends `INSPECT 7 broken` with those same items.
- Right answer: `OK 3`. A finding may name any of the pouch's own items, and a pouch that has been emptied is an ordinary thing to find.
- What it did: `ERR too_long`, and it closed the connection. A second finding replaces the first, so she can't send the list in parts. When she left `ABCD` out, the reseal put that lost item in the new, sealed pouch. It takes a list within a few bytes of the longest line.

### For the owner to decide
README.md or NOTES.md allows the first three. Each was tried, and could hurt someone.

- **A holder can wipe out a finding that items are missing.** After ida's `INSPECT 1 broken key`, bo, who holds the pouch, sends `BROKEN 1`, which voids it. Another inspector's `INSPECT 1 broken` and bo's reseal then put `KEY` in a sealed pouch, and `MISSING` is empty. Only the chain shows the first finding. Should a later finding have to account for those items?
- **A ledger that has lost steps goes on taking new ones.** Even when a cut log gets its warning, and even with `DATA_THERE=1`, the lost seal numbers and step numbers are given out again. The warning counts bytes, and doesn't say that steps were lost. Should the server wait for an operator instead?
- **Once steps and then reports have filled the memory, no broken seal can be reported.** Having no quota is settled. But in the input of bug 1, half of the pouches could no longer be reported, and they go on showing `sealed`.
- **Swapping the data folder under a running server can lose an `OK` step.** In one try, a step sent just after the folder was moved away and a copy put in its place got `OK`, and was gone after the restart. Later steps got `try_later`, and the log said why. README.md doesn't say to stop the server before restoring a copy.

## 2027-01-07, second review, of commit 359bdf9

Two small bugs were found. Neither loses data or gets a step wrongly accepted. The code hasn't changed since the review above, so its three bugs are still open, and I didn't try them again.

### What was tried
I looked where that review didn't, on the built server over TCP. Here eve is a second clerk, and cy a second courier.

- Writes, syncs, reads and truncations that really failed, in 35 patterns, at the start or under six callers. No `OK` step was lost, and no `try_later` step was kept.
- Ledgers that were filled by reseals, missing items, corrections, closed pouches and deep releases, at limits from 32 to 256 MB. Others were filled further by reports, and then met a disk that took no more. Their listings were the same after kills and restarts.
- Four million pouches, with half of them in quarantine. The longest wait during the filling was a second, and a restart took under ten. Seal numbers in regular patterns were no slower.
- Up to 1,500 callers who registered or reported at once, 400 who listed at once, and thousands of races among `ACK`, `BROKEN` and `CORRECT`, to compare the times in their chains.
- Batches sent without waiting for replies, and then cut off by SIGTERM, a bad line or the client's half-close. Each step that was recorded got its `OK`.
- Upgrades and downgrades among three builds, after a kill and after SIGTERM. A folder that was copied while in use, mistyped folders with `DATA_THERE`, other signals, and tokens that are odd or shared by way of their hash. None brought the server up on a wrong ledger, or signed in the wrong party.
- The order of refusals in NOTES.md, where several apply.

### Bugs

**1. On a full ledger, a step with a long list of items resets the connection, in place of `try_later`.**

- Input: start with `STET_MEMORY=48M`, and send one request at a time. ann sends `REGISTER 0`, `REGISTER 1` and so on, until `ERR try_later` (at 93,313). She then sends `REGISTER 9999999` with the numbers 1 to 12,000 as its items, which is about 61 KB. On a new connection, she sends `CORRECT 0` with the same items.
- Right answer: `ERR try_later` to both, as a short `REGISTER` gets. README.md says, "Steps get `try_later` once the ledger nears" the limit. With no reply, she has to assume that the step may have been recorded, and `STATUS` can't show whether a correction was.
- What it did: it reset each connection without a reply, and logged `task stopped: Memory`. Neither step was recorded.
- How often: three runs of three at 48M and at 32M, and one of one at 64M and at 80M. It gave `try_later` at 96M, 128M, 160M and 256M. It's like bug 1 of the review above, but needs no report, no restart and no long list in the ledger.

**2. `NEST` can give the wrong one of two reasons for a refusal.**

- Input: on a fresh ledger, ann sends `REGISTER 1`, eve sends `REGISTER 2`, and ann sends `OFFER 1 bo` and then `NEST 1 2`.
- Right answer: `ERR not_holder`, since eve holds 2. NOTES.md puts "who has it" before "whether it's nested or on offer", and `NEST 2 1` does get `not_holder`.
- What it did: `ERR on_offer`. So ann may withdraw a good offer, only to be refused again. If her pouch is inside another, she gets `ERR nested` in the same way.

### For the owner to decide
Nothing in the documents rules these out. Each was tried, and could hurt someone.

- **Closing a pouch out shuts out a report on it, and frees the pouches that were inside.** ann nests 1 in 2, and 2 goes by way of bo to eve, who sends `CLOSE 2`. bo's `BROKEN 2` then gets `ERR closed`, and eve hands 1 on to cy as sealed. NOTES.md allows this, but a clerk who has opened a pouch can use it to get ahead of a report. Should a late report reach the pouches that are still underway?
- **A clerk can clear a pouch that she packed and has just handed over.** ann registers 1 and hands it to bo, who reports it. ann's `INSPECT 1 intact` and bo's `RELEASE` end the quarantine. So the only two people who ever held it can clear it between them. Should an inspector be someone who has never held it?
- **An inspector can't record that an inner pouch is gone.** With 1 inside 2, `INSPECT 2 broken` gets `unknown_item` for that pouch or its items. After the reseal, `MISSING` is empty, and `QUARANTINE` says that bo holds 1 and its items. To get them into `MISSING`, she has to inspect a pouch that isn't there, and bo has to reseal it, which leaves an empty, sealed pouch that doesn't exist.
- **One party can take every connection.** With a limit of 1,024 open files, bo signed in 448 times and sent nothing more. Everyone else's connection was then closed without a reply, so nobody could report a seal. This is the server library's limit, but a terminal that leaks connections would reach it. Should each party have a share?
- **The times in a chain aren't always in order, or of one width.** With hundreds of callers sending long lists, a step was dated up to 12 ms before the one above it. And a time that ends in 000 is printed short, as in `16:57:58.676Z`, so it sorts wrongly as text. The step numbers are always in order, but README.md doesn't tell auditors to go by those.
- **A long listing is cut off if its reader pauses.** `QUARANTINE` with two million lines survived a pause of 45 seconds, and was reset after one of 75. That's the library's limit of a minute, which an auditor with a pager could meet, and NOTES.md doesn't list it with the other two timeouts.
