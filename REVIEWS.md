# Reviews

## 2027-01-07, of commit 9448b42

Three bugs were found, all at the edges. None is in the rules for seals, handovers, quarantines or corrections.

### What was tried
All of it was on the built server, over TCP. In the inputs below, ann is a clerk, bo a courier and ida an auditor.

- 850,000 generated requests, compared with a model written for this review, through kills and clean restarts. Some ledgers were begun by the builds from before inspections and before corrections.
- Sixteen callers who raced for the same seal numbers while the server was killed or stopped. No `OK` step was lost, and no seal was taken twice.
- Three long `QUARANTINE` listings that were left unread while their pouches were released, corrected and reported again.
- Odd numbers, items, spacing and rosters, the longest lines, 1,000 nested pouches that were each reported and released, and 900 silent strangers.
- Ledgers that were filled to the memory limit in ten shapes, and others filled further by reports, at limits from 32 to 640 MB, with restarts.
- Data files that were cut, altered, deleted or unable to grow, a folder that was replaced while in use, and a second server on the same folder, directly and through a link.

### Bugs

**1. A full ledger can stop giving `QUARANTINE` and `CHAIN`, if one pouch has a long list of items.**

- Input: start with `STET_MEMORY=80M`, and send one request at a time. ann sends `REGISTER 1` with 1,000 items, which are the numbers 0 to 999 padded with zeros to 64 digits. She sends `REGISTER 2`, `REGISTER 3` and so on, until `ERR try_later` (about 165,000). bo sends `BROKEN 1`, `BROKEN 2` and so on, until `ERR try_later` (about 80,500). Stop the server with SIGTERM, and start it with the same limit. ida sends `QUARANTINE`, and then `CHAIN 1` on a new connection.
- Right answer: both listings, as she got them before the restart. NOTES.md says that reports stop in time to leave "room to answer questions", and README.md that "a full ledger still answers, before and after a restart".
- What it did: it reset each connection without a reply, and logged `task stopped: Memory`. So auditors can't see any of the quarantine. Asking again or restarting doesn't help, but a higher limit does, and no data is lost. `STATUS 1` and `CHAIN 2` still answer.
- How often: three runs of three. With 16,800 short items in the pouch, it was also seen at 64M after a restart, and at 32M without one. It depends on just where the ledger stops growing: the input above didn't show it at eleven other limits, from 32M to 640M.

**2. A log that's cut between two steps loses the later ones with no warning.**

- Input: on a fresh ledger, ann sends `REGISTER 1 item-1`, `REGISTER 2 item-2` and `REGISTER 3 item-3`, and bo sends `BROKEN 1`. Kill the server. Cut the log just after the second step, with `truncate -s 163 data/state_machine.0`, and start it with `DATA_THERE=1`.
- Right answer: a warning, at least. README.md says, "If the log is cut short after a crash, as by a bad copy, the server warns". That's all that tells an operator that seals may be used again.
- What it did: it started, and wrote nothing to standard error. `STATUS 1` gave `OK sealed holder=ann`, `REGISTER 3` gave `OK 3`, and `OFFER 1 bo` gave `OK 4`. A cut after any other whole step was as silent. One in the middle of a step does get the warning.

**3. An inspector can't find all of the largest pouch's items missing.**

- Input: ann sends `REGISTER 7` with the numbers 0 to 1007 padded with zeros to 64 digits, and then `ABCD`. That's 65,535 bytes, and gets `OK 1`. bo sends `BROKEN 7`. ida sends `INSPECT 7 broken` with those same items.
- Right answer: `OK 3`. A finding may name any of the pouch's own items, and a pouch that has been emptied is an ordinary thing to find.
- What it did: `ERR too_long`, and it closed the connection. A second finding replaces the first, so she can't send the list in parts. When she left `ABCD` out, the reseal put that lost item in the new, sealed pouch. It takes a list within a few bytes of the longest line.

### For the owner to decide
README.md or NOTES.md allows the first three. Each was tried, and could hurt someone.

- **A holder can wipe out a finding that items are missing.** After ida's `INSPECT 1 broken key`, bo, who holds the pouch, sends `BROKEN 1`, which voids it. Another inspector's `INSPECT 1 broken` and bo's reseal then put `KEY` in a sealed pouch, and `MISSING` is empty. Only the chain shows the first finding. Should a later finding have to account for those items?
- **A ledger that has lost steps goes on taking new ones.** Even when a cut log gets its warning, and even with `DATA_THERE=1`, the lost seal numbers and step numbers are given out again. The warning counts bytes, and doesn't say that steps were lost. Should the server wait for an operator instead?
- **Once steps and then reports have filled the memory, no broken seal can be reported.** Having no quota is settled. But in the input of bug 1, half of the pouches could no longer be reported, and they go on showing `sealed`.
- **Swapping the data folder under a running server can lose an `OK` step.** In one try, a step sent just after the folder was moved away and a copy put in its place got `OK`, and was gone after the restart. Later steps got `try_later`, and the log said why. README.md doesn't say to stop the server before restoring a copy.
