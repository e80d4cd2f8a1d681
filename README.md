# Diplomatic Pouch Custody Ledger

This is a TCP server that tracks sealed diplomatic pouches from a ministry's registry, through couriers, to an embassy. Clerks and couriers record what happens to each pouch, and auditors can then see who has held it and whether its seal is in doubt.

A *pouch* is known by its seal number, which is only ever used once. It carries items, and sometimes smaller pouches. The party who has it is its *holder*.

- A *step* is anything that the ledger records, such as a registration. Steps are numbered from 1.
- A *handover* takes two steps by two parties. The holder offers the pouch, and the receiver acknowledges that offer.
- A *report* is a step that says that a seal looks broken. It puts that pouch and all that's inside it in *quarantine*, where nothing can be handed over.
- A *finding* is a step in which an inspector, who mustn't be the holder, says whether the seal is really intact or broken. The quarantine ends only when the holder acts on a finding. They *release* an intact pouch, which dismisses its reports, or *reseal* a broken one's items under a new number.
- A pouch's *chain* is its chain of custody, which lists every step that concerned it.
- A pouch is *closed out* when its journey ends.

The ledger's rules for seals, handovers, quarantines and corrections are [proved](#whats-proved) for every step. Signing in, the wording of replies, surviving a crash and coping with a full memory are [only tested](#whats-only-tested).

## Trying it

Run these commands in one bash terminal, from the top of the project. First build the server:

```bash
stet build
```

Then make a *roster* of the parties who may sign in, and start the server on an empty ledger. Ann is a clerk (role 1), Bo is a courier (2) and Ida is an auditor (3), and each gets a random token.

```bash
demo=$(mktemp -d)
cat > "$demo/roster" <<END
ann 1 $(openssl rand -hex 16)
bo 2 $(openssl rand -hex 16)
ida 3 $(openssl rand -hex 16)
END
tmp/main --listen 127.0.0.1:7400 --roster "$demo/roster" --data "$demo/data" > "$demo/out" &
server=$!
until grep -qs listening "$demo/out" || ! kill -0 $server; do sleep 0.1; done
```

The server warns that it has no data yet. This function signs in with a party's token, sends one request and prints the reply:

```bash
ask() (
  token=$(awk -v name="$1" '$1 == name { print $3 }' "$demo/roster")
  exec 3<> /dev/tcp/127.0.0.1/7400
  printf 'AUTH %s\n%s\n' "$token" "${*:2}" >&3
  read -r signed_in <&3 && read -r reply <&3 && echo "$reply"
  case "$2 $reply" in "CHAIN OK "* | "QUARANTINE OK "* | "MISSING OK "*) head -n "${reply#OK }" <&3 ;; esac
)
```

Ann puts one pouch inside another, and hands them to Bo. Each reply is shown after a `#`. A step gets its number, and Bo acknowledges the offer by the number that it got.

```bash
ask ann REGISTER 101 memo-7   # OK 1
ask ann REGISTER 100 map-2    # OK 2
ask ann NEST 101 100          # OK 3
ask ann OFFER 100 bo          # OK 4
ask bo STATUS 100             # OK sealed holder=ann handover=4 to=bo
ask bo ACK 100 4              # OK 5
```

Bo reports the outer seal broken, which quarantines both pouches. Ida looks into it and finds the seal intact, so Bo can release the pouch and offer it again. The times in your chain will differ.

```bash
ask bo BROKEN 100             # OK 6
ask bo OFFER 100 ann          # ERR quarantined
ask ida QUARANTINE            # OK 2
                              # 100 bo 100 MAP-2
                              # 101 bo 100 MEMO-7
ask ida CHAIN 101             # OK 5
                              # 1 2027-01-07T09:30:00.102417Z ann REGISTER 101 MEMO-7
                              # 3 2027-01-07T09:30:00.171052Z ann NEST 101 100
                              # 4 2027-01-07T09:30:00.208836Z ann OFFER 100 bo
                              # 5 2027-01-07T09:30:00.250113Z bo ACK 100 4
                              # 6 2027-01-07T09:30:00.293541Z bo BROKEN 100
ask ida INSPECT 100 intact    # OK 7
ask bo RELEASE 100 7          # OK 8
ask bo OFFER 100 ann          # OK 9
```

Finally, stop the server and delete its ledger:

```bash
kill $server; wait $server; rm -r "$demo"
```

## The protocol

A request is one line of words, and the reply is `OK …` or `ERR reason`. Each party has a connection of their own, and first signs in with `AUTH token`. The reply to that gives their name and role, as in `OK ann clerk`.

These requests are the steps. Each gets `OK` and its number, once it's on disk.

| Request | Who | What it does |
|-|-|-|
| `REGISTER seal item…` | A clerk or a courier | Registers a pouch, which the caller then holds. It may have no items. |
| `CORRECT seal item…` | The party who registered or resealed it, while they hold it | Replaces its whole list of items, and frees those that are left off. The pouch may be nested, but mustn't have changed hands, be in quarantine, or be on offer or inside one that is. |
| `NEST inner outer` | The holder of both | Puts one pouch in another. It then changes hands with that one. |
| `OFFER seal receiver` | The holder | Offers a handover, whose number is this step's. |
| `ACK seal handover` | The receiver | Acknowledges it, and takes custody of the pouch and all that's inside. |
| `CANCEL seal handover` | Either of them | Withdraws or declines it. |
| `BROKEN seal` | Anyone | Quarantines the pouch and all that's inside. |
| `CLOSE seal` | A clerk who holds it | Ends its journey. Its items are delivered, and the pouches directly inside it can travel on. |
| `INSPECT seal intact`, `INSPECT seal broken item…` | A clerk or an auditor who doesn't hold it | Records a finding on a quarantined pouch, whose number is this step's. The items, if any, are those found missing. |
| `RELEASE seal inspection` | The holder, on an `intact` finding | Dismisses the reports on that seal. The pouch and all that's inside leave quarantine, except any with an undismissed report of its own, and what's inside that. An open offer stays open. |
| `RESEAL seal inspection new` | The holder, on a `broken` finding | Closes the pouch out. Its items, less the missing, go into a new pouch, whose chain starts as the old one's. The pouches directly inside come out, still in quarantine. |

A finding is open until it's acted on, replaced by a later one, or voided by a report on that pouch or one around it. While it's open, that seal can be reported again. A finding needn't repeat an earlier one's missing items, and only the one that's acted on counts, so an inspector should read the chain first.

These are the questions. A listing is `OK n`, and then n lines, which all show one moment.

| Request | Who | The reply |
|-|-|-|
| `STATUS seal` | Anyone | `sealed`, `quarantined` or `closed`, and `holder=`. Where they apply, `broken=` is the seal of the earliest undismissed report that covers it, `resealed=` the pouch that its items went on in, `inside=` the pouch around it, `handover=` and `to=` its open offer, and `inspection=` and `finding=` its open finding. |
| `CHAIN seal` | An auditor or a clerk | A listing of the steps taken on the pouch, or on one that it was inside, and of each nesting into it. A line has the step's number, time, party and request, as in `5 2027-01-07T09:30:00.250113Z bo ACK 100 4`. A chain's order is that of its step numbers, whatever its times say. |
| `QUARANTINE` | An auditor or a clerk | A listing of the pouches that are still in quarantine, oldest first. A line has the pouch's seal, its holder, the seal that was broken, and its items. |
| `MISSING` | An auditor or a clerk | A listing of the items that reseals left out, oldest first. A line has the item, the old seal, its holder and the finding's number. |

A seal is a number below 10^18, and `042` is the same as `42`. An item is up to 64 letters, digits and `-_./`, in either case. A party's name is up to 64 lower-case letters, digits and `-_.`.

A refused request changes nothing.

| `ERR` | Why |
|-|-|
| `sign_in_first`, `bad_token` | The first line wasn't `AUTH` and a valid token. The connection is closed. |
| `unknown_command`, `too_long` | The line isn't a command, or has over 65,536 bytes, not counting its line break. `INSPECT` may have 65,600, and `AUTH` only 1,024. The connection is closed. |
| `bad_arguments` | An argument is missing or malformed, or an item is listed twice. |
| `forbidden` | The caller's role doesn't allow it. |
| `seal_used` | That seal number has been used before. |
| `item_in_use` | An item is in another pouch that hasn't been closed out. |
| `item_missing` | An item is in `MISSING`, and can never be in a pouch again. |
| `unknown_pouch`, `closed` | There's no such pouch, or it has been closed out. |
| `not_holder`, `nested`, `on_offer` | The pouch is with someone else, inside another, or already offered. For `CORRECT`, an offer of a pouch around it counts too. |
| `has_traveled` | The pouch has changed hands, by itself or inside another, so it can't be corrected. Nor can one that it was resealed as. |
| `same_pouch`, `too_many_pouches` | A pouch can't go inside itself, and at most 1,000 can travel as one. |
| `same_party`, `unknown_receiver` | The receiver has to be another clerk or courier on the roster. `same_party` also means that an inspector holds the pouch. |
| `no_such_offer` | That handover isn't open on that pouch. |
| `not_receiver`, `not_involved` | The handover is someone else's to acknowledge, or to cancel. |
| `quarantined`, `encloses_quarantined` | The pouch is in quarantine, or one inside it is. |
| `already_reported` | That seal has an undismissed report, and no open finding. |
| `not_quarantined`, `outer_quarantined` | Only a quarantined pouch can be inspected, and only once the one around it isn't. |
| `unknown_item` | An item in the finding isn't that pouch's own. |
| `found_broken` | That seal has been found broken, so it can't be found intact. |
| `no_such_inspection`, `wrong_finding` | That finding isn't open on that pouch, or it calls for the other step. |
| `try_later` | The disk or memory is full or failing, or an address has sent too many wrong tokens. |

After `ERR outcome_unknown`, or no reply, a step may or may not have been recorded. Look with `STATUS` before you send it again.

## For the operator

The server takes three options, which are `--listen HOST:PORT`, `--roster FILE` and `--data FOLDER`.

### The roster and the network

The roster has a line for each party, with a name, a role (1 for a clerk, 2 for a courier, 3 for an auditor) and a token. In place of a token, it can have `sha256:` and the token's hash in hex.

Use random tokens, as the example does. Wrong ones are limited only if they're under 16 bytes and come from a public address, so behind a proxy nobody is limited.

Connections aren't encrypted, so put a TLS proxy or a VPN in front of any that leave the machine.

No party has a limit on connections. One party can take them all, and then nobody else can report a seal. A listing is cut off if its reader pauses for a minute.

### The data

Once there is data, set `DATA_THERE=1`, so that a mistyped folder stops the server. Otherwise it starts an empty ledger, which would accept old seal numbers. Stop the server before you replace its folder, or a step that gets `OK` meanwhile can be lost. Before an upgrade, stop the old build with SIGTERM, since a new build won't replay the log that a crash leaves. Older ledgers open as they are, but a build without `CORRECT` can't be counted on to read what this one saves.

At every start, before it listens, the server writes `ledger: last step N` to standard error. **Compare N with the highest step number that anyone was given.** If the log has been cut short, as by a bad copy, the server starts without the steps that were cut off, and would accept their seal numbers again. It warns of a cut in the middle of a step, but one between two steps can go unnoticed.

The folder holds a log of steps and a *snapshot* of the ledger, which is checked as it's loaded. The server won't start on one that has a seal number twice, an item or a pouch in two pouches, an offer to its own maker, a pouch that's inside itself or disagrees with the one around it, a chain that names a missing step, a finding that its pouch couldn't have, or a missing item that's in a pouch. Nor will it if the snapshot's quarantine has a pouch twice, or one that isn't quarantined, or would show a list of items that has been replaced. A quarantined pouch that it leaves out is listed anyway, after the others.

### Memory

The whole ledger is kept in memory. The limit is `STET_MEMORY`, or else the container's or the machine's memory. Steps get `try_later` once the ledger nears it, until the server is restarted with more. A full ledger takes up to 84% of the limit, and has been measured at up to 90% after a restart. From about 93% the server answers nobody, so **don't restart a full one with less.**

A million newly registered pouches, with two items each, took 650 MB, and a second to load. Each step on a pouch adds 8 bytes for every pouch inside it, and a reseal copies its pouch's chain. A pouch's time in quarantine is remembered after it ends, and takes some 130 bytes. Once any quarantine has ended, a correction may also keep the list that it replaces, for a listing that's still being sent.

## What's proved

The rules below share these gaps:

- They're about calls that return, so they don't rule out a panic.
- "Accepted" means by the ledger. Before a step gets there, it can be refused for the caller's role, an unknown receiver, or a lack of memory or disk.
- It's only tested that a restart brings back the same ledger. So "never" is proved from one step to the next, and tested across a restart. That includes remembering which seals are used and which pouches have changed hands.
- It's only tested that a reply says what the ledger holds, whether it's a step's number, a `STATUS` or a line of a listing.

These hold of every ledger, including one that's loaded from a snapshot (src/ledger.stet):

- No pouch is inside itself, at any depth. A nested pouch has the same holder as the one around it, and is in quarantine if that one is.
- The quarantine's list, as it stands, has each quarantined pouch exactly once, and nothing else.
- An item is in at most one pouch that hasn't been closed out, and in none if it's missing. No offer is to the pouch's own holder.
- A pouch that has an undismissed report, or was ever found broken, is in quarantine or closed out. An open finding is never the holder's own.

These hold of any step that's given to the ledger:

- A registration is accepted exactly when its seal number is new and its items are neither missing nor in a pouch that's *underway*, meaning not closed out. A reseal's seal number is new too. No step frees a seal number, or changes anything about a pouch that's closed out.
- A correction is accepted exactly when it's from the holder of a sealed pouch that hasn't changed hands, neither that pouch nor any around it is on offer, and its items are neither missing nor in another pouch that's underway. Its list is then the pouch's, in that order.
- Once a pouch has changed hands, its items never change, and nor do those of a pouch that it's resealed as. Before that, they change only by a correction that's in its chain, under the name of the party who made the pouch.
- An offer is accepted exactly when it's from the pouch's holder to someone else, the pouch isn't closed out, nested or already on offer, and neither it nor any pouch inside it is in quarantine. It stays open until it's acknowledged, or one of its two parties cancels it, as either always can.
- An acknowledgement is accepted exactly when it's from the receiver of that open offer, and neither the pouch nor any inside it is in quarantine. It moves the pouch and all that's inside. Nothing else changes a holder.
- A report on a pouch that hasn't been closed out is accepted exactly when that seal has no undismissed report, or has an open finding. It quarantines that pouch and every pouch inside it, at any depth, and no other. No other step quarantines anything.
- A quarantined pouch keeps its holder and its items, and none of those can be put in another pouch by a registration or a correction. It leaves quarantine only when its holder releases or reseals on another party's open finding, on that pouch or one around it.
- `INSPECT`, `RELEASE` and `RESEAL` are each accepted exactly when the pouch, its holder and its finding are as the tables above require. Only `INSPECT` opens a finding, and a report voids those on its pouch and inside it.
- A release dismisses the reports on its own seal and no others. It frees just the pouches in it that no other report is on or around, and each of the rest shows the earliest such report. So a finding never undoes a later report.
- A reseal closes just its own pouch, and lets out just those directly inside it, in quarantine as they were. Each of its items is then in the new pouch or is missing, and never both. The new pouch is sealed, and has the same holder, the other items in their order, and the whole chain. No other step changes what's missing.
- The ledger keeps what it needs to finish a `QUARANTINE` listing that has begun: no later step changes a pouch's place, holder, broken seal or items as of that moment. Only a report adds to the list, at its end.
- `NEST` moves just the inner pouch. It takes two different pouches that the party holds, where neither is closed out, nested or on offer, and neither is in quarantine or encloses one that is. It can then be refused only as `too_many_pouches`. That the limit is 1,000 is only tested.
- `CLOSE` closes just its own pouch, and lets out just those directly inside it. It's accepted exactly when the party holds the pouch, and that isn't closed out, nested, on offer or itself in quarantine.
- A step goes once into the chain of its pouch, of each pouch inside that, and of a nesting's outer pouch or a reseal's new one, and into no other. So a chain has every step that changed its pouch's holder, and the report that quarantined it. Neither a chain nor the steps in it are ever rewritten.
- A step that the ledger refuses changes nothing.

These hold between a parsed request and the ledger (src/talk.stet, src/replies.stet, src/engine.stet and src/queries.stet):

- A step is the one that was asked for, under the name that signed in on that connection. An auditor can only report or inspect, a courier can't inspect, and only a clerk can close a pouch out. No report is refused for the caller's role, but that it then reaches the ledger is only tested.
- A line that's marked as partial, because there was no room for the rest, never reaches the ledger. Marking it is only tested.
- A courier gets no listing, and the line that `STATUS` prints doesn't depend on the pouch's items.
- A page of `QUARANTINE`, `CHAIN` or `MISSING` has its listing's entries in order, and skips none. For `QUARANTINE`, those are the pouches that hadn't left it when the listing began. That a whole listing shows one moment is only tested.

## What's only tested

These tests run the server on a simulated machine (src/scenes/), or run one of its modules:

- They try reading the roster, checking tokens, who can receive a pouch, parsing, the wording of replies, and joining a listing's pages, which includes leaving off the lines that came later.
- They compare the server with a plain model, on generated steps and restarts. That shows that a valid request gets through to the ledger, which reason a refusal gives, and the order in which one report lists its pouches, or one reseal its missing items.
- They check that an `OK` step survives a kill, a power failure or a bad disk, and that a snapshot brings back the same ledger, even one from before there were inspections or corrections. That includes working out from the chains which pouches have changed hands.
- They check that concurrent offers, acknowledgements and reports fit some sequential order. A report at the same time as a release or a reseal isn't undone, and a correction at the same time as an offer, a report or a registration comes wholly before or after it.
- They try the timeouts for an idle connection and a slow request, and the limit on wrong tokens. A line that's cut short never runs.
- They try the limits on a line's size. A long line means the same once its padding is dropped, and one finding can name all of any pouch's items.
- They check that a start gives the ledger's last step, wherever its log was cut.
- They check that a courier's other replies don't depend on the items, apart from `item_in_use` and `item_missing`, and that no token reaches the log or the ledger's files.

The scripts in test/ use real sockets and real memory:

- They try the largest line, the limit of 1,000 pouches, ending their quarantine, correcting the innermost, and a long listing that's read slowly.
- They check that a seal can be reported when memory is short. A full ledger answers each question and replies to the longest lines, before and after a restart, at limits from 32M to 80M and with up to about 90% in use.
- They check that neither a report nor a restart makes the ledger's memory jump, while it's far below the limit.
- They run the example above.

`stet prove --thorough` checks the proofs, and `stet test --thorough --scripts` runs all of the tests.
