# Firewall Change Rehearsal

This is an HTTP service for tidying firewall rules without cutting off a laboratory or a pager. One administrator uploads a *batch* of insertions, removals and moves. The service shows exactly what would open or close, and which rules are hidden by earlier ones. It checks that each *required* connection would still get through, and that each *forbidden* one would stay shut. A second administrator then accepts the batch, and downloads the lists to install.

## A first batch
Build the service and start it. Olga is its owner, which makes her the first administrator.

    stet build
    OWNER_NAME=olga OWNER_PASSWORD='a long password' tmp/main

It listens on `HOST` and `PORT` (127.0.0.1:8080), and keeps its data in the folder `DATA` (data/). Run this in another terminal, which needs bash, curl and python3:

```sh
api() { curl -s -w '\n' -H "Authorization: Bearer $1" "127.0.0.1:8080$2" ${3:+--json "$3"}; }
post() { curl -s "127.0.0.1:8080$1" --json "$2"; }
field() { python3 -c "import json, sys; print(json.load(sys.stdin)['$1'])"; }

# Olga invites Ann.
OLGA=$(post /login '{"name": "olga", "password": "a long password"}' | field token)
CODE=$(api $OLGA /administrators '{"name": "ann"}' | field code)
post /join '{"code": "'$CODE'", "password": "another long one"}'
ANN=$(post /login '{"name": "ann", "password": "another long one"}' | field token)

# Ann records a firewall as it is today, and a connection that must keep working.
api $ANN /firewalls '{"name": "ward", "default_action": "deny", "rules": [
  {"name": "old-lab", "action": "allow", "protocol": "tcp", "source": "10.1.0.0/16", "destination": "10.9.0.0/24"}]}'
api $ANN /required-connections '{"name": "lab-results", "route": ["ward"],
  "protocol": "tcp", "source": "10.1.0.0/16", "destination": "10.9.0.5", "destination_port": 2575}'

# She replaces the broad rule with a narrow one.
ID=$(api $ANN /batches '{"title": "Narrow the lab rule", "edits": {"ward": [
  {"op": "insert", "before": "old-lab", "rule": {"name": "hl7", "action": "allow",
    "protocol": "tcp", "source": "10.1.0.0/16", "destination": "10.9.0.5", "destination_port": 2575}},
  {"op": "remove", "rule": "old-lab"}]}}' | field id)

# Olga looks, accepts and downloads.
api $OLGA /batches/$ID/firewalls/ward
api $OLGA /batches/$ID/checks
api $OLGA /batches/$ID/accept '{}'
api $OLGA /batches/$ID/lists
```

Olga is shown one change. It covers all of `traffic` apart from what's in `except`, and a null rule means the firewall's default.

```json
{"effect": "closes", "rule_before": "old-lab", "rule_after": null,
 "traffic": {"protocol": "tcp", "source": "10.1.0.0/16", "source_port": "any", "destination": "10.9.0.0/24", "destination_port": "any"},
 "except": [{"protocol": "tcp", "source": "10.1.0.0/16", "source_port": "any", "destination": "10.9.0.5", "destination_port": "2575"}],
 "example": {"protocol": "tcp", "source": "10.1.0.1", "source_port": 49152, "destination": "10.9.0.1", "destination_port": 443}}
```

## Keeping a connection shut
A forbidden connection *leaks* if any of its traffic is allowed by every firewall on its route. Different firewalls may stop different parts of it. A batch is installed in *steps* of one firewall each, and no step may leak. This example goes on from the first:

```sh
# "core" keeps guests from the laboratory, and Ann records that it must stay that way.
GUESTS='"protocol": "tcp", "source": "10.50.0.0/16", "destination": "10.9.0.0/24"'
BLOCK='{"name": "no-guests", "action": "deny", '$GUESTS'}'
api $ANN /firewalls '{"name": "lobby", "default_action": "allow", "rules": []}'
api $ANN /firewalls '{"name": "core", "default_action": "allow", "rules": ['"$BLOCK"']}'
api $ANN /forbidden-connections '{"name": "guests", "route": ["lobby", "core"], '"$GUESTS"'}'

# She moves the block to "lobby", but has "core" installed first.
ID=$(api $ANN /batches '{"title": "Move the block", "install_order": ["core", "lobby"], "edits": {
  "core": [{"op": "remove", "rule": "no-guests"}],
  "lobby": [{"op": "insert", "rule": '"$BLOCK"'}]}}' | field id)
api $OLGA /batches/$ID/checks
```

The checks have this entry in `leaks`. Its example gets through once `core` is installed, by the rules in `allowed_by`. With the order `["lobby", "core"]`, the batch would be accepted.

```json
{"forbidden_connection": "guests", "temporary": true, "after_installing": "core",
 "example": {"protocol": "tcp", "source": "10.50.0.1", "source_port": 49152, "destination": "10.9.0.1", "destination_port": 443},
 "allowed_by": [{"firewall": "lobby", "rule": null}, {"firewall": "core", "rule": null}]}
```

There's one entry for each connection that leaks, in order of name. If it still leaks after the last step, `temporary` is false, and `after_installing` names that step. Otherwise it names the earliest step that leaks.

## Retiring a firewall
When a firewall leaves the network, the owner retires it. That removes it, and takes it off every connection's route. Its open batches become stale, and its accepted ones are superseded.

```sh
api $OLGA /firewalls/lobby/retire '{}'
```

The reply names the connections whose routes were shortened, in ASCII order.

```json
{"required_connections": [], "forbidden_connections": ["guests"]}
```

A firewall that's registered again is on no route, and if it has the same list, its open batches are no longer stale. So after a mistaken retirement, restore the routes before any batch is accepted. Register the firewall, remove each connection that the reply named, and add it again with its whole route.

## The API

| Route | What it does |
|-|-|
| `POST /batches`, `GET /batches`, `GET /batches/:id` | Uploads and rehearses, lists and shows batches |
| `GET /batches/:id/firewalls/:name` | Shows one firewall's edits, changes, and hidden rules before and after |
| `GET /batches/:id/checks` | Shows what an open batch would block or leak now, where, and by which rule |
| `POST /batches/:id/accept`, `/reject` | Decides a batch |
| `GET /batches/:id/lists` | Downloads an accepted batch's lists, in its `install_order` and in the form that firewalls are registered in |
| `POST /firewalls`, `GET /firewalls`, `GET /firewalls/:name` | Registers, lists and shows firewalls |
| `GET /firewalls/:name/hidden-rules` | Shows the current list's hidden rules, and the rules that cover them |
| `POST` and `GET /required-connections`, `/forbidden-connections` | Adds and lists connections |
| `DELETE /firewalls/:name`, `/required-connections/:name`, `/forbidden-connections/:name` | Removes one (owner only) |
| `POST /firewalls/:name/retire` | Retires a firewall (owner only) |
| `GET /administrators` | Lists them, each with `is_owner`, `is_invited` and `is_disabled` |
| `POST /administrators`, `DELETE /administrators/:id` | Invites or disables one (owner only) |
| `POST /login`, `/logout`, `/join`, `/password` | Begins or ends a session, takes up an invitation, or changes `old_password` to `new_password` |

- A `protocol` is `tcp`, `udp`, `icmp`, `any`, or an IP protocol number or range such as `"50-51"`.
- A `source` or `destination` is `any`, `10.9.0.5`, `10.1.0.0/16` or `10.0.0.9-10.0.1.2`.
- A `source_port` or `destination_port` is `any`, which is the default, `2575` or `"8000-8080"`. Only `tcp` and `udp` take ports.
- Edits apply in order. A move is `{"op": "move", "rule": "a", "before": "b"}`. With no `before`, an insertion or a move goes to the end.
- An `install_order` has to name each of the batch's firewalls exactly once, or the upload gets 422 `bad_order`. Without one, the order is by name, in ASCII.
- If a reply's `next` isn't null, pass it as `?from=` to get the rest.
- A write to a firewall, a connection or a batch that's repeated within a day, with the same `Idempotency-Key` header, gets its first reply and isn't done again.

## When a call is refused
An error is `{"error": code, "message": text}`, with the `field` at fault if there is one. The errors `blocked`, `leaks` and `superseded` also have the evidence, in a field of that name.

**Accepting** is refused with `not_open`, `own_batch`, `author_disabled`, `stale` or `blocked`, and after those with 409 `leaks`. A batch is stale while one of its firewalls doesn't have the list that it was rehearsed on, so upload it again. For a temporary leak, reorder the batch, or split it so that new blocks go in before old ones come out.

**Requiring** a connection that's blocked gets 409 `blocked`, and **forbidding** one that leaks gets 409 `leaks`, with a null `after_installing`. Open or shut it with a batch first.

**A download** has all of the batch's lists or none, and its own `superseded` is always empty. It gets 409 for the first of these reasons that applies, and works again once the cause is gone:
- `not_accepted` means that the batch is open or was rejected.
- `superseded` names the batch's firewalls that are gone or have another list now. `GET /firewalls/:name` gives each current list.
- `leaks` means that a step would open a forbidden connection that's shut before the first step. Each entry names the earliest such step. The batch's firewalls begin with the lists that it was rehearsed on, and the other lists, the connections and their routes are taken as they are now.

So a later retirement, forbidden connection or batch can make a download leak. If the refused batch is already installed, there's nothing to do. Otherwise, do one of these:
- Accept a batch that puts the block on a firewall of the route that isn't in the refused batch, and install that first. The refused batch then downloads.
- Take each list from `GET /firewalls/:name`, and install the new blocks first. The service doesn't check that order.
- If the leak can be tolerated for a while, have the owner remove the forbidden connection, and add it again after the download.

**A retirement** gets 409 for the first of these reasons that applies:
- `on_route` means that a route would be left with no firewall. Remove that connection first.
- `leaks` has each forbidden connection that would get through the rest of its route, with a null `after_installing`. First have a batch put the block on another of the route's firewalls, or remove the connection.

## When a call takes too long
No analysis gives a partial or approximate answer, so one that runs out of time is refused.

**An upload** whose rehearsal needs over two minutes of CPU time or 128 MiB gets 422 `too_complex`. **Requiring or forbidding** a connection gets 1 s of CPU time, or else 422 `over_cpu`. **A batch's checks** or a page of hidden rules get 30 s, or else 504.

**Accepting** gets 10 s of CPU time, and other writes wait meanwhile. 2,000 connections through lists of 5,000 hosts or ports take a second or two. But one connection can take a tenth of a second or more for each step, if it depends on thousands of rules that each limit several fields. After a 422 `over_cpu`, try these in turn:
1. Split the batch into ones with fewer firewalls each.
2. Split its edits, so that each batch touches the traffic of fewer connections, and keep insertions apart from removals. A required connection isn't searched at a firewall that only gains allowing rules for it, or only loses denials, and the reverse goes for a forbidden one.
3. Have the owner remove some of the connections that it touches, and add them again after it's accepted and before it's installed. If one is then refused, undo the edit with another batch.

**A download** gets 30 s, or else 504. That can happen if slow connections have been forbidden or rerouted since the acceptance. Have the owner remove some of them, and add them again afterwards, though the batch's steps go unchecked for those.

**A retirement** lets other writes carry on. With 2,000 connections of each kind across 16 lists of 5,000 rules, it takes about a second, or a minute or two if the remaining lists only stop them by thousands of crossing rules together. It gets 503, and changes nothing, in these cases:
- It takes five minutes in all. Remove the slowest forbidden connections first, and add them again afterwards.
- Someone changes a list on its routes meanwhile, or forbids more connections through the firewall. Those connections are then searched again while other writes wait, and that may be given up after 10 s. Try again when nobody is changing them.
- The server is overloaded or stopping. Try again later.

## Limits on size
- A list has at most 5,000 rules, even between two edits. A batch has at most 32 firewalls, a route 16, and an upload 4 MiB.
- There can be 2,000 required connections, and 2,000 forbidden ones.
- A batch whose findings are too large to save gets 413 `over_memory`. That takes about 1.6 million changes, or 700,000 on 32 of the longest lists.
- The largest batches need about 450 MB of memory.

## What the service assumes
- All addresses are IPv4, and an IPv6 address is refused.
- No firewall translates addresses, so a connection has the same addresses and ports all along its route. Only its opening direction is checked, and not its replies.
- Batches are installed in the order that they were accepted, each in its own `install_order`. The service can't know what's really installed, so take care in three cases:
  - A download that's kept isn't checked again, so download just before installing.
  - A batch may download although an earlier one that it relies on is superseded. Then first install the current lists of that earlier batch's firewalls.
  - A retirement is checked against the current lists, so install every accepted batch before taking a firewall out of the network.

## The owner
The owner needs nobody's agreement, and so can do these things alone:
- They can invite a made-up colleague, and then both upload a batch and accept it.
- They can remove a required or a forbidden connection, or retire a firewall on its route, after which a batch may cut it off or open it.
- They can replace a firewall's whole list with no batch, by retiring or removing the firewall and registering it again.

Only the log records those removals and retirements.

There's no password reset. The owner disables someone who forgets theirs and invites them under another name, and their open batches have to be uploaded again. An owner who forgets theirs hands over to a new name.

### Handing over to a new owner
Whoever can restart the service can become its owner. Stop it, and start it on the same data with a name that no account has:

    OWNER_NAME=pia OWNER_PASSWORD='her own long password' tmp/main

Pia is the only owner before any request is answered. Olga becomes an ordinary administrator, even on the tokens that she already has. She keeps her password and her batches, and unused invitations stand. So to shut her out, Pia disables her, along with any account or invitation that she doesn't recognize.

Check `is_owner` in `GET /administrators` afterwards. With no name, a bad name or password, or a name that an account already has, the service still starts, but hands nothing over and resets no password. If the disk can't save the handover, the service exits. If it's killed meanwhile, start it again with the same settings.

## What's proved
`stet prove --thorough` proves these statements for all lists and all connections.

**The analysis**
- The first matching rule decides, and the default decides if none matches (src/policy.stet).
- A rule is called hidden if, and only if, earlier rules cover all of it. The ones that are named cover it between them, though not all may be needed (src/hidden.stet).
- A connection is part of a change if, and only if, the two lists treat it differently, and none is part of two. Each change's example is one of its connections (src/changes.stet).
- An upload is rehearsed if, and only if, its firewalls are registered, its edits can be followed, and any order that it gives is valid. Each edit does just what it says, and keeps the other rules in order (src/upload.stet, src/batch.stet, src/edits.stet).
- A batch's checks name just the firewalls that are stale, and just those that would deny part of a required connection. Each example is part of that connection, and the rule that's named denies it (src/checks.stet).
- A forbidden connection is found to leak, on the current lists or after a step of a batch, if and only if it does. Its example gets through by the rules that are named, and `temporary` and `after_installing` are as described above (src/leaks.stet, src/acceptance_leaks.stet).

**Accepting, downloading and retiring**
- A batch is accepted if, and only if, it's open, isn't stale, blocks no required connection, leaks no forbidden one after any step, and is by someone else whose account isn't disabled. Any open batch can be rejected. Neither a refusal nor a rejection changes a list (src/decision.stet).
- A batch downloads if, and only if, it was accepted, each of its firewalls has its list, and no step would open a forbidden connection. The download has just its lists, in its order. A refusal names just the superseded firewalls, or just the connections that it would open, each with its earliest step and an example that gets through then (src/download.stet, src/download_leaks.stet).
- A registered firewall is retired if, and only if, that would empty no route and leak no forbidden connection, whatever changed during its search. Every connection keeps its name, its traffic and the rest of its route, the reply names just those that were shortened, and no other firewall or batch changes. A refusal changes nothing, and each of its examples really would get through (src/retirement.stet).

**Every call that saves anything,** including any that's added later (src/state.stet)
- None leaves any part of a required connection blocked, leaves a forbidden one leaking, or accepts a batch that would leak after any step.
- A batch is decided at most once, is never accepted by the account that uploaded it, and is never removed. Its order names each of its firewalls once, and never changes.
- A saved rehearsal has the right changes and hidden rules for its edits, and is never altered. Its batch's `opened` and `closed` count those changes.
- While a firewall is registered, its list changes only when a batch is accepted. That gives all of the batch's firewalls their rehearsed lists.
- No list has two rules of one name, or is over the limit on its length.
- Only the owner removes a firewall, or alters or removes a connection.

**What's read and shown,** apart from the JSON text itself (src/wire.stet, src/notation.stet, src/report.stet)
- Rules, lists and edits keep every field, and a protocol, port or address that the service writes reads back as the same range.
- A change's `traffic` less its `except` is exactly its connections, and its effect and its two rules are right for each of them. The pages have each change once, and leave out no hidden rule.
- Examples, hidden rules, blockages, leaks and a batch's summary are shown as they were found. A required connection is said to pass if, and only if, all of it would.

### Where the proofs stop
The proofs don't cover time, memory or panics, so a call that meets every condition above can still fail. They're about the lists saved here, and not what's installed. They trust the library's store, sign-in and JSON.

What they say of saved data holds for an empty store and is kept by every write, but rows that are already on the disk aren't checked again. The searches rely on the saved lists blocking and leaking nothing, and skip whatever can't make them worse.

Two rules are checked as the service runs, and aren't proved. No write gives an existing account the owner's role, and only `tcp` and `udp` have ports.

## What's only tested
- The proofs take as given what it means for one rule to match. Tests check that, the JSON's spelling, and that a text such as `10.1.0.0/16` means what an administrator expects.
- Tests check that each call hands its request to the proved functions and sends their answer, and which error a refusal gets. They check that leaks and names come once each and in order, and that a refused retirement lists every leak.
- Tests check that a valid firewall or connection is saved as it was sent and is listed, and that removing one removes nothing else.
- The numbers in each limit, accounts, invitations and who may make each call are only tested. So is which one owner a start leaves.
- Races, crashes and retries are only tested, including that a crash leaves a firewall wholly retired or not at all.
- One test opens data that an earlier version saved, and expects that version's answers.

`stet test --thorough --scripts` runs the tests. They send generated lists, edits and whole histories through the API, and compare the answers with a slow model's. The scripts in test/ take the largest and hardest inputs through the built server, and some need the faster build that `--thorough` makes. The one in slow/ takes a minute or two, so run it by hand, after `stet build`:

    DATA=$(mktemp -d) PROGRAM=$PWD/tmp/main PORT=8090 URL=http://127.0.0.1:8090 stet run slow/idle_retirement.stet
