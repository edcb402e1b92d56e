# Firewall Change Rehearsal

An HTTP service for tidying firewall rules without cutting off a laboratory or a pager. One administrator uploads a batch of insertions, removals and moves. The service shows exactly what would open or close, which rules are hidden, whether each required connection still gets through every firewall on its route, and whether each forbidden one stays shut, even halfway through the installation. A second administrator accepts the batch, and downloads the lists to install.

## Running it

    stet build
    OWNER_NAME=olga OWNER_PASSWORD='a long password' tmp/main

It listens on `HOST` and `PORT` (127.0.0.1:8080), and keeps its data in the folder `DATA` (data/). The owner is the first administrator, and invites the rest. The largest batches need about 450 MB of memory.

### What the owner is trusted with
The owner needs nobody's agreement to appoint or disable administrators, to retire firewalls, or to remove firewalls and required or forbidden connections. So an owner, acting alone, can:
- invite a made-up colleague, and be both the author of a batch and the person who accepts it
- remove a required connection, after which a batch may cut it off, or a forbidden one, after which a batch may open it
- retire a firewall, after which no batch is checked against it for the connections that passed through it, even if it's registered again
- replace a firewall's whole list with no batch, by retiring it, or removing it and the connections through it, and registering it again with other rules.

Only the log records those removals and retirements. Whoever can restart the service with their own settings can become the owner.

### Handing over to a new owner
Stop the service, and start it on the same data with a name that no account has:

    OWNER_NAME=pia OWNER_PASSWORD='her own long password' tmp/main

Pia is the only owner before any request is answered. Olga becomes an ordinary administrator, even on the tokens that she already has. She keeps her password and her batches, and unused invitations stand. So to shut her out, Pia disables her with `DELETE /administrators/:id`, along with any account or invitation that she doesn't recognize.

Check `is_owner` in `GET /administrators` afterwards. With no name, a bad name or password, or a name that an account already has, the service still starts, but hands nothing over and resets no password. So old settings can't bring an owner back, and an administrator who takes over needs a new name. If the disk can't save the handover, the service exits. If it's killed meanwhile, start it again with the same settings.

## A first batch

```sh
api() { curl -s -w '\n' -H "Authorization: Bearer $1" "127.0.0.1:8080$2" ${3:+--json "$3"}; }
post() { curl -s "127.0.0.1:8080$1" --json "$2"; }
field() { python3 -c "import json, sys; print(json.load(sys.stdin)['$1'])"; }

# Olga invites Ann.
OLGA=$(post /login '{"name": "olga", "password": "a long password"}' | field token)
CODE=$(api $OLGA /administrators '{"name": "ann"}' | field code)
post /join '{"code": "'$CODE'", "password": "another long one"}'
ANN=$(post /login '{"name": "ann", "password": "another long one"}' | field token)

# Ann records a firewall as it is today, and a connection that must keep working.
api $ANN /firewalls '{"name": "ward", "default_action": "deny", "rules": [
  {"name": "old-lab", "action": "allow", "protocol": "tcp", "source": "10.1.0.0/16", "destination": "10.9.0.0/24"}]}'
api $ANN /required-connections '{"name": "lab-results", "route": ["ward"],
  "protocol": "tcp", "source": "10.1.0.0/16", "destination": "10.9.0.5", "destination_port": 2575}'

# She replaces the broad rule with a narrow one.
ID=$(api $ANN /batches '{"title": "Narrow the lab rule", "edits": {"ward": [
  {"op": "insert", "before": "old-lab", "rule": {"name": "hl7", "action": "allow",
    "protocol": "tcp", "source": "10.1.0.0/16", "destination": "10.9.0.5", "destination_port": 2575}},
  {"op": "remove", "rule": "old-lab"}]}}' | field id)

# Olga looks, accepts and downloads.
api $OLGA /batches/$ID/firewalls/ward
api $OLGA /batches/$ID/checks
api $OLGA /batches/$ID/accept '{}'
api $OLGA /batches/$ID/lists
```

Olga is shown one change. It covers all of `traffic` apart from what's in `except`, and a null rule means the firewall's default.

```json
{"effect": "closes", "rule_before": "old-lab", "rule_after": null,
 "traffic": {"protocol": "tcp", "source": "10.1.0.0/16", "source_port": "any", "destination": "10.9.0.0/24", "destination_port": "any"},
 "except": [{"protocol": "tcp", "source": "10.1.0.0/16", "source_port": "any", "destination": "10.9.0.5", "destination_port": "2575"}],
 "example": {"protocol": "tcp", "source": "10.1.0.1", "source_port": 49152, "destination": "10.9.0.1", "destination_port": 443}}
```

## Keeping a connection shut
A forbidden connection *leaks* if any connection in its traffic is allowed by every firewall on its route. One denial stops a connection, and different firewalls may stop different parts. Going on from above:

```sh
# "core" keeps guests from the laboratory, and Ann records that it must stay that way.
GUESTS='"protocol": "tcp", "source": "10.50.0.0/16", "destination": "10.9.0.0/24"'
BLOCK='{"name": "no-guests", "action": "deny", '$GUESTS'}'
api $ANN /firewalls '{"name": "lobby", "default_action": "allow", "rules": []}'
api $ANN /firewalls '{"name": "core", "default_action": "allow", "rules": ['"$BLOCK"']}'
api $ANN /forbidden-connections '{"name": "guests", "route": ["lobby", "core"], '"$GUESTS"'}'

# She moves the block to "lobby", but has "core" installed first.
ID=$(api $ANN /batches '{"title": "Move the block", "install_order": ["core", "lobby"], "edits": {
  "core": [{"op": "remove", "rule": "no-guests"}],
  "lobby": [{"op": "insert", "rule": '"$BLOCK"'}]}}' | field id)
api $OLGA /batches/$ID/checks
```

The checks have this in `leaks`, and accepting gets 409 `leaks` with the same field. Uploaded with `["lobby", "core"]`, the batch is accepted.

```json
{"forbidden_connection": "guests", "temporary": true, "after_installing": "core",
 "example": {"protocol": "tcp", "source": "10.50.0.1", "source_port": 49152, "destination": "10.9.0.1", "destination_port": 443},
 "allowed_by": [{"firewall": "lobby", "rule": null}, {"firewall": "core", "rule": null}]}
```

Each firewall in the order is a step. After a step, those installed so far have the batch's lists, and all others their current ones. `leaks` has one entry for each forbidden connection that leaks after any step, in order of name.
- If it leaks after the last step, `temporary` is false, and `after_installing` is the last firewall in the order.
- Otherwise `temporary` is true, and `after_installing` is the earliest step after which it leaks. Reorder the batch, or split it so that new blocks go in before old ones come out.

The example gets through after the step that's named. `allowed_by` follows the route, with the rule that allows the example at each firewall, or null for the default.

### A download that would leak
A firewall may be retired, or a connection forbidden, after a batch is accepted. So each download is checked against the forbidden connections and routes as they are now. The batch's firewalls begin with the lists that it was rehearsed on, and each step gives one of them the batch's list. Other firewalls have their current lists throughout.

If a connection is shut before the first step and leaks after any step, the download gets 409 `leaks` and no list, and each entry names the earliest step that leaks. A connection that already leaks before the first step is left out, so that the batch that shuts it still downloads. `not_accepted` and `superseded` come first. A refusal changes nothing, and the download works again once its cause is gone.

The service can't know what's installed. So a later batch on another firewall can cause this refusal too, even if the refused batch was installed long ago, and then there's nothing to do. If it isn't installed yet, do one of these:
- Accept a batch that puts the block on a firewall of the route that isn't in the refused batch, and install that first. The refused batch then downloads.
- Take each list from `GET /firewalls/:name`, and install them so that new blocks go in before old ones come out. The service doesn't check that order.
- If the leak can be tolerated for a while, have the owner remove the forbidden connection, and add it again after the download.

## Retiring a firewall
When a firewall leaves the network, the owner retires it. That takes it off the route of every required and forbidden connection and removes it, all in one change. Each connection keeps its name, its traffic and the rest of its route. Going on from above:

```sh
api $OLGA /firewalls/lobby/retire '{}'
```

The reply names the connections whose routes were shortened, in ASCII order.

```json
{"required_connections": [], "forbidden_connections": ["guests"]}
```

As after any removal, the firewall's open batches are stale and its accepted ones are superseded. A retirement is refused with 409, and changes nothing, in two cases:
- `on_route`: a route would be left with no firewall. Remove that connection first.
- `leaks`: a forbidden connection would get through the rest of its route, as `guests` would if `core` were retired instead. `leaks` has an entry for each, in order of name, with a null `after_installing` and the shortened route in `allowed_by`. First have a batch put the block on another of the route's firewalls, or remove the connection.

A firewall that's registered again is on no route, and if it has the same list, its open batches are no longer stale. So after a mistaken retirement, restore the routes before any batch is accepted: register the firewall, remove each connection that the reply named, and add it again with its whole route.

## The API

| Route | What it does |
|-|-|
| `POST /login`, `/logout`, `/join`, `/password` | Sessions, taking up an invitation, and changing `old_password` to `new_password` |
| `GET /administrators` | Lists them, each with `is_owner`, `is_invited` and `is_disabled` |
| `POST /administrators`, `DELETE /administrators/:id` | Invites or disables one. Owner only |
| `POST /firewalls`, `GET /firewalls`, `GET /firewalls/:name` | Registers, lists and shows firewalls |
| `GET /firewalls/:name/hidden-rules` | The hidden rules in the current list, and the rules that cover them |
| `POST /required-connections`, `GET /required-connections` | Adds and lists required connections |
| `POST /forbidden-connections`, `GET /forbidden-connections` | The same for forbidden ones. One that already leaks gets 409 `leaks`, with a leak whose `after_installing` is null |
| `DELETE /firewalls/:name`, `/required-connections/:name`, `/forbidden-connections/:name` | Removes one. Owner only |
| `POST /firewalls/:name/retire` | Takes a firewall off every route, and removes it. Owner only |
| `POST /batches`, `GET /batches`, `GET /batches/:id` | Uploads and rehearses, lists and shows batches |
| `GET /batches/:id/firewalls/:name` | One firewall's edits, changes, and hidden rules before and after |
| `GET /batches/:id/checks` | Which required connections an open batch would block now, where, and by which rule, and which forbidden ones it would leak |
| `POST /batches/:id/accept`, `/reject` | Decides it. Accepting can fail with `own_batch`, `blocked`, `stale`, `author_disabled` or `not_open`, and after those with `leaks` |
| `GET /batches/:id/lists` | Downloads an accepted batch's lists, all or none, in its `install_order` and in the form that firewalls are registered in |

- A `protocol` is `tcp`, `udp`, `icmp`, `any`, or an IP protocol number or range such as `"50-51"`.
- A `source` or `destination` is `any`, `10.9.0.5`, `10.1.0.0/16` or `10.0.0.9-10.0.1.2`.
- A `source_port` or `destination_port` is `any`, which is the default, `2575` or `"8000-8080"`. Only `tcp` and `udp` take ports.
- Edits apply in order. A move is `{"op": "move", "rule": "a", "before": "b"}`. With no `before`, an insertion or a move goes to the end.
- An upload's `install_order` has to name each of its firewalls exactly once, or it gets 422 `bad_order`. Without one, the order is by name, in ASCII. It's shown with the batch, and never changes.
- If any of a batch's firewalls is gone, or has a list other than the batch's, the download gets 409 `superseded` and no list. The error's `superseded` names those firewalls in order of name, and `GET /firewalls/:name` gives each current list. The download works again if the same lists are restored, and its own `superseded` is always empty.
- If a reply's `next` isn't null, pass it as `?from=` to get the rest. That goes for hidden rules as well as changes.
- A write to a firewall, a required or forbidden connection, or a batch that's repeated within a day, with the same `Idempotency-Key` header, gets its first reply and isn't done again.
- An error is `{"error": code, "message": text}`, with the `field` at fault if there is one.

## Limits
- It's IPv4 only, and an IPv6 address is refused.
- It assumes that no firewall translates addresses, so a connection has the same addresses and ports all along its route. Only a connection's opening direction is checked, and not its replies.
- Batches are assumed to be installed in the order that they were accepted, each in its own `install_order`. A batch may download although an earlier one that it relies on is superseded. Then first install the current lists of that earlier batch's firewalls, from `GET /firewalls/:name`. A retirement is checked against the current lists, so install every accepted batch before taking a firewall out of the network.
- Accepting a batch gets ten seconds of CPU time, and other writes wait meanwhile. A required connection isn't searched at a firewall that only gains allowing rules for its traffic, or only loses denials, and the reverse goes for a forbidden one. 2,000 connections through lists of 5,000 hosts or ports take a second or two. But one can take a tenth of a second or more for each step, if it depends on thousands of rules that each limit several fields.
- If accepting gets 422 `over_cpu`, split the batch into ones with fewer firewalls each. If it has just one, split its edits, so that each batch touches the traffic of fewer connections, and keep insertions apart from removals. If even one edit is refused, the owner removes some of the connections that it touches, and someone adds them again once it's accepted. Do that before installing the batch, and if one is refused, undo the edit with another batch.
- A download gets 30 s, or else 504. That can happen if slow connections have been forbidden or rerouted since the acceptance. The owner then removes some of them, and they're added again afterwards, though the batch's steps go unchecked for those.
- Retiring a firewall searches each forbidden connection that it might deny again, while other writes carry on. With 2,000 of each kind across 16 lists of 5,000 rules, that takes about a second. It can take a minute or two if the remaining lists only stop them by thousands of crossing rules together. It gets 503, and changes nothing, in these cases:
  - It takes five minutes in all. Remove the slowest forbidden connections first, and add them again afterwards.
  - Someone changes a list on those routes meanwhile, or forbids more connections through the firewall. Those connections are then searched again while other writes wait, and that may be given up after ten seconds. Try again when nobody is changing them.
  - The server is overloaded or stopping. Try again later.
- There's no password reset. The owner disables someone who forgets theirs and invites them under another name, and their open batches have to be uploaded again. An owner who forgets theirs hands over to a new name.

NOTES.md has the limits on sizes.

## What's proved
Two limits apply throughout:
- **Time and memory aren't proved.** An upload, an acceptance or a retirement that meets every condition below can still be refused as too slow or too large.
- **The proofs are about the lists saved here, and not what's installed.** A batch's steps are proved safe as it's accepted, and again at each download, supposing that every other firewall has its current list. A download that's kept isn't checked again, so download just before installing.

**The analysis,** for all lists and all connections:
- The first matching rule decides, and the default decides if none matches (src/policy.stet).
- A rule is found to be hidden if, and only if, earlier rules cover all of it. The ones given as covering it do so between them, though not all may be needed (src/hidden.stet).
- A connection is part of a change if, and only if, the two lists treat it differently, and none is part of two. Each change's example is one of its connections (src/changes.stet).
- An edit is refused if, and only if, it can't be followed. Otherwise it puts its rule just where it says, or removes it, and keeps every other rule in order. Names stay unique (src/edits.stet).
- An upload is rehearsed if, and only if, its firewalls are registered, all of its edits can be followed, and any order that it gives names each of its firewalls once. Each rehearsal applies those edits in order to the firewall's current list, keeps its default, and has the changes and hidden rules for the lists before and after (src/upload.stet, src/batch.stet).
- A batch's checks name just the firewalls on each route that would deny part of a required connection, with the batch installed. Each example is part of that connection, and the rule that's named is the one that denies it. A firewall is called stale if, and only if, it no longer has the rehearsed list (src/checks.stet, src/required.stet).
- A forbidden connection is found to leak, on the current lists or after some step of a batch, if and only if it does. The example is part of it, and after the step that's named, each firewall on the route allows it by the rule that's named. A leak is called temporary just if it's shut again once the whole batch is installed, and the step that's named is then the first that leaks (src/leaks.stet, src/filters.stet).

**Deciding a batch** (src/decision.stet):
- A batch is accepted if, and only if, it's open, isn't stale, blocks no required connection, leaks no forbidden one after any step, and is by someone else whose account isn't disabled. Its firewalls then get the rehearsed lists, and no other list changes. A refusal changes nothing.
- Any open batch can be rejected, and that changes no list.

**Retiring a firewall** (src/retirement.stet):
- A firewall is retired if, and only if, it's registered, no route would be left empty, and the other firewalls still stop every forbidden connection. If it's refused for leaking, each example is part of the forbidden connection that's named, and gets through the rest of its route. That goes by the lists and connections when it's saved, whatever changed during its search (src/survey.stet).
- After a retirement, every required and forbidden connection keeps its name, its traffic and the rest of its route in order. The reply names just those whose routes had the firewall. The firewall is gone, and no other firewall and no batch changes. A refusal changes nothing.

**Every call that saves anything,** including any that's added later (src/state.stet):
- None leaves any part of a required connection blocked, at any firewall on its route.
- None leaves a forbidden connection leaking on the current lists, or accepts a batch that would let one leak after any step.
- A batch's order names each of its firewalls once, and never changes.
- A batch is decided at most once, is never accepted by the account that uploaded it, and is never removed.
- A saved rehearsal has the right changes and hidden rules for its edits, and is never altered. Its batch's `opened` and `closed` count those changes.
- While a firewall is registered, its list changes only when a batch is accepted, and just as that batch was rehearsed. Accepting a batch gives all of its firewalls their rehearsed lists.
- No firewall's list has two rules of one name, or is over the limit on its length.
- Only the owner removes a firewall, or alters or removes a required or forbidden connection.

**What's read and shown,** apart from the JSON text itself:
- Rules, lists and edits keep every field as they're read and as they're shown, including source ports and the default action (src/wire.stet, src/upload.stet).
- A protocol, port or address that the service writes reads back as the same range (src/notation.stet).
- A change's `traffic` less its `except` is exactly its connections. Its "opens" or "closes" and its two rules are right for each of them, and the pages have each change once and leave out no hidden rule. In each list of hidden rules, only the last entry may take a page over its size (src/report.stet).
- Examples, hidden rules, blockages, leaks and a batch's summary are shown as they were found or saved. A required connection is said to pass if, and only if, all of it would (src/report.stet, src/wire.stet).
- A batch can be downloaded if, and only if, it was accepted, each of its firewalls has its resulting list, and none of its steps would open a forbidden connection that's shut before the first. The download then has every one of those lists, in the batch's order, and no other. If it's superseded, just the firewalls that are gone or differ are named. If it's refused for leaking, just the connections that it would open are named, each with the earliest step that leaks and an example that gets through then (src/download.stet, src/leaks.stet).

### Where the proofs stop
They trust the library's store, sign-in and JSON. They don't show that a request never panics. What they say of saved data holds for an empty store and is kept by every write, but rows that are already on the disk aren't checked again. A batch's checks rely on that: they search only those of its lists that may deny more of a required connection, since no saved list blocks one, and only the steps that may allow more of a forbidden connection, since none leaks on the saved lists. For the same reason, a download doesn't search a step that leaves a route with its current lists, and retiring a firewall searches only the forbidden connections that it might deny.

**Checked at run time:** each write is also tested against the rules on deciding a batch, altering a rehearsal, changing a list and what only the owner removes, and saves nothing if it breaks one. That no write gives an existing account the owner's role is checked in the same way, and isn't proved. That only `tcp` and `udp` have ports is checked whenever traffic is read or shown, and isn't proved.

**Only tested:**
- What it means for one rule to match, which the proofs take as given.
- That a text such as `10.1.0.0/16` means the range that an administrator expects, and the JSON's own spelling.
- That each call of the API hands its request to the proved functions and sends their answer, which error a refusal gets, the order of superseded names, that leaks and a retirement's names come once each, in order of name, and that a refused retirement lists every leak.
- That a valid firewall, or required or forbidden connection, is taken and saved as it was sent, that removing one removes nothing else, and the listings.
- The numbers in each limit, accounts and invitations, and who may make each call.
- That a start leaves exactly one owner, and which one. Generated histories of starts are compared with a model, and a handover is tried with crashes and a failing disk (src/handover.tests).
- Races, crashes and retries, including that a crash leaves a firewall wholly retired or not at all.

Generated lists, edits and whole histories go through the API, and are compared with a model that tries a connection from every region that their rules can tell apart (src/report.tests, src/leaks.tests, src/history.tests). The scripts in test/ take the largest batch, one that has ten seconds for 200 forbidden connections, one that's too complex, a small one in a slow network, the largest retirement, and the longest lists of hidden rules through the built server. Others time small batches on lists that are hard to search, under 2,000 connections, and a slow retirement among other writes. The one in slow/ takes a minute or two, so run it by hand, after `stet build`:

    DATA=$(mktemp -d) PROGRAM=$PWD/tmp/main PORT=8090 URL=http://127.0.0.1:8090 stet run slow/idle_retirement.stet
