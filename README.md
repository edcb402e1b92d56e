# Firewall Change Rehearsal

An HTTP service for tidying firewall rules without cutting off a laboratory or a pager. One administrator uploads a batch of insertions, removals and moves. The service shows exactly what would open or close, which rules are hidden, and whether each required connection still gets through every firewall on its route. A second administrator accepts the batch, and downloads the lists to install.

## Running it

    stet build
    OWNER_NAME=olga OWNER_PASSWORD='a long password' tmp/main

It listens on `HOST` and `PORT` (127.0.0.1:8080), and keeps its data in the folder `DATA` (data/). The owner is the first administrator, and invites the rest. The largest batches need about 400 MB of memory.

## A first batch

```sh
api() { curl -s -w '\n' -H "Authorization: Bearer $1" "127.0.0.1:8080$2" ${3:+--json "$3"}; }
post() { curl -s "127.0.0.1:8080$1" --json "$2"; }
field() { python3 -c "import json, sys; print(json.load(sys.stdin)['$1'])"; }

# Olga invites Ann.
OLGA=$(post /login '{"name": "olga", "password": "a long password"}' | field token)
CODE=$(api $OLGA /administrators '{"name": "ann"}' | field code)
post /join '{"code": "'$CODE'", "password": "another long one"}'
ANN=$(post /login '{"name": "ann", "password": "another long one"}' | field token)

# Ann records a firewall as it is today, and a connection that must keep working.
api $ANN /firewalls '{"name": "ward", "default_action": "deny", "rules": [
  {"name": "old-lab", "action": "allow", "protocol": "tcp", "source": "10.1.0.0/16", "destination": "10.9.0.0/24"}]}'
api $ANN /required-connections '{"name": "lab-results", "route": ["ward"],
  "protocol": "tcp", "source": "10.1.0.0/16", "destination": "10.9.0.5", "destination_port": 2575}'

# She replaces the broad rule with a narrow one.
ID=$(api $ANN /batches '{"title": "Narrow the lab rule", "edits": {"ward": [
  {"op": "insert", "before": "old-lab", "rule": {"name": "hl7", "action": "allow",
    "protocol": "tcp", "source": "10.1.0.0/16", "destination": "10.9.0.5", "destination_port": 2575}},
  {"op": "remove", "rule": "old-lab"}]}}' | field id)

# Olga looks, accepts and downloads.
api $OLGA /batches/$ID/firewalls/ward
api $OLGA /batches/$ID/checks
api $OLGA /batches/$ID/accept '{}'
api $OLGA /batches/$ID/lists
```

Olga is shown one change. It covers all of `traffic` apart from what's in `except`, and a null rule means the firewall's default.

```json
{"effect": "closes", "rule_before": "old-lab", "rule_after": null,
 "traffic": {"protocol": "tcp", "source": "10.1.0.0/16", "source_port": "any", "destination": "10.9.0.0/24", "destination_port": "any"},
 "except": [{"protocol": "tcp", "source": "10.1.0.0/16", "source_port": "any", "destination": "10.9.0.5", "destination_port": "2575"}],
 "example": {"protocol": "tcp", "source": "10.1.0.1", "source_port": 49152, "destination": "10.9.0.1", "destination_port": 443}}
```

## The API

| Route | What it does |
|-|-|
| `POST /login`, `/logout`, `/join`, `/password` | Sessions, taking up an invitation, and changing `old_password` to `new_password` |
| `GET /administrators` | Lists them |
| `POST /administrators`, `DELETE /administrators/:id` | Invites or disables one. Owner only |
| `POST /firewalls`, `GET /firewalls`, `GET /firewalls/:name` | Registers, lists and shows firewalls |
| `GET /firewalls/:name/hidden-rules` | The hidden rules in the current list, and the rules that cover them |
| `POST /required-connections`, `GET /required-connections` | Adds and lists required connections |
| `DELETE /firewalls/:name`, `DELETE /required-connections/:name` | Removes one. Owner only |
| `POST /batches`, `GET /batches`, `GET /batches/:id` | Uploads and rehearses, lists and shows batches |
| `GET /batches/:id/firewalls/:name` | One firewall's edits, changes, and hidden rules before and after |
| `GET /batches/:id/checks` | Which required connections an open batch would block now, where, and by which rule |
| `POST /batches/:id/accept`, `/reject` | Decides it. Accepting can fail with `own_batch`, `blocked`, `stale`, `author_disabled` or `not_open` |
| `GET /batches/:id/lists` | Downloads an accepted batch's lists, in the form that firewalls are registered in |

- A `protocol` is `tcp`, `udp`, `icmp`, `any`, or an IP protocol number or range such as `"50-51"`.
- A `source` or `destination` is `any`, `10.9.0.5`, `10.1.0.0/16` or `10.0.0.9-10.0.1.2`.
- A `source_port` or `destination_port` is `any`, which is the default, `2575` or `"8000-8080"`. Only `tcp` and `udp` take ports.
- Edits apply in order. A move is `{"op": "move", "rule": "a", "before": "b"}`. With no `before`, an insertion or a move goes to the end.
- If a reply's `next` isn't null, pass it as `?from=` to get the rest.
- An error is `{"error": code, "message": text}`, with the `field` at fault if there is one.

## What's proved

For all lists and all connections:
- The first matching rule decides, and the default decides if none matches (src/policy.stet).
- A rule is found to be hidden if, and only if, earlier rules cover all of it. The ones given as covering it really do (src/hidden.stet).
- A connection is part of a change if, and only if, the two lists treat it differently. Each change's example is one of those, and its `traffic` less its `except` is exactly its connections (src/changes.stet).
- No route can leave any part of a required connection blocked, at any firewall on its route. That includes accepting a batch (src/state.stet). The check finds a blockage only if there is one (src/checks.stet).
- A batch is decided at most once, and is never accepted by the account that uploaded it (src/state.stet).
- An edit keeps every other rule, in the same order (src/edits.stet).

The proofs trust the library's store and sign-in. They don't show that an analysis finishes in time.

**Checked at every write:** a saved rehearsal is never altered, a registered firewall's list changes only from the rehearsed "before" to the rehearsed "after" of the batch being accepted, a batch changes all of its firewalls or none, and only the owner removes a required connection.

**Only tested:** what it means for one rule to match, which the proofs take as given; reading and writing addresses, ports and JSON; what an edit does to the rule that it names; carrying the findings into replies, including the labels "opens" and "closes"; that no connection is in two changes; that a safe batch does get accepted; the download; who may use each route; and races and crashes. The analyses are also compared with a model that tries every connection, and test/largest.stet takes the largest batch through the built server.
