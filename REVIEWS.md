# Reviews

## 2027-01-08, at ef80b06
One bug, in a slow retirement. I saw no wrong analysis, lost data or panic.

### Tried on the built server
- A random history of 20,000 steps, with 3,552 batches, 785 retirements and 41 kills. Changes, hidden rules, leaks, refusals, routes and downloads all agreed with a model of my own.
- Odd addresses, ports and protocols, repeated or unknown JSON fields, and the ends of pages.
- A stranger, a former owner, repeated and reused keys, and data files cut short. Two retirements and an acceptance raced 200 times to remove a forbidden connection's two blocks, and one block always stayed.
- 2,000 connections of each kind across 16 lists of about 5,000 rules, with batches that block or leak them all, and kills during retirements. No timed call took 4 s, and each retirement was whole or absent.

### Bug
**1. A retirement with 2,000 forbidden connections works for three minutes and then gets 503, even on an idle server.**

Input: register `ward`, `core` and `edge`, which deny by default. Number them k = 0, 1 and 2. For each i from 0 to 1,599, with n = 3i + k, give each these three rules, which allow tcp:

| `source` | `destination` | `destination_port` |
|-|-|-|
| 10.50.0.0 + n | 10.9.0.0 + n | any |
| 10.50.0.0 + n | any | n |
| any | 10.9.0.0 + n | n |

Register `old`, which denies by default and has no rules. Forbid tcp from 10.50.0.0/16 to 10.9.0.0/16 under 2,000 names, on the route `old`, `ward`, `core`, `edge`. The owner retires `old`, and nobody sends any other request.

Right answer: 200, with the 2,000 names, since the other three firewalls still stop that traffic. The ticket says that retiring has to work with 2,000 connections of each kind. README.md allows a 503 only if it keeps another write waiting for ten seconds or takes five minutes, and says to try again at a quiet time.

What it did: 503 `unavailable` after 170 to 198 s, in five tries of five, and `old` stayed. Two of the tries gave each connection a different destination range. The log says that "other writers that were waiting went first", though no caller was writing. With 1,000 such connections it gets 200 after 99 s, and with 500 after 42 s. These lists are within the limits, but were made to be hard. Two plainer lists of 5,000 rules that only stop the traffic together took 5 s.

### For the owner to decide
README.md or NOTES.md names each of these gaps, and I saw each happen. In the first two, `ward`, `old` and `core` allow by default, and `guests` is forbidden on that route.

1. **Should a batch still download once its order has come to leak?** `old` and `core` both block `guests`. A batch moves `core`'s block to `ward`, installing `core` first, and is accepted, since `old` covers the gap. Retiring `old` then gets 200, and so does the download, with no warning. Installing it lets the guests through after the first step. The same goes for a connection that's forbidden after the batch was accepted.
2. **Should a batch download when an earlier one that it relies on can't?** Only `core` blocks `guests`. One accepted batch adds the block to `ward` and `old`, and a second removes it from `core`. After `old` is retired, the first download gets 409 `superseded`, and the second gets 200. Whoever installs just what downloads removes the only real block, while the service shows `guests` as shut.
3. **Should a retirement be able to leave even a small batch too slow to accept?** Take the three lists of test/many_forbidden.stet at 4,999 rules each, with `old` and the 2,000 connections from the bug above. A batch of two edits to `ward` is accepted in 1 s. After `old` is retired, a like one gets 422 `over_cpu`. README.md says to split the batch by firewall, but it has only one.
4. **Should a firewall that's registered again revive its open batches?** A batch that cuts off `lab` at `old` gets 409 `blocked`. The owner retires `old`, and any administrator registers it again with the same list. The batch is no longer stale, and is accepted, since `lab`'s route has lost `old`. That cuts off the laboratory if the retirement was a mistake and the firewall is still in place.

### Noticed, and harmless
A route that names a firewall twice has the same entry twice in `blocked`.

## 2027-01-08, at 73397fc
A second look at the same code, where the review above didn't go. One more bug, in finding hidden rules. I saw no wrong analysis, lost data or panic, and didn't retry the bug or the questions above.

### Tried on the built server
- Accounts: inviting someone twice, six joins at once on one code, odd names, handovers with odd settings, and a former owner repeating a request with its key.
- Data from the program at fc0ea57, with two owners, an open batch and a used key. Also a data folder behind a link, and a second server on the same folder.
- Random everyday lists of about 5,000 rules that were thinned, sorted or renamed whole, with each upload under a second, and 1,200 connections required or forbidden across 16 of them. Merging 2,400 networks in pairs, above 2,500 crossing rules, took 8 s.
- Batches of up to 1.6 million changes, which could still be paged, checked, accepted and downloaded after a kill.
- Slow uploads: three at once with one key, eight at once beside small calls, and one whose list changed, or whose server was stopped or killed, meanwhile.

### Bug
**1. One hidden rule can stop every batch on its firewall, including the batch that removes it.**

Input: register `ward`, which denies by default, with these 4,897 tcp rules in this order. It gets 201.

| Rules | `action` | `source` | `destination` | `destination_port` |
|-|-|-|-|-|
| `server-i`, for i from 1 to 400 | deny | any | 10.9.0.0 + 2i | any |
| `port-i`, for i from 1 to 400 | deny | any | any | 2i |
| `host-i`, for i from 0 to 4,095 | allow | 10.1.0.0 + i | any | any |
| `old-lab` | allow | 10.1.0.0/20 | 10.9.0.0/22 | 1-1023 |

Ask for `GET /firewalls/ward/hidden-rules`. Then upload `{"title": "Tidy", "edits": {"ward": [{"op": "remove", "rule": "old-lab"}]}}`.

Right answer: `old-lab` is hidden, since the `host` rules alone cover it, and the upload gets 201 with nothing opened or closed. Finding and removing such a rule is what SPEC.md says the service is for. It should take seconds at most: without the 800 denials, each call takes under 0.1 s, and so does a batch on the list without `old-lab`.

What it did, on an idle server: the hidden rules got 504 after 30 s, and the upload got 422 `too_complex` after two minutes. In another run, so did a batch that only adds a udp rule, and one with no edits. NOTES.md allows `too_complex` after two minutes, but there's no smaller batch to try, and no reply says which rule is the trouble. Only the owner can get out of it, by removing the firewall and registering another list, which no second administrator checks.

The list was made to be hard, though it only blocks some servers and ports and allows hosts one by one. Smaller ones are slow too:
- With 100 `server` and 100 `port` rules, the removal takes 22 s.
- With 50 of each, all set to allow, and no `old-lab`, requiring the traffic of `old-lab` gets 422 `over_cpu`, where it should get 201. So does forbidding it, with every rule set to deny and a default of allow.

### For the owner to decide
1. **Should adding required connections be able to leave a firewall with no batch that can be accepted?** This is like question 3 above, but needs no retirement and no forbidden connection. For each of the 2,048 hosts in 10.1.0.0/21, a list has one rule that allows it tcp to 10.9.0.0/16 port 2575, and then one that denies it all else. Require that port from 10.1.0.0/21 to each of 1,200 servers, and each gets 201. Accepting a batch that only adds a udp rule then gets 422 `over_cpu`. With 800 it takes 7.5 s. README.md says to split the batch by firewall, but it has only one, so the owner would have to remove required connections first.

### Noticed, and harmless
- The `over_cpu` message for requiring or forbidding a connection names a limit of 250 ms, though it comes after the 1 s that NOTES.md gives.
- The owner can invite `аnn`, with a Cyrillic first letter, beside `ann`.
