# Reviews

## 2027-01-08, at ef80b06
One bug, in a slow retirement. I saw no wrong analysis, lost data or panic.

### Tried on the built server
- A random history of 20,000 steps, with 3,552 batches, 785 retirements and 41 kills. Changes, hidden rules, leaks, refusals, routes and downloads all agreed with a model of my own.
- Odd addresses, ports and protocols, repeated or unknown JSON fields, and the ends of pages.
- A stranger, a former owner, repeated and reused keys, and data files cut short. Two retirements and an acceptance raced 200 times to remove a forbidden connection's two blocks, and one block always stayed.
- 2,000 connections of each kind across 16 lists of about 5,000 rules, with batches that block or leak them all, and kills during retirements. No timed call took 4 s, and each retirement was whole or absent.

### Bug
**1. A retirement with 2,000 forbidden connections works for three minutes and then gets 503, even on an idle server.**

Input: register `ward`, `core` and `edge`, which deny by default. Number them k = 0, 1 and 2. For each i from 0 to 1,599, with n = 3i + k, give each these three rules, which allow tcp:

| `source` | `destination` | `destination_port` |
|-|-|-|
| 10.50.0.0 + n | 10.9.0.0 + n | any |
| 10.50.0.0 + n | any | n |
| any | 10.9.0.0 + n | n |

Register `old`, which denies by default and has no rules. Forbid tcp from 10.50.0.0/16 to 10.9.0.0/16 under 2,000 names, on the route `old`, `ward`, `core`, `edge`. The owner retires `old`, and nobody sends any other request.

Right answer: 200, with the 2,000 names, since the other three firewalls still stop that traffic. The ticket says that retiring has to work with 2,000 connections of each kind. README.md allows a 503 only if it keeps another write waiting for ten seconds or takes five minutes, and says to try again at a quiet time.

What it did: 503 `unavailable` after 170 to 198 s, in five tries of five, and `old` stayed. Two of the tries gave each connection a different destination range. The log says that "other writers that were waiting went first", though no caller was writing. With 1,000 such connections it gets 200 after 99 s, and with 500 after 42 s. These lists are within the limits, but were made to be hard. Two plainer lists of 5,000 rules that only stop the traffic together took 5 s.

### For the owner to decide
README.md or NOTES.md names each of these gaps, and I saw each happen. In the first two, `ward`, `old` and `core` allow by default, and `guests` is forbidden on that route.

1. **Should a batch still download once its order has come to leak?** `old` and `core` both block `guests`. A batch moves `core`'s block to `ward`, installing `core` first, and is accepted, since `old` covers the gap. Retiring `old` then gets 200, and so does the download, with no warning. Installing it lets the guests through after the first step. The same goes for a connection that's forbidden after the batch was accepted.
2. **Should a batch download when an earlier one that it relies on can't?** Only `core` blocks `guests`. One accepted batch adds the block to `ward` and `old`, and a second removes it from `core`. After `old` is retired, the first download gets 409 `superseded`, and the second gets 200. Whoever installs just what downloads removes the only real block, while the service shows `guests` as shut.
3. **Should a retirement be able to leave even a small batch too slow to accept?** Take the three lists of test/many_forbidden.stet at 4,999 rules each, with `old` and the 2,000 connections from the bug above. A batch of two edits to `ward` is accepted in 1 s. After `old` is retired, a like one gets 422 `over_cpu`. README.md says to split the batch by firewall, but it has only one.
4. **Should a firewall that's registered again revive its open batches?** A batch that cuts off `lab` at `old` gets 409 `blocked`. The owner retires `old`, and any administrator registers it again with the same list. The batch is no longer stale, and is accepted, since `lab`'s route has lost `old`. That cuts off the laboratory if the retirement was a mistake and the firewall is still in place.

### Noticed, and harmless
A route that names a firewall twice has the same entry twice in `blocked`.
