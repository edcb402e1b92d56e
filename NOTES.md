# Notes

## Rules that must always hold
1. The first rule that matches a connection decides it.
2. A batch that blocks any part of a required connection, at any firewall on its route, is never committed.
3. A rule is called hidden only if earlier rules cover all of it, and every such rule is found.
4. Every reported change has an example connection that really is treated differently.
5. The reported changes are exactly the traffic that would open or close: no more, and no less.
6. Nobody accepts their own batch.
7. What's committed and downloaded is just what was rehearsed. A batch is committed on all of its firewalls or on none, and a download has every one of its lists, each still current, or has none.
8. Exactly one account can do what only the owner may, and a former owner never can again.
9. No forbidden connection ever leaks on the current lists, and no batch is accepted that would let one leak after any step of its installation.
10. Every reported leak has an example that really gets through, and a batch that leaks nothing is never refused for leaking.
11. A batch's `install_order` names each of its firewalls once and never changes. It's the order that's checked, and the order of the download.
12. A firewall is retired whole or not at all, even across a crash. A refusal changes nothing.
13. Retiring loses no required or forbidden connection, and changes no other firewall's list.
14. No batch downloads if one of its steps would open a forbidden connection that's shut before the first, and no other download is refused for leaking.

## Other rules
- Every administrator sees every firewall, required or forbidden connection, and batch.
- One administrator can register a firewall. After that its rules change only by batch, and its default action doesn't change.
- A blocked connection can't be made required. Open it with a batch first. Likewise, one that leaks has to be shut before it's forbidden.
- A firewall can't be removed while it's on a required or a forbidden connection's route, except by retiring it, which takes it off them all.
- A retirement that would let a forbidden connection leak gets 409 `leaks`. One that would also empty a route gets `on_route`.
- A firewall that's registered again is on no route. If it has the same list, its open batches are no longer stale.
- The name of a firewall, a rule, or a required or forbidden connection is 1 to 64 ASCII letters, digits, hyphens or underscores, and case matters. A rule's name is unique in its list.
- A network with host bits set, such as 10.1.2.3/16, is refused and not rounded.
- A rule is hidden whether or not the rules that cover it have the same action. Hidden rules never stop a batch.
- There's one change for each pair of deciding rules, before and after. `opened` and `closed` count changes, and not connections. Traffic that gets the same action from a different rule isn't a change.
- A page of a batch's report has some of the changes and some of each list of hidden rules. If the first page has none of one kind, there are none.
- A firewall's hidden rules are paged by their position in its current list, so start again if a batch is accepted meanwhile.
- A batch with a bad edit is refused whole. One that blocks a required connection or leaks a forbidden one is kept, so that it can be looked at.
- An upload's `install_order` is checked before its firewalls and edits. Any wrong list of strings is `bad_order`, even if one couldn't be a name, and null is the same as no order.
- A batch is checked against the connections that are required or forbidden when it's accepted, including those added since its upload.
- A batch is stale, and can't be accepted, while any of its firewalls has a different list from the one that it was rehearsed on.
- Any administrator may reject an open batch, including its author. Batches are kept for good.
- Accepting makes the lists current at once. The service doesn't know when they're installed.
- A batch's list counts as current if its firewall has the same rules, names, order and default action, however it came by them. Superseded firewalls are named in ASCII order, so capitals come first, whatever the `install_order`.
- A batch may download although an earlier one that it relies on is superseded.
- An invitation works once, within a week. Disabling an account is final.
- An invited or a disabled account has its name too, and case doesn't matter, so starting with that `OWNER_NAME` hands nothing over.
- Where earlier data has several owners, the one added last is the owner. That goes by the machine's clock when each was added, since the data keeps no other order.
- A list has at most 5,000 rules, even between two edits. A batch has at most 32 firewalls, a route 16, and an upload 4 MiB. There can be 2,000 required connections, and 2,000 forbidden ones.
- A batch whose rehearsal needs over two minutes of CPU time or 128 MiB is refused as `too_complex`. One whose findings are too large to save gets 413 `over_memory`. That takes about 1.6 million changes, or 700,000 on 32 of the longest lists.
- Accepting a batch gets 10 s of CPU time, and requiring or forbidding a connection 1 s, or else 422 `over_cpu`. A batch's checks, its download or a page of hidden rules get 30 s, or else 504, and a retirement five minutes, or else 503. No analysis gives a partial or approximate answer.
