# Notes

## Rules that must always hold
1. The first rule that matches a connection decides it.
2. A batch that blocks any part of a required connection, at any firewall on its route, is never committed.
3. A rule is called hidden only if earlier rules cover all of it, and every such rule is found.
4. The reported changes are exactly the traffic that would open or close, and each has an example connection that really is treated differently.
5. Nobody accepts their own batch.
6. What's committed and downloaded is just what was rehearsed. A batch is committed on all of its firewalls or on none, and a download has every one of its lists, each still current, or has none.
7. A batch's `install_order` names each of its firewalls once and never changes. It's the order that's checked, and the order of the download.
8. No forbidden connection ever leaks on the current lists. No batch is accepted that would let one leak after any step, and none downloads if a step would open one that's shut before the first.
9. No other batch or download is refused for leaking, and every reported leak has an example that really gets through.
10. A firewall is retired whole or not at all, even across a crash, and a refusal changes nothing. Retiring loses no required or forbidden connection, and changes no other firewall's list.
11. Exactly one account can do what only the owner may, and a former owner never can again.

## Other rules
- Every administrator sees every firewall, required or forbidden connection, and batch.
- Registering a firewall needs no second administrator, and no batch changes its default action.
- A firewall that's on a connection's route can be retired, but deleting it gets 409 `on_route`.
- The name of a firewall, a rule, or a required or forbidden connection is 1 to 64 ASCII letters, digits, hyphens or underscores, and case matters.
- A network with host bits set, such as 10.1.2.3/16, is refused and not rounded.
- A rule is hidden whether or not the rules that cover it have the same action. Hidden rules never stop a batch.
- There's one change for each pair of deciding rules, before and after. Traffic that gets the same action from a different rule isn't a change.
- A page of a batch's report has some of the changes and some of each list of hidden rules, so if the first has none of one kind, there are none. A firewall's hidden rules are paged by their position in its current list, so start again if a batch is accepted meanwhile.
- A batch that blocks a required connection or leaks a forbidden one is still saved, so that it can be looked at.
- An upload's `install_order` is checked before its firewalls and edits. Any wrong list of strings is `bad_order`, even if one couldn't be a name, and null is the same as no order.
- A batch is checked against the connections that are required or forbidden when it's accepted, including those added since its upload.
- Any administrator may reject an open batch, including its author.
- A batch's list counts as current if its firewall has the same rules, names, order and default action, however it came by them. Superseded firewalls are named in ASCII order, so capitals come first, whatever the `install_order`.
- An invitation works once, within a week. Disabling an account is final.
- An invited or a disabled account has its name too, and case doesn't matter, so starting with that `OWNER_NAME` hands nothing over.
- Where earlier data has several owners, the one added last is the owner. That goes by the machine's clock when each was added, since the data keeps no other order.
