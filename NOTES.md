# Notes

## Open questions for the owner
- **Is IPv4 enough?** The spec says only "address and port ranges". IPv6 is refused, not ignored.
- **Does any firewall translate addresses, or filter replies?** We assume not. A required connection has the same addresses and ports at every firewall on its route, and only its opening direction is checked.
- **May a connection be required while it's blocked?** We say no: open it with a batch first. So a blocked connection in a rehearsal is never an old fault that people have learned to ignore.
- **Who appoints administrators?** One owner account does, and is trusted. An owner who invites a made-up colleague can be both people on a batch.

## Rules that must always hold
1. The first rule that matches a connection decides it.
2. A batch that blocks any part of a required connection, at any firewall on its route, is never committed.
3. A rule is called hidden only if earlier rules cover all of it, and every such rule is found.
4. Every reported change has an example connection that really is treated differently.
5. The reported changes are exactly the traffic that would open or close: no more, and no less.
6. Nobody accepts their own batch.
7. What's committed and downloaded is just what was rehearsed, on all of the batch's firewalls or on none.
