# Notes

## Open questions about the spec

- **What makes a location "upheld"?** Here, staff uphold it against a party's answer, or nobody
  answers before the last turn runs out. So a report that nobody contests reaches a proposal
  unchecked, and the approver is the first person who has to look at it. Staff can dismiss a
  location at any time before they approve.
- **Which sites are "unrelated"?** Here, every site with no upheld location in *this* case. That
  includes the same customer's other sites, and sites that another case has already blocked, since
  that case may close first. This reading asks for a second approver most often.
- **Which blocks are "available"?** Here, staff say for each account and site whether the company
  can block it, and for each site whether it can block single paths. A server can always be blocked.
- **When does a case "require" a block?** Here, from its approval until the case is closed or an
  appeal succeeds. A proposal that isn't approved yet requires nothing.
- **How long is a turn?** The spec gives no time. It's 48 hours unless the operator sets another,
  for every category. There's no emergency block that skips the turns.
- **Who applies a block, and who tells the parties?** The spec names no other system, so the service
  calls none and sends no mail. It keeps the list of blocks, and parties ask it for their cases.

## Rules that must always hold

1. A proposed block covers every upheld location.
2. No other available blocks would cover those locations and affect fewer unrelated sites.
3. No unrelated site is blocked unless two different members of staff approved that very block.
4. Closing one case never lifts a block that another still requires.
5. Nobody is blocked until every party in the chain has had a full turn or passed it on, and staff
   have ruled on every answer.
6. A party sees a case only once it has reached them, and is never told who reported it.
7. A case's history is never rewritten.
