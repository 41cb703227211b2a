# Notes

## Open questions about the spec

- **What makes a location "upheld"?** Here, staff uphold it against a party's answer, or nobody
  answers before the last turn runs out. So a report that nobody contests reaches a proposal
  unchecked, and the approver is the first person who has to look at it. Staff can dismiss a
  location at any time before they approve.
- **Which sites are "unrelated"?** Here, every site with no upheld location in *this* case. That
  includes the same customer's other sites, and sites that another case has already blocked, since
  that case may close first. This reading asks for a second approver most often.
- **Which blocks are "available"?** Here, staff say for each account and site whether the company
  can block it, and for each site whether it can block single paths. A server can always be blocked.
- **When does a case "require" a block?** Here, from its approval until the case is closed or an
  appeal succeeds. A proposal that isn't approved yet requires nothing.
- **How long is a turn?** The spec gives no time. It's 48 hours unless the operator sets another,
  for every category. There's no emergency block that skips the turns.
- **Who applies a block, and who tells the parties?** The spec names no other system, so the service
  calls none and sends no mail. It keeps the list of blocks, and parties ask it for their cases.
- **How long may reporters' details be kept?** The spec sets no retention period, so they're kept
  for good. A German company will probably need one. So does the store: one address can add about
  500 MB of reports a day, and once it's full, reports, passes and remarks get 507.
- **Must the second approver be another person?** Here, it's another login. The admin can appoint a
  login of their own. And one member of staff can remove the unrelated sites from the tree and then
  approve alone, which no history records. The alternative is two people for those steps too.
- **May staff act in a case that they're a party to?** Here, yes. They see the reporter's contact,
  despite rule 6, and can dismiss or overturn the case. The alternative is to treat them only as a
  party there.
- **What if a party loses their login, or it's stolen?** There's no reset, and a holder can't change
  while a case is open at or below their node, even a blocked one. So they miss their turns until
  staff close all those cases, which releases the blocks. The alternative is a reset by the admin.
- **Does a turn run while the service is down?** Here, yes, so a long outage can take a party's
  whole turn. The alternative is to add the downtime, or to let staff extend a turn.
- **How long is an approval good for?** Here, for as long as the proposal is the same. A first
  approval never expires, and counts again if its giver is reappointed. One that's sent after an
  appeal has reopened the case is taken, even if its giver read the proposal before the appeal. The
  alternative is to have them approve afresh.

## Rules that must always hold

1. A proposed block covers every upheld location.
2. No other available blocks would cover those locations and affect fewer unrelated sites.
3. No unrelated site is blocked unless two different members of staff approved that very block.
4. Closing one case never lifts a block that another still requires.
5. Nobody is blocked until every party in the chain has had a full turn or passed it on, and staff
   have ruled on every answer.
6. A party sees a case only once it has reached them, and is never shown the reporter's contact.
7. A case's history is never rewritten.

## Other rules

Reports
- A location is a domain and a path. The scheme, port, query, a leading "www." and extra slashes
  are ignored, and a path's case matters. Whoever applies a path block has to match it that way.
- Any other subdomain is a site of its own. A domain with umlauts has to be in its xn-- form.
- A report about a location that's open in a case of the same category joins that case, at any
  stage. A location that was dismissed or fixed can be reported afresh.
- A new location joins its account's newest case only in that case's first hour, and before it has
  been passed on. The first turn is an hour longer to make up for that.
- Parties see a report's URL and description, so a reporter who wants to stay unknown has to keep
  their name out of those.
- A receipt shows its report's outcome to whoever has it, and the case's parties can read it out of
  a page's cursor. Anyone who reports an upheld location of a blocked case, in its category, is told
  that it's blocked. Any other page under the same block goes through a case of its own.

Turns
- The chain is the holders of the server and the accounts above the site. Someone who holds several
  levels has one turn, at the highest. The last party can't pass.
- A case keeps the chain and the turn length that it opened with.
- A turn doesn't end, and can't be passed on, while an answer awaits a ruling. If the ruling comes
  after the deadline, the case moves on at once. Later parties may answer for the same location.
- A party who fixes the problem outside their turn says so in a remark, which holds nothing up.
  Staff can confirm a fix or dismiss a location until the case is blocked. Both are final, and a
  case with no location left closes.
- Each turn starts when the last one really ended.
- In a case's history, a party sees their own entries and those about the whole case, which include
  the text of rulings and approvals. They aren't shown who made an entry, but a block shows the name
  of its account or server, even one above their own.

Blocks
- A block on a path covers all that's below it. For a home page, that's the whole site. A site's
  paths can only be made available if the whole site is.
- A first approval lapses if the blocks, the upheld locations or the unrelated sites change, and
  doesn't count while its giver isn't staff. It counts again if those go back to what they were,
  unless another approval has taken its place.
- Staff can close a case at any stage. A released block counts as in place until its restoration is
  recorded, and another case may come to require it meanwhile.
- A holder sees the blocks over their nodes, with the ids of the cases that require them, even if
  they aren't in those cases' chains. They can't open such a case.
- The chain may appeal against a block, and so may any holder of an account under it, each with one
  open appeal at a time. Any member of staff may decide it, even one who approved the block.
- `reopened` sends a case back to its proposal, without new turns. `overturned` dismisses its
  locations and closes it. Both release its blocks. Other appeals stay open until they're decided.

The tree and members
- A node's holder can't change while a case is open at or below it. A former holder still sees the
  cases that reached them.
- Each party has one login. If they lose it, they join again, and staff change the holder.

Limits
- A case has up to 100 locations, and further ones open another. A server has up to 50,000 sites,
  and the tree is up to 32 levels deep.
- A URL has up to 2,048 bytes, a text 8,000 and a reporter's contact 500. One address can send 600
  reports an hour.
- A member can send 600 remarks an hour over all their cases, and none in a case where 1,000 entries
  are about them. Neither limit stops an answer, a pass or an appeal.
- Nothing in a case is ever deleted, including the reporter's contact.
