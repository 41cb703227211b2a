# Notes

## Rules that must always hold

1. A proposal's blocks cover every upheld location, and an emergency's cover each of its locations.
2. No other available blocks would cover those locations and affect fewer unrelated sites.
3. No unrelated site is blocked, even in an emergency, unless two different members of staff
   approved that very block. Removing sites after a case has opened never lets one person approve a
   block that would have needed two.
4. Closing a case, ruling on it, or ending or replacing its emergency never lifts a block that
   another case requires.
5. Nobody is blocked until every party in the chain has had a full turn or passed it on, and staff
   have ruled on every answer. An emergency is the one exception, and it never costs a party their
   turn or their appeal.
6. An emergency ends when its time is up. An approval of it counts once, however often it's sent,
   and a ruling never blocks a page that wasn't blocked.
7. A party sees a case only once it has reached them. Nobody in its chain is shown a reporter's
   contact, even if they're staff.
8. Nobody in a case's chain rules on it, approves or closes it, approves or lifts its emergency, or
   decides its appeals. Nobody decides an appeal that they made.
9. A case's history is never rewritten. A dismissal, a confirmed fix and an appeal's decision are
   final.
10. Resetting a login changes no case's turns, findings or blocks.
11. Once a contact is erased, no reply has it again, even after a restart. Erasing it changes no
    other report, and no case's turns, findings, blocks or history.
12. No flood of reports or remarks costs a party their answer or their appeal, or keeps staff from
    ending a block.

## Other rules

SPEC.md and README.md give the rest.

The spec's words
- A location is "upheld" when staff uphold it against a party's answer, or nobody answers before the
  last turn runs out. So the approver may be the first person who has to look at a report.
- "Unrelated" sites include the same customer's other sites, and those that another case has already
  blocked.
- Staff say which blocks are "available": whether the company can block each account and site, and
  a site's single paths. A server can always be blocked, and a site's paths only if the site can.
- A case "requires" a block from its approval until the case is closed or an appeal succeeds. It
  also requires the blocks of its emergency, until they're released.

Reports
- A location is a domain and a path. The scheme, port, query, a leading "www." and extra slashes
  are ignored, and a path's case matters. Whoever applies a path block has to match it that way.
- Any other subdomain is a site of its own. A domain with umlauts has to be in its xn-- form.
- A report about a location that's open in a case of the same category joins that case, at any
  stage. A location that was dismissed or fixed can be reported afresh.
- A new location joins its account's newest case only in that case's first hour, and before it has
  been passed on. The first turn is an hour longer to make up for that.
- Parties see a report's URL and description, so a reporter who wants to stay unknown has to keep
  their name out of those. Erasing a contact leaves both, even if they repeat it.
- Erasing works at any stage, has no rate limit, and works when the store is full. It gives 204 even
  if there's no contact.
- Anyone who reports an upheld location of a blocked case, or one of an emergency's locations, in
  its category, is told that it's blocked. Any other page under the same block is a location of its
  own, and goes through the turns.

Turns
- Someone who holds several levels of a chain has one turn, at the highest. The last party can't
  pass.
- A case keeps the chain and the turn length that it opened with, whatever its category.
- A turn doesn't end, and can't be passed on, while an answer awaits a ruling. If the ruling comes
  after the deadline, the case moves on at once. Later parties may answer for the same location.
- Each turn starts when the last one really ended.
- A party who fixes the problem outside their turn says so in a remark, which holds nothing up.
  Staff can confirm a fix or dismiss a location until the case is blocked, and a case with no
  location left closes.
- The entries about a whole case, which each of its parties sees, include the text of rulings and
  approvals. A block there shows the name of its account or server, even one above the party's own.

Approvals and blocks
- A proposal's `removed_sites` are the domains of the sites that were removed after the case opened,
  and had been under an account or server that it would block. That holds even if their accounts
  went too, a domain was added again, or the case was blocked at the time and has been reopened.
- A first approval lapses if the blocks, the upheld locations, the unrelated sites or the removed
  sites change, or its giver leaves the staff. It counts again if those go back to what they were,
  unless another approval has taken its place. It never expires.
- Staff can close a case at any stage. A released block counts as in place until its restoration is
  recorded, and another case may come to require it meanwhile.
- A holder sees the blocks over their nodes even if they aren't in those cases' chains, but can't
  open such a case.

Appeals
- An appeal is against the case, so it's decided on whatever stands by then. Any member of staff may
  decide it whom rule 8 allows, even one who approved the block.
- `reopened` sends a blocked case back to its proposal, without new turns. An approval that's sent
  afterwards is taken, even if its giver read the proposal before the appeal.
- `reopened` also ends an emergency, and any remaining turns go on. It gets 409 `wrong_status` in a
  case that's closed, or is still in its turns and has no emergency.
- `overturned` closes the case. It and `reopened` release the case's blocks, and other appeals stay
  open until they're decided.

Emergencies
- The order and repeats of the chosen locations don't matter. The refusals come in this order: 409
  `wrong_category`, 409 `wrong_status`, 400 for no location or an unknown one, 409 `wrong_finding`,
  and 409 `stale_proposal`.
- Only an emergency that comes into force outdates a fingerprint that would otherwise be the same.
  So an approval that a lift withdrew can be sent again, and is then taken as a new one.
- A case holds one first approval of an emergency, under the rules for any first approval. It's
  gone once any emergency comes into force or is lifted, or an appeal is decided as `reopened`.
- Once an emergency has reached a party, they may remark at once, and answer in their turn.
- It ends at `until`, and downtime counts, so one that ran out during an outage ends before the next
  request. It also ends when the case closes or becomes `blocked`, but not when the turns run out.
  Ending it releases its blocks, and changing `EMERGENCY_LENGTH` moves no `until`.
- When another emergency or the ordinary blocks take over, a block that's in both stays required,
  and keeps its `since`.
- When a ruling clears the last of a site's emergency locations under one of its blocks, that block
  is released, even if it covers other sites where the abuse goes on. Their locations then leave the
  emergency, which ends when it has no block left.
- When a ruling clears one, and others remain under the same block on a site or a path, that block
  gives way to those that a proposal would now choose for them. It stays if those wouldn't lie
  within it. That takes no approval, and leaves `until`, any first approval and the other blocks
  alone.
- `emergency_approval`, `emergency_blocked`, `emergency_narrowed` and `emergency_released` are
  entries about the whole case. The last names just the blocks that the case has stopped requiring,
  and comes after the entry for whatever caused that. `emergency_narrowed` names just the new
  blocks, and comes between that and the ruling.

Staff in their own cases
- What only staff may do to a case gets 403 `own_case` from someone in its chain, even the admin, or
  404 if it hasn't reached them. Deciding an appeal that they made gets 403 `own_case` in any case.
- They can still use the tree, the list of blocks and restorations, even where those betray that a
  case exists.
- If all the staff are in a case's chain, it waits until the admin appoints someone who isn't.

The tree and members
- A node's holder can't change while a case is open at or below it. A former holder still sees the
  cases that reached them, and the new holder doesn't.
- Resetting the login of an unknown member gets 404, that of a member of staff 409 `is_staff`, and a
  password that joining would refuse 400.
- After a reset, each case that isn't closed and has that member in its chain gets a `login_reset`
  entry with the admin's reason, even if it hasn't reached them. The other parties don't see it. If
  there's no such case, the reason isn't kept.

Data from earlier builds
- A receipt from before reports could be read back shows everything but `reporter`, since those
  builds let a case's parties find its receipts. It still erases the contact, and staff still see
  it.
- A first approval that an earlier build saved still counts, even one that it kept through a lift,
  unless its giver is in the case's chain. An emergency's fingerprint that was only read under such
  a build is stale if the case has had an emergency.

Limits
- A case has up to 100 locations, and further ones open another. A server has up to 50,000 sites,
  and the tree is up to 32 levels deep.
- A URL has up to 2,048 bytes, a text 8,000 and a reporter's contact 500. One address can send 600
  reports an hour, which is about 500 MB a day.
- A member can send 600 remarks an hour over all their cases, and none in a case where 1,000 entries
  are about them. Neither limit stops an answer, a pass or an appeal.
- A reset is saved in one change, which can write 64 MiB. So for a member with over about 8,000 open
  cases, the longest reason gets 413 and changes nothing. A short one works for 100,000.
- When README.md's limit for reports and remarks is reached, a remark by staff gets 507 too. Any
  other refusal comes first, and a repeat with an `idempotency-key` still gets its first reply.
