# Notes

## Rules that must always hold

1. A proposed block covers every upheld location.
2. No other available blocks would cover those locations and affect fewer unrelated sites.
3. No unrelated site is blocked unless two different members of staff approved that very block.
4. Closing one case, or ending or replacing its emergency, never lifts a block that another still
   requires.
5. Nobody is blocked until every party in the chain has had a full turn or passed it on, and staff
   have ruled on every answer. An emergency is the one exception.
6. A party sees a case only once it has reached them, and is never shown the reporter's contact.
7. A case's history is never rewritten.
8. Nobody in a case's chain is shown its reporters' contacts, rules on it, approves or closes it,
   approves or lifts its emergency, or decides its appeals. Nobody decides an appeal that they made.
9. Removing sites after a case has opened never lets one person approve a block that would have
   needed two.
10. Resetting a login changes no case's turns, findings or blocks.
11. An emergency never costs a party their turn or their appeal, and ends when its time is up.
12. An emergency's blocks cover its locations with the fewest unrelated sites that the tree allows.
    No unrelated site is ever under them unless two members of staff approved that.
13. Once a contact is erased, no reply has it again, even after a restart.
14. Erasing a contact changes no other report, and no case's turns, findings, blocks or history.
15. No flood of reports or remarks costs a party their answer or their appeal, or keeps staff from
    ending a block.
16. An approval of an emergency counts once, however often it's sent.
17. A ruling never blocks a page that wasn't blocked, or lifts a block that another case requires.

## Other rules

The spec's words
- A location is "upheld" when staff uphold it against a party's answer, or nobody answers before the
  last turn runs out. So the approver may be the first person who has to look at a report.
- An "unrelated" site is any with no upheld location in *this* case. That includes the same
  customer's other sites, and sites that another case has already blocked.
- Staff say which blocks are "available": whether the company can block each account and site, and
  a site's single paths. A server can always be blocked.
- A case "requires" a block from its approval until the case is closed or an appeal succeeds. It
  also requires the blocks of its emergency, until they're released.

Reports
- A location is a domain and a path. The scheme, port, query, a leading "www." and extra slashes
  are ignored, and a path's case matters. Whoever applies a path block has to match it that way.
- Any other subdomain is a site of its own. A domain with umlauts has to be in its xn-- form.
- A report about a location that's open in a case of the same category joins that case, at any
  stage. A location that was dismissed or fixed can be reported afresh.
- A new location joins its account's newest case only in that case's first hour, and before it has
  been passed on. The first turn is an hour longer to make up for that.
- Parties see a report's URL and description, so a reporter who wants to stay unknown has to keep
  their name out of those.
- Whoever has a receipt sees its report as it was sent, with its outcome, and can erase its contact.
  So only the reporter is given it: not the parties, not staff, and not in a page's cursor.
- A receipt from before reports could be read back shows everything but `reporter`, since those
  builds let a case's parties find its receipts. It still erases the contact, and staff still see
  it.
- Erasing works at any stage, and gives 204 even if there's no contact. The report then looks to
  everyone as if it had been sent without one. Its URL and description stay, even if they repeat the
  contact, and so does the same contact in another report.
- Erasing has no rate limit, and works when the store is full.
- Anyone who reports an upheld location of a blocked case, or one of an emergency's locations, in
  its category, is told that it's blocked. Any other page under the same block is a location of its
  own, and goes through the turns.

Turns
- A turn has the same length for every category, and runs while the service is down.
- The service sends no mail and calls no other system, so parties ask it for their cases.
- The chain is the holders of the server and the accounts above the site. Someone who holds several
  levels has one turn, at the highest. The last party can't pass.
- A case keeps the chain and the turn length that it opened with.
- A turn doesn't end, and can't be passed on, while an answer awaits a ruling. If the ruling comes
  after the deadline, the case moves on at once. Later parties may answer for the same location.
- A party who fixes the problem outside their turn says so in a remark, which holds nothing up.
  Staff can confirm a fix or dismiss a location until the case is blocked. Both are final, and a
  case with no location left closes.
- Each turn starts when the last one really ended.
- In a case's history, a party sees their own entries and those about the whole case, which include
  the text of rulings and approvals. They aren't shown who made an entry, but a block shows the name
  of its account or server, even one above their own.

Blocks
- A block on a path covers all that's below it. For a home page, that's the whole site. A site's
  paths can only be made available if the whole site is.
- A proposal's `removed_sites` are the domains, in alphabetical order and each once, of the sites
  that were removed after the case opened and had been under an account or server that it would
  block. That holds even if their accounts went too, or a domain was added again. If there are any,
  two approvers are needed. The blocks, `unrelated_sites` and `candidates` go by today's tree.
- Removing a site changes nothing in a case while that's blocked. If an appeal reopens the case, its
  proposal lists that site too.
- A first approval lapses if the blocks, the upheld locations, the unrelated sites or the removed
  sites change, and doesn't count while its giver isn't staff. It counts again if those go back to
  what they were, unless another approval has taken its place.
- A first approval never expires. An approval that's sent after an appeal has reopened the case is
  taken, even if its giver read the proposal before the appeal.
- Staff can close a case at any stage. A released block counts as in place until its restoration is
  recorded, and another case may come to require it meanwhile.
- A holder sees the blocks over their nodes, with the ids of the cases that require them, even if
  they aren't in those cases' chains. They can't open such a case.
- The chain may appeal against a block, and so may any holder of an account under it, each with one
  open appeal at a time. Any member of staff may decide it whom rule 8 allows, even one who approved
  the block.
- `reopened` sends a case back to its proposal, without new turns. `overturned` dismisses its
  locations and closes it. Both release its blocks. Other appeals stay open until they're decided.

Emergencies
- Staff can approve one in a `phishing`, `malware` or `illegal_content` case that's `escalating` or
  `awaiting_ruling`, for any of its open locations. Their order and repeats don't matter.
- The refusals come in this order: 409 `wrong_category`, 409 `wrong_status`, 400 for no location or
  an unknown one, and 409 `wrong_finding`.
- Its proposal is worked out as if just those locations were upheld, so a site whose locations
  weren't chosen is unrelated. Its fingerprint and approvals never count for the ordinary proposal,
  or the other way round.
- Once one comes into force, every emergency fingerprint that was read earlier in that case gets 409
  `stale_proposal` for good, unless one of the refusals above comes first. So renewing takes a fresh
  reading. That goes for an earlier build's fingerprints too, though its first approvals still
  count.
- Nothing else that happens to an emergency outdates a reading. So an approval that a lift withdrew
  can be sent again, and is then taken as a new one.
- A case holds one first approval of an emergency, under the rules for any first approval. It's
  gone once any emergency comes into force or is lifted, or an appeal is decided as `reopened`. A
  lift that's refused withdraws nothing, and no lift touches an approval of the ordinary proposal.
  One that an earlier build kept through a lift still counts.
- The case's status, findings, turns and deadlines go on as they would without it.
- Once one has come into force, the case has reached its whole chain for good. Each party may remark
  at once, and answers in their turn. A first approval alone shows the case to nobody new.
- While it stands, the chain and the holders under its blocks may appeal. An appeal is against the
  case, so it's decided on whatever stands by then, and counts as its party's one open appeal.
- `reopened` ends the emergency, and any remaining turns go on. In a case that's still in its turns
  and has no emergency, it gets 409 `wrong_status`.
- It ends at `until`, which is `EMERGENCY_LENGTH` after it came into force, and downtime counts. It
  also ends when it's lifted, or the case closes or becomes `blocked`, but not when the turns run
  out. Ending it releases its blocks.
- `EMERGENCY_LENGTH` can't be zero, and changing it moves no `until`. Emergencies that ran out while
  the service was down end before it takes a request.
- A case has one at a time, and another replaces it. When that or the ordinary blocks take over, a
  block that's in both stays required, and keeps its `since`.
- When a ruling clears the last of a site's emergency locations under one of its blocks, that block
  is released, even if it covers other sites. Their locations then leave the emergency, which ends
  when it has no block left.
- When a ruling clears one, and others remain under the same block on a site or a path, that block
  gives way to those that a proposal would now choose for them. It stays if those wouldn't lie
  within it. That takes no approval, and leaves `until`, any first approval and the other blocks
  alone.
- `emergency_approval`, `emergency_blocked`, `emergency_narrowed` and `emergency_released` are
  entries about the whole case. The last names just the blocks that the case has stopped requiring,
  and comes after the entry for whatever caused that. `emergency_narrowed` names just the new
  blocks, and comes between that and the ruling.

Staff in their own cases
- In a case whose chain they're in, a member of staff, even the admin, is only a party. They see the
  case, its reports, history and appeals as a party would, in lists too.
- Reading its proposal, ruling, approving, closing, using an emergency's routes or deciding one of
  its appeals gets 403 `own_case`, or 404 if the case hasn't reached them. Deciding an appeal that
  they made gets 403 `own_case` in any case.
- A first approval by someone in the chain doesn't count. A block that they've approved stays.
- They keep their powers over the tree, the list of blocks and restorations, even where those betray
  that a case exists.
- If all the staff are in a case's chain, it waits until the admin appoints someone who isn't.

The tree and members
- A node's holder can't change while a case is open at or below it. A former holder still sees the
  cases that reached them.
- Each party has one login. If it's lost or stolen, the admin alone can set a new password, which
  ends all of that member's sessions. An unknown member gets 404, a member of staff 409 `is_staff`,
  and a password that joining would refuse 400.
- Each case that isn't closed and has that member in its chain then gets a `login_reset` entry with
  the admin's reason, even if it hasn't reached them. The other parties don't see it. If
  there's no such case, the reason isn't kept.
- An admin whom a start has replaced keeps their password and sessions, as an ordinary member.

Limits
- A case has up to 100 locations, and further ones open another. A server has up to 50,000 sites,
  and the tree is up to 32 levels deep.
- A URL has up to 2,048 bytes, a text 8,000 and a reporter's contact 500. One address can send 600
  reports an hour.
- A member can send 600 remarks an hour over all their cases, and none in a case where 1,000 entries
  are about them. Neither limit stops an answer, a pass or an appeal.
- A reset is saved in one change, which can write 64 MiB. So for a member with over about 8,000 open
  cases, the longest reason gets 413 and changes nothing. A short one works for 100,000.
- Nothing in a case is ever deleted, except a contact that its reporter erases. One address can add
  about 500 MB of reports a day.
- When README.md's limit for reports and remarks is reached, a remark by staff gets 507 too. Any
  other refusal comes first, and a repeat with an `idempotency-key` still gets its first reply.
