# Hosting Complaint Escalation

This is an HTTP service for a hosting company whose resellers have customers of their own, sometimes
several layers down. It passes each abuse complaint down that chain of resellers. If nobody fixes
the problem, it proposes the suspension that takes the fewest innocent sites offline.

1. Anyone reports a URL, which is called a *location*. Reports about one kind of abuse in one
   account are grouped into a *case*.
2. The case's *chain* is its parties, from the top reseller down to the customer. Each has a turn to
   fix the problem, contest it or pass it on. Staff rule on each answer.
3. When the turns have run out, the service proposes blocks on paths, sites, accounts or a server.
   A site is *unrelated* if it has no upheld location in the case. One member of staff approves the
   blocks, or two if they'd affect an unrelated site, or a site has been removed from under them
   since the case opened. An approver names the proposal that they read by its *fingerprint*, which
   is a hash of it.
4. Whoever is blocked can appeal. Closing a case releases its blocks, and staff record the
   restoration of each one that no other case requires.

Live phishing, malware or illegal content needn't wait for the turns. Staff can approve an
*emergency*, which blocks the locations that they choose at once, under the same rules of approval.
The parties still get their turns, and can appeal. As staff clear its pages, a block on a site or a
path narrows to those that are left. It ends after a week, unless it's renewed.

A report's `id` is its *receipt*. With that and no account, the reporter can see what they sent and
what became of it, and erase their contact. So they should keep it to themselves.

In a case whose chain they're in, a member of staff is only a party. So what this page says that
staff see or do in a case is for those outside its chain.

The service keeps the list of blocks, and doesn't apply them. It sends no mail and calls no other
system, so parties have to ask it for their cases. NOTES.md has the finer rules.

## Running it

Build the service, and start it with a name and a password for its admin:

    stet build
    ADMIN_NAME=admin ADMIN_PASSWORD='a long password' tmp/main

It listens on `HOST` (127.0.0.1) and `PORT` (8080), and keeps its data in the folder `DATA` (data).
`TURN_LENGTH` (48h) is how long each party has, and `EMERGENCY_LENGTH` (168h) is how long an
emergency lasts. Neither can be zero. Set `HOSTS` to the names that it's deployed under.

### From a report to a block

This example needs curl 7.82 or later. Start the service on a new folder, with very short turns:

    DATA=$(mktemp -d) TURN_LENGTH=2s ADMIN_NAME=admin ADMIN_PASSWORD='a long password' tmp/main

In another terminal, log in as the admin, who counts as staff. Have a reseller, Rita, and her
customer, Carl, join:

    get() { curl -s -w '\n' "127.0.0.1:8080$1" -H "Authorization: Bearer $2"; }
    post() { curl -s -w '\n' "127.0.0.1:8080$1" -H "Authorization: Bearer $2" --json "$3"; }
    guest() { curl -s -w '\n' "127.0.0.1:8080$1" --json "$2"; }
    field() { grep -o "\"$1\":\"[^\"]*" | head -1 | cut -d'"' -f4; }

    admin=$(guest /login '{"name":"admin","password":"a long password"}' | field token)
    joined=$(guest /join '{"name":"rita","password":"she resells hosting"}')
    rita=$(echo "$joined" | field token) rita_id=$(echo "$joined" | field id)
    carl_id=$(guest /join '{"name":"carl","password":"he keeps a shop"}' | field id)

Put Rita's account on a server, Carl's account in hers, and his site in his:

    server=$(post /servers $admin '{"name":"web-1"}' | field id)
    ritas=$(post /accounts $admin '{"parent":"'$server'","name":"rita","holder":"'$rita_id'","can_block":true}' | field id)
    carls=$(post /accounts $admin '{"parent":"'$ritas'","name":"carl","holder":"'$carl_id'","can_block":true}' | field id)
    post /sites $admin '{"parent":"'$carls'","domain":"shop.example","can_block":true,"can_block_paths":true}'

Someone reports a page. The case goes to Rita first, and a first turn always has an extra hour. She
contests the report, the admin upholds it, and she passes the case on to Carl:

    guest /reports '{"url":"https://shop.example/login","category":"phishing","description":"A fake bank login."}'
    id=$(get /cases $rita | field id)
    post /cases/$id/answers $rita '{"answer":"contest","locations":[0],"text":"It is the login of the shop."}'
    post /cases/$id/rulings $admin '{"ruling":"uphold","locations":[0],"text":"It has the logo of a bank."}'
    post /cases/$id/pass $rita '{}'

Carl lets his turn run out, so the service proposes to block that one path. That affects no
unrelated site, so the admin's approval is enough:

    sleep 5
    get /cases/$id/proposal $admin
    fingerprint=$(get /cases/$id/proposal $admin | field fingerprint)
    post /cases/$id/approvals $admin '{"fingerprint":"'$fingerprint'","text":"It is still online."}'
    get '/blocks?status=required' $admin

The case is now `blocked`, and the last reply lists the path `/login` of shop.example as `required`.

### A lost or stolen admin login

1. Restart the service with an `ADMIN_NAME` that no member has, and a new `ADMIN_PASSWORD`. That
   adds a new admin, and makes every earlier admin an ordinary member before any request is served.
   They keep their passwords and sessions for now.
2. Log in as the new admin. If you can't, the start added nobody and changed no role, as when the
   name is taken. The log says why, so start again with another name.
3. Find the former admin in `GET /members`, and reset their password with
   `POST /members/:id/password`. That ends the thief's sessions.
4. Other staff stay staff, and no case or block changes. So look through that list for anyone whom
   the thief appointed or whose password they may have reset, and dismiss and reset those too. Then
   look at what was done in the cases' histories.

### A full store

All the data is kept in memory, whose limit is `STET_MEMORY`, as in `2G`, or else the machine's.
Reports and remarks get 507 once half of that is in use, counting 600 bytes for each party of each
open case, whose turns will add to it. Other writes work up to three quarters. So **a quarter of the
limit is left** for answers, appeals, staff and logins. Under `512M`, that's 128 MB: about 12,000
answers of 8,000 bytes, or 100 approvals or lifts in the largest case. New members use it too.

The log has a line with 507 when a write is refused. Nothing in a case is ever deleted, except a
contact that its reporter erases, so the store won't empty by itself:
1. Stop the flood's addresses at your proxy or firewall.
2. Restart the service with a higher `STET_MEMORY`, on a larger machine if need be. Do that too if
   an earlier build let reports fill three quarters, since none of the room is then left.

Give the data a disk of at least four times the limit. The service keeps no room there, and a full
disk refuses answers as well.

### Erased contacts

An erased contact is gone from every reply at once. It can stay in the data folder's files for up to
24 hours, or, if the service stops before then, until it next starts. Each start rewrites those
files before it answers a request, which takes a few seconds for each GB and room for a second copy.
If the disk hasn't that room, the service starts anyway, and logs "erased contacts may still be in
it".

The service doesn't erase a contact from backups, or wipe the disk blocks that its files no longer
use, so encrypt the disk. Restoring a backup brings back the contacts that were erased since. If a
report was sent with an `idempotency-key`, a hash of that request is kept for a day, and can then
stay in the files likewise.

## Known limits

- Parties don't see a remark by staff, so staff can't reply to them that way.
- A member of staff who is under a block, but outside its case's chain, can lift it.
- Deciding an appeal as `overturned` dismisses the whole case, even if the appeal came from a
  neighbor who only wanted their own site back.
- A page that's known only by its query counts as the page without it. So a report of `/?p=123` is
  about the home page, and a block on that takes the whole site offline.
- Members' names can look alike, as `carl` and `carI` do, so check before you make someone a holder
  or appoint them to the staff.
- Some disguised URLs, such as `https://a@b@shop.example/x`, get 400 though a browser would open
  them. The reporter has to tidy the URL first.
- Joining doesn't stop when reports do. Anyone can join, 600 times an hour from one address, so a
  flood of new members can use up the room that's kept for answers and staff (see "A full store").
  So can a party who answers at length in thousands of cases.

## Routes

Bodies are JSON, and a field with `?` may be left out. A refusal is `{"error": CODE, "message": …}`.
A list has `items`, and takes `?limit=`, from 1 to 200, and `?from=`, which is the `next` of the page
before.

| Who | Route | Body, or what it shows |
|-|-|-|
| Anyone | `POST /reports` | `url`, `category`, `description`, `reporter?`. The categories are `phishing`, `malware`, `spam`, `copyright`, `defamation`, `illegal_content` and `other` |
| | `GET /reports/:id` | The report's `id`, `outcome`, `at` and `category`, and its `url`, `description` and `reporter?` as they were sent. A receipt from before this route showed those has no `reporter` (see NOTES.md) |
| | `DELETE /reports/:id/reporter` | No body. It erases that report's contact, and gives 204 |
| | `POST /join`, `POST /login` | `name`, `password`. Send the reply's `token` as a bearer token |
| | `GET /healthz` | |
| Members | `POST /logout` | |
| | `POST /password` | `password`, `new_password` |
| Parties, for what's theirs, and staff | `GET /nodes`, `/nodes/:id`, `/nodes/:id/children` | Servers, accounts and sites |
| | `GET /nodes/:id/blocks` | The blocks that take the whole node offline, with their cases' ids. It has one page |
| | `GET /cases`, `/cases/:id` | `?status=` is `escalating`, `awaiting_ruling`, `proposed`, `blocked` or `closed` |
| | `GET /cases/:id/reports`, `/cases/:id/history` | |
| | `POST /cases/:id/remarks` | `text` |
| | `GET /appeals` | `?open=true` leaves out those that are decided |
| The party whose turn it is | `POST /cases/:id/answers` | `answer` (`fix` or `contest`), `locations` (their ids), `text` |
| | `POST /cases/:id/pass` | |
| Whoever a block affects | `POST /cases/:id/appeals` | `text` |
| Staff | `POST /servers` | `name`, `holder?` (a member's id) |
| | `POST /accounts` | `parent`, `name`, `holder`, `can_block` |
| | `POST /sites` | `parent`, `domain`, `can_block`, `can_block_paths` |
| | `PATCH /nodes/:id` | `holder?`, `can_block?`, `can_block_paths?` |
| | `DELETE /nodes/:id` | |
| | `POST /cases/:id/rulings` | `ruling` (`uphold`, `dismiss` or `confirm_fix`), `locations`, `text` |
| | `GET /cases/:id/proposal` | Its `blocks`, `unrelated_sites`, `removed_sites`, `approvers_needed` and `fingerprint`, and the `candidates` to compare it with |
| | `POST /cases/:id/approvals` | `fingerprint`, `text` |
| | `GET /cases/:id/emergency` | With `?locations=0,2`, the proposal as if just those were upheld |
| | `POST /cases/:id/emergency` | `locations`, `fingerprint`, `text`. Once it's in force, the case shows its `blocks`, and an `emergency` with `until` and `locations`. Another one replaces it, and takes a fresh `fingerprint` |
| | `POST /cases/:id/emergency/lift` | `text` |
| | `POST /appeals/:id/decision` | `outcome` (`denied`, `reopened` or `overturned`), `text` |
| | `POST /cases/:id/close` | `text` |
| | `GET /blocks` | `?status=required` is what to enforce, and `?status=released` is what to lift |
| | `POST /restorations` | `node`, `path?`, `text` |
| | `GET /members` | |
| The admin | `PUT /members/:id/role` | `is_staff` |
| | `POST /members/:id/password` | `new_password`, `text` (the reason). It replaces a lost or stolen login, of a member who isn't staff, and ends their sessions |

## What's proved

`stet prove` proves all that this section says, within the limits under "Where the proofs stop".
What's said of the stored data holds for every route and job, including any that's added later. The
numbers are those of the rules in NOTES.md.

**The blocks (1 and 2)**
- A proposal's blocks are all available, and cover every upheld location. A case is only ever
  blocked with the blocks of its proposal at that moment.
- A block on a node covers all that's at or below it. One on a path covers that page of that site,
  and the pages whose URLs go on from it with a slash.
- A proposal lists exactly the unrelated sites that it affects. No other available blocks could
  cover those locations and spare any of those sites.
- A report is filed under the host and path that were read from its URL. No location is added
  without such a report, or moved later.
- Only staff change the hosting tree, whose *nodes* are its servers, accounts and sites. A node
  never moves, or goes while it's in use.

**Approvals (3)**
- A proposal that lists an unrelated or a removed site becomes a block only when two different
  members of staff have each approved its fingerprint in a request of their own, and the first is
  still staff. Two proposals could only share a fingerprint by a collision in SHA-256.
- If a block would need two approvers in a case, it still needs two in that case, whatever is then
  removed from the tree. `removed_sites` is in alphabetical order, and has each domain once.
- No site is added under a block. While a case is blocked on one approval, its blocks cover no
  unrelated site.

**Closing (4)**
- Each block that a case requires, even for an emergency, is on the list of blocks, with just the
  cases that require it. So ending or replacing one case's blocks lifts no other case's.
- `GET /blocks` shows a block as `released` exactly when no case requires it, and `?status=` shows
  only blocks with that status.

**Turns and appeals (5)**
- An open case's chain is every present holder of the server and the accounts above each of its
  locations, and nobody else.
- No case is `proposed` or `blocked` until each of them has had a turn and every answer has its
  ruling. Only an emergency blocks anything sooner.
- A case moves past a party only after its full turn length, or when that party passes it on. That
  goes by the clock, so an outage can use up a turn.
- A location joins a case only while the first party still has a full turn length left.
- The service accepts any answer that's given in time by the party whose turn it is, about locations
  that are reported or upheld. Only staff settle an answer.
- While a case is blocked or has an emergency, the service accepts an appeal from anyone in its
  chain or under its blocks who has none open in it.

**Emergencies (1 to 3, 5 and 6)**
- An emergency comes into force only in a phishing, malware or illegal-content case that's in its
  turns, and only for open locations. All that's said above of a proposal's blocks and approvers
  holds for it, with the chosen locations as the upheld ones.
- Barring a collision in SHA-256, its fingerprint differs from the ordinary proposal's, and changes
  each time an emergency comes into force in the case. An approval is only taken with the present
  one, so none is used twice. A first approval of a renewal that an earlier build saved counts under
  the fingerprint that it had.
- While it stands, each location that it lists is open and under its blocks. No ruling, new site or
  lone approval puts an unrelated site under them.
- Only new approvals move its `until`, or make it block a page that it didn't. A job is always set
  for that time, and ends it if it runs then or later, but never earlier.
- When a block on a site or a path is narrowed, no other available blocks within it could cover
  what's left there and spare a page.
- Its coming into force changes no turn, deadline or finding, and what's said above of turns holds
  while it stands. It never stands in a case that's `blocked` or `closed`.
- A lift ends the emergency, withdraws any first approval of another, and changes nothing else in
  the case. With no emergency to lift, it's refused and changes nothing.

**What parties see (7)**
- A case is only shown to staff, or to a party whom it has reached. They're shown the turn's real
  deadline, and the locations' real findings. It reaches a party before their turn only when an
  emergency comes into force, and then reaches the whole chain for good.
- A party can't tell that a case exists before it reaches them, by asking for it, its reports or its
  history. Nor can they from the check that guards an answer, a pass, a remark or an appeal. But
  anyone under its blocks may appeal, and so can tell.
- What a party is shown of a report doesn't depend on its contact. Only staff and the reporters' own
  routes can get at a contact, and those routes get none from a report that's marked as an earlier
  build's.
- A page of reports or history has only that case's rows, and the `next` of a page of reports is too
  short to hold a receipt. In a history, a party gets no entry that's marked as another party's, and
  isn't told who made an entry.

**Staff in their own cases (7 and 8)**
- Nobody in a case's chain rules on it, approves it, closes it, or approves or lifts its emergency,
  and a first approval of theirs never leads to a block. As staff, they can still change the tree
  that its proposal goes by.
- No appeal is decided by whoever made it, or by someone in its case's chain.
- Someone in the chain sees the same case, reports and history whether or not they're staff, and
  never a reporter's contact. The check that guards a case's staff routes refuses them either way.

**The record (9 to 11)**
- No entry in a history is changed or removed. A dismissal or a confirmed fix is final, and an
  appeal is decided once.
- Resetting a login changes no case, block or appeal, and only adds to histories.
- Erasing works for any receipt that exists, and leaves the report as if it had been sent without a
  contact. Neither its receipt nor its case's list of reports then shows one. It changes no other
  report, and no case, block, appeal or history.
- A report is never removed, or changed in any other way, so no request or job brings an erased
  contact back.

## What's only tested

`stet test --scripts` tests all of this, and none of it is proved.

**Reports and receipts**
- A URL is read into the right host and path, and the right reports share a case.
- A receipt shows its own report as it was sent, and no other contact. An earlier build's report is
  marked as such.
- No log, and no reply but the first, gives out a receipt, and a cursor is no help in guessing one.
- An erased contact stays erased after a restart, and leaves the data folder.

**Turns, rulings and appeals**
- A case's chain is stored from the top down. Its turns last `TURN_LENGTH`, and end on time.
- Each ruling and each decision of an appeal has the effect that NOTES.md gives.
- A history records what happened, and marks each answer, remark and appeal with its party.

**Proposals and blocks**
- Staff are shown the proposal that goes with a fingerprint, and the route passes on the fingerprint
  that they sent.
- The counts in `candidates` are right, and `removed_sites` leaves out the sites that were removed
  before the case opened.
- The pages of `GET /blocks` miss no block, and a released block stays listed until it's restored.

**Emergencies**
- An emergency lasts `EMERGENCY_LENGTH`, and its job runs on time, even after downtime.
- A ruling narrows and releases just the blocks that NOTES.md says.
- A case and a receipt show the emergency, and a block keeps its `since` when another emergency or
  the ordinary blocks take over.

**Who sees what**
- Each route, node and appeal is open to just the right people, and a party's list has all their
  cases.
- No route's reply to a party depends on a contact, or on a case that hasn't reached them. Each
  route is tried in two worlds that differ only in that. NOTES.md has the exceptions: receipts,
  reports of a blocked page, the blocks over a party's own nodes, and what staff can tell from the
  tree and the blocks.
- A party who joins the staff sees no more of their case in a list, and is refused with `own_case`.

**Logins**
- A reset ends the old password and sessions, refuses the passwords that joining does, and is
  recorded in just the member's open cases.
- A start that adds an admin demotes the earlier ones, and no other start changes a role.

**Load and failures**
- No flood of reports or remarks shuts out parties or staff (12). test/floods.stet fills the built
  server with each kind. A party can't store much faster than a stranger can report.
- The service copes with races, crashes and disk faults in a simulation, and gives no 500 to the
  generated requests that a search sends to every route.
- It takes the largest case that the limits allow, which test/largest.stet sends it.

## What's checked as it runs

The named rules in src/rules.stet also run on every change, and one that breaks them is refused.
These two things are only checked as the service runs, and aren't proved:

- A second count of the sites in the tree, made another way, has to agree that one approver is
  enough.
- A report that's matched to an open case by its address has to find that very page in the case.

## Where the proofs stop

- The proofs know logins, and not people. One person with two staff logins counts as two approvers,
  and a party with a second login on the staff can judge their own case.
- **The admin is trusted not to act through another login.** They can appoint a second one of their
  own, or reset a member's password and sign in as that member.
- They know only the sites that are in the tree, or were removed after the case opened. **A site
  that was removed before a case opened doesn't count** in it, even if it's still hosted. Nor does
  one that was removed by a build from before `removed_sites`, since those kept no record.
- **One member of staff who means to can get round the second approver,** since anyone can report.
  They can remove the unrelated sites, and then open a new case about the same page. Or they can
  report a page on each of those sites in the case's account, so that none is unrelated. With an
  emergency, neither takes any waiting.
- They take the server library's word for sign-in, roles, the clock and the store, which can still
  refuse a request, as when the disk fails.
- Those about what parties see don't cover timing, any cursor but that of a case's reports, a route
  that isn't named there, or a new one that reads the tables for itself. They trust each handler to
  pass on its real caller.
- What's said of one request, such as a read, an answer, an appeal, a lift, an erasure or a reset,
  is proved of the function that does the work. That its route calls that function, saves the
  result and sends the reply is only tested.
- What's said to hold at all times, such as that the list of blocks matches the cases, is proved
  for a server that started empty. Data that an earlier build saved isn't checked against it.
