# Hosting Complaint Escalation

An HTTP service that passes abuse complaints down a chain of hosting resellers, and proposes the
narrowest suspension when nobody fixes the problem.

1. Anyone reports a URL. Reports about one kind of abuse in one account are grouped into a case.
2. Each party, from the top reseller down to the customer, has a turn to fix the problem, contest
   it or pass it on. Staff rule on each answer.
3. When the turns have run out, the service proposes blocks on paths, sites, accounts or a server.
   One member of staff approves them, or two if any unrelated site would be affected.
4. Whoever is blocked can appeal. Closing a case releases its blocks, and staff record the
   restoration of each one that no other case requires.

The service keeps the list of blocks, and doesn't apply them. NOTES.md has the open questions and
the finer rules.

## Running it

    stet build
    ADMIN_NAME=admin ADMIN_PASSWORD='a long password' tmp/main

It listens on `HOST` (127.0.0.1) and `PORT` (8080), and keeps its data in the folder `DATA` (data).
`TURN_LENGTH` (48h) is how long each party has. Set `HOSTS` to the names that it's deployed under.

With the server running, this hosts a site, reports it, and has its owner contest the report:

    post() { curl -s "127.0.0.1:8080$1" -H "Authorization: Bearer $2" --json "$3"; }
    field() { grep -o "\"$1\":\"[^\"]*" | head -1 | cut -d'"' -f4; }

    admin=$(curl -s 127.0.0.1:8080/login --json '{"name":"admin","password":"a long password"}' | field token)
    joined=$(curl -s 127.0.0.1:8080/join --json '{"name":"carl","password":"carl keeps a shop"}')
    carl=$(echo "$joined" | field token) carl_id=$(echo "$joined" | field id)

    server=$(post /servers $admin '{"name":"web-1"}' | field id)
    account=$(post /accounts $admin '{"parent":"'$server'","name":"carl","holder":"'$carl_id'","can_block":true}' | field id)
    post /sites $admin '{"parent":"'$account'","domain":"shop.example","can_block":true,"can_block_paths":true}'

    curl -s 127.0.0.1:8080/reports --json '{"url":"https://shop.example/login","category":"phishing","description":"A fake bank login."}'
    id=$(curl -s 127.0.0.1:8080/cases -H "Authorization: Bearer $carl" | field id)
    post /cases/$id/answers $carl '{"answer":"contest","locations":[0],"text":"It is our own login."}'

## Routes

Bodies are JSON, and a field with `?` may be left out. A refusal is `{"error": CODE, "message": …}`.
A list has `items`, and takes `?limit=` and `?from=`, which is the `next` of the page before.

| Who | Route | Body, or what it shows |
|-|-|-|
| Anyone | `POST /reports` | `url`, `category`, `description`, `reporter?`. The categories are `phishing`, `malware`, `spam`, `copyright`, `defamation`, `illegal_content` and `other` |
| | `GET /reports/:id` | The report's `outcome` |
| | `POST /join`, `POST /login` | `name`, `password`. Send the reply's `token` as a bearer token |
| | `GET /healthz` | |
| Members | `POST /logout` | |
| | `POST /password` | `password`, `new_password` |
| Parties, for what's theirs, and staff | `GET /nodes`, `/nodes/:id`, `/nodes/:id/children` | Servers, accounts and sites |
| | `GET /nodes/:id/blocks` | The blocks that take the whole node offline, with their cases' ids. It has one page |
| | `GET /cases`, `/cases/:id` | `?status=` is `escalating`, `awaiting_ruling`, `proposed`, `blocked` or `closed` |
| | `GET /cases/:id/reports`, `/cases/:id/history` | |
| | `POST /cases/:id/remarks` | `text` |
| | `GET /appeals` | `?open=true` leaves out those that are decided |
| The party whose turn it is | `POST /cases/:id/answers` | `answer` (`fix` or `contest`), `locations` (their ids), `text` |
| | `POST /cases/:id/pass` | |
| Whoever a block affects | `POST /cases/:id/appeals` | `text` |
| Staff | `POST /servers` | `name`, `holder?` (a member's id) |
| | `POST /accounts` | `parent`, `name`, `holder`, `can_block` |
| | `POST /sites` | `parent`, `domain`, `can_block`, `can_block_paths` |
| | `PATCH /nodes/:id` | `holder?`, `can_block?`, `can_block_paths?` |
| | `DELETE /nodes/:id` | |
| | `POST /cases/:id/rulings` | `ruling` (`uphold`, `dismiss` or `confirm_fix`), `locations`, `text` |
| | `GET /cases/:id/proposal` | Its `blocks`, `unrelated_sites` and `fingerprint`, and the `candidates` to compare it with |
| | `POST /cases/:id/approvals` | `fingerprint`, `text` |
| | `POST /appeals/:id/decision` | `outcome` (`denied`, `reopened` or `overturned`), `text` |
| | `POST /cases/:id/close` | `text` |
| | `GET /blocks` | `?status=required` is what to enforce, and `?status=released` is what to lift |
| | `POST /restorations` | `node`, `path?`, `text` |
| | `GET /members` | |
| The admin | `PUT /members/:id/role` | `is_staff` |

## What's proved

- A proposal's blocks are all available, and cover every upheld location. A blocked case's blocks
  cover them too.
- A proposal lists exactly the unrelated sites that it affects, and every other choice of available
  blocks that covers those locations affects each of them as well.
- A proposal that lists an unrelated site becomes a block only with two different approvers.
- No route or job takes a case off a block, or removes a block that lists it, while that case is
  still blocked.
- Nothing is proposed or blocked until each party in the case's chain has had a turn, and no answer
  awaits a ruling. A case moves past a party only after their full time, or when they pass it on.

## What's checked on every change

A change that breaks one of these is refused, whichever route made it:

- A block that affects an unrelated site has two approvers, by a second count of the sites.
- A blocked case is listed on each of its blocks, and comes off them when it's no longer blocked.
- No site is added under a block. Only staff change the tree, and a node never moves or goes while
  it's in use.
- An appeal is decided once, and history is never rewritten.

## What's only tested

- Reading a URL, grouping reports and finding a site's chain. The proofs also take as given what it
  means for a block to cover a page.
- That both approvers are staff and saw the same proposal.
- Who may see or do what, and that parties aren't shown the reporter.
- That turns end on time, the effect of answers, rulings and appeals, and the counts in `candidates`.
- Races, crashes and disk faults, in a simulation. test/largest.stet takes the largest case that
  the limits allow through the built server.
