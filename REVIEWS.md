# Reviews

## 2027-01-09, of ddc52aa

One bug: a stranger's flood of reports can cost a party their answer and their appeal. This review
looked where the one below didn't. The code is the same, so its bug and questions still stand.

### What I tried

On the built server:
- A store that's kept full by reports, under limits of 512 MB and 2 GB, with texts of 20 to 8,000
  bytes and with the largest cases.
- Data from the first release (c8f060c), with blocks, a first approval, an answer and an appeal
  waiting. It read the same after the upgrade, and approvals, resets and erasing worked on it.
- Cursors that hold the longest paths, some 30 more odd URLs, odd `PATCH` bodies and queries, bad
  settings, and a second admin.
- 50,000 sites with the longest domains at the deepest level, with 16 proposals read at once.
- 6,000 cases with emergencies on one account. With about 5,600 of them overdue, the service took
  100 seconds to start on a busy machine. I don't count that, since staff approve each by hand.

In a simulation: a clock that's set back ten days, one that jumps forward and back, and a full disk.
Nothing was lost, and turns and emergencies ended once the disk had room. I didn't try a real full
disk, or a real wait of 24 hours.

### Bug

**1. Once reports have filled the store, an answer or an appeal of ordinary length gets 507, and
the party loses their turn.**
- Input: start with `STET_MEMORY=512M` and `TURN_LENGTH=180s`. Report a page of Carl's, and have his
  reseller Rita pass. Report another site's page with descriptions of 8,000 bytes until that gets
  507, and keep trying a few times a second. It takes about 41,000 reports, which one address may
  send in three days. (I used many addresses.) In his turn, Carl sends a `contest` with a text of
  2,000 bytes.
- Right answer: 200, and 201 for an appeal. NOTES.md allows a text of 8,000 bytes, and says that in
  a full store it's reports, passes and remarks that get 507. README.md says that the service
  accepts any answer that's given in time, and any rightful appeal. It allows for a store that
  refuses, as when the disk fails, but here a stranger brought that about.
- What happened: all 14 of Carl's tries got 507 `memory`, "there's no room to save it". His turn ran
  out, the location was upheld as unanswered, and Tess's approval blocked it. His appeal of 500
  bytes then got 507 too. With `STET_MEMORY=2G` and 171,000 reports, it ended the same way.
- Short texts get through, though the refusal doesn't say so. At 512 MB, answers of 1,000 bytes and
  appeals of 400 were taken, and those of 1,500 and 500 weren't. Staff's rulings, lifts, closings
  and decisions worked with 8,000.
- In a case of 100 URLs that each have 1,000 umlauts, under an emergency, even the answer "No." got
  507. So did lifting the emergency and closing the case, though the emergency did run out.

### For the owner to decide

I saw each of these. The spec and the notes allow them, but they could hurt someone. The worst come
first.

1. **How should a stolen admin login be taken back?** After its password was changed, I added a
   second admin with a new `ADMIN_NAME`. Dismissing the first got 403 `outranked`, and resetting it
   got 409 `is_staff`. Starting with a new `ADMIN_PASSWORD` changes nothing. So the thief keeps the
   admin's powers, and can read the reporters' contacts, for good.
2. **How should a full store be emptied?** Nothing deletes a flood's reports. While it was full,
   staff also got 503 for an emergency's proposal on a server with 20,000 sites, so they couldn't
   get the fingerprint to block even one path there.
3. **Should a repeated approval count towards the next emergency?** The admin's second approval was
   sent twice, with no `idempotency-key`, as by a double click. The repeat became the first approval
   of a renewal, which never expires. Tess then renewed the block over the neighbors by herself.
4. **Should a neighbor's appeal be able to clear the whole complaint?** Nora appealed because an
   emergency for location 0 had taken her site offline. Staff lifted it, and then decided for her
   with `overturned`. That dismissed both phishing pages and closed the case, though location 1 was
   never in the emergency. By then `reopened` is refused, so the only other outcome is `denied`.
5. **Should staff be warned when a page is known only by its query?** A report of
   `https://shop.example/?p=123`, which is how WordPress can name one post, became the home page.
   One approver then blocked the whole site, though its paths could be blocked.
6. **Should a party see a remark by staff?** Tess's remark was taken, but Rita's history didn't have
   it. So staff who reply to a party that way aren't heard, and aren't told so.
7. **Should members' names be allowed to look alike?** Beside `carl`, strangers joined as `carI`,
   and as `carl` with a Cyrillic "a". `GET /members` gives only a name to tell people apart by, when
   staff choose a holder or the admin appoints staff.

## 2027-01-09, of f19df9e

One small bug, in how long an erased contact stays on disk. I found no wrong block, lost data or
panic, and no contact shown to the wrong person.

### What I tried

All of this was on the built server.
- About 15,000 random requests from eight callers at once, on 40 small trees, and then a kill and a
  restart. None got a 5xx, 1,275 proposals had the unrelated sites of a separate count, the blocks
  matched their cases, and everything read the same after the restart.
- Some 50 odd URLs, odd contacts, bad cursors, a stranger who repeats an `idempotency-key`, and 400
  reports from 32 callers at once, read back in pages of 1, 7 and 200.
- Data from the build before receipts showed reports, a second server on the same folder, a journal
  cut short (it refuses to start), and the shortest and longest `EMERGENCY_LENGTH`.
- 52 cases of 100 locations with URLs of about 2,048 bytes, each under an emergency.
- A store that's out of memory. Answers, rulings, appeals, lifts and erasing worked, and turns and
  emergencies ended. One login reset got 503 there, under a limit of 128 MB.

I didn't try a full disk, a clock that's set back, or a real wait of 24 hours.

### Bug

**1. In all but a small store, an erased contact is still in the data folder after the next start.**
- Input: report a hosted page with the contact `gone@example.org`. Send 1,500 more reports with
  descriptions of 8,000 bytes, from several addresses because of the rate limit. (30,000 of 500
  bytes do the same.) Erase the first contact, which gives 204. Stop the service with SIGTERM, start
  it, wait for `/healthz`, and search the data folder for the contact.
- Right answer: it's gone. README.md says that if the service stops within the 24 hours, the contact
  stays "until it next starts", and the ticket asked for that time to be stated. An operator who
  goes by it will restart, and then take a backup or tell the reporter that it's gone.
- What happened: the contact was still in `state.0`, and also after three runs of ten seconds each.
  It went only once the service had run for 60 seconds. With 600 such reports (4 MB of data) it was
  gone after a restart, and with 1,500 (11 MB) it wasn't. No reply had it at any time.

### For the owner to decide

I saw each of these. They follow NOTES.md or a ticket, so they aren't bugs, but they could hurt
someone. The worst come first.

1. **Should a newer case count the sites that an older one does?** A phishing case needed two
   approvers to block a reseller's account. Tess removed the neighbor's site, and it still needed
   two. The same URL was then reported as malware, which anyone can do, and she alone approved an
   emergency on that account in the new case. It took three writes and no wait, with the first case
   still open. So rule 9 doesn't stop someone who means to get round it.
2. **Should a report be enough to make a site related?** An emergency on an account needed two
   approvers because of a neighbor's site. After a report of a made-up page on that site, within the
   case's first hour, Tess chose both locations and blocked the account alone.
3. **Should a ruling narrow an emergency's block?** The locations `/` and `/login` of a site whose
   paths can be blocked got a block on the whole site. Staff dismissed `/`. Its receipt said
   `dismissed`, but the whole site stayed blocked with the same `until`, though `/login` alone would
   do. `/forum` and `/forum/post7` behave likewise. Staff can narrow it with another emergency while
   the turns last, but nothing tells them to.
4. **Should staff be warned when a ruling unblocks live abuse?** One account's block covered
   phishing on two sites. Dismissing one site's location ended the emergency, so the other's
   phishing page had no block left.
5. **May staff act in a case whose block is over their own account?** Sam was such a neighbor, and
   wasn't in the chain. Deciding his own appeal got 403, but he then lifted the emergency himself.
6. **Should an outage be able to take a party's whole turn?** The service was down for nearly all of
   the last party's turn. After the restart their answer got 409, and the case was `proposed`.
7. **What about the two gaps from before the last upgrade?** A party's old cursor held a receipt,
   and that receipt still erases its contact. And a first approval that the old build kept through a
   lift let one more approval bring the emergency back.
8. **Should URLs that are disguised be accepted?** `https://a@b@shop.example/x`,
   `https://bänk.de@shop.example/`, `https://sh%6Fp.example/x` and `https://shop.example/a\b` get
   400, though a browser opens them on shop.example. The reporter has to tidy the URL first.
