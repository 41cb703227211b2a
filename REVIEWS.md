# Reviews

## 2027-01-09, of f19df9e

One small bug, in how long an erased contact stays on disk. I found no wrong block, lost data or
panic, and no contact shown to the wrong person.

### What I tried

All of this was on the built server.
- About 15,000 random requests from eight callers at once, on 40 small trees, and then a kill and a
  restart. None got a 5xx, 1,275 proposals had the unrelated sites of a separate count, the blocks
  matched their cases, and everything read the same after the restart.
- Some 50 odd URLs, odd contacts, bad cursors, a stranger who repeats an `idempotency-key`, and 400
  reports from 32 callers at once, read back in pages of 1, 7 and 200.
- Data from the build before receipts showed reports, a second server on the same folder, a journal
  cut short (it refuses to start), and the shortest and longest `EMERGENCY_LENGTH`.
- 52 cases of 100 locations with URLs of about 2,048 bytes, each under an emergency.
- A store that's out of memory. Answers, rulings, appeals, lifts and erasing worked, and turns and
  emergencies ended. One login reset got 503 there, under a limit of 128 MB.

I didn't try a full disk, a clock that's set back, or a real wait of 24 hours.

### Bug

**1. In all but a small store, an erased contact is still in the data folder after the next start.**
- Input: report a hosted page with the contact `gone@example.org`. Send 1,500 more reports with
  descriptions of 8,000 bytes, from several addresses because of the rate limit. (30,000 of 500
  bytes do the same.) Erase the first contact, which gives 204. Stop the service with SIGTERM, start
  it, wait for `/healthz`, and search the data folder for the contact.
- Right answer: it's gone. README.md says that if the service stops within the 24 hours, the contact
  stays "until it next starts", and the ticket asked for that time to be stated. An operator who
  goes by it will restart, and then take a backup or tell the reporter that it's gone.
- What happened: the contact was still in `state.0`, and also after three runs of ten seconds each.
  It went only once the service had run for 60 seconds. With 600 such reports (4 MB of data) it was
  gone after a restart, and with 1,500 (11 MB) it wasn't. No reply had it at any time.

### For the owner to decide

I saw each of these. They follow NOTES.md or a ticket, so they aren't bugs, but they could hurt
someone. The worst come first.

1. **Should a newer case count the sites that an older one does?** A phishing case needed two
   approvers to block a reseller's account. Tess removed the neighbor's site, and it still needed
   two. The same URL was then reported as malware, which anyone can do, and she alone approved an
   emergency on that account in the new case. It took three writes and no wait, with the first case
   still open. So rule 9 doesn't stop someone who means to get round it.
2. **Should a report be enough to make a site related?** An emergency on an account needed two
   approvers because of a neighbor's site. After a report of a made-up page on that site, within the
   case's first hour, Tess chose both locations and blocked the account alone.
3. **Should a ruling narrow an emergency's block?** The locations `/` and `/login` of a site whose
   paths can be blocked got a block on the whole site. Staff dismissed `/`. Its receipt said
   `dismissed`, but the whole site stayed blocked with the same `until`, though `/login` alone would
   do. `/forum` and `/forum/post7` behave likewise. Staff can narrow it with another emergency while
   the turns last, but nothing tells them to.
4. **Should staff be warned when a ruling unblocks live abuse?** One account's block covered
   phishing on two sites. Dismissing one site's location ended the emergency, so the other's
   phishing page had no block left.
5. **May staff act in a case whose block is over their own account?** Sam was such a neighbor, and
   wasn't in the chain. Deciding his own appeal got 403, but he then lifted the emergency himself.
6. **Should an outage be able to take a party's whole turn?** The service was down for nearly all of
   the last party's turn. After the restart their answer got 409, and the case was `proposed`.
7. **What about the two gaps from before the last upgrade?** A party's old cursor held a receipt,
   and that receipt still erases its contact. And a first approval that the old build kept through a
   lift let one more approval bring the emergency back.
8. **Should URLs that are disguised be accepted?** `https://a@b@shop.example/x`,
   `https://bänk.de@shop.example/`, `https://sh%6Fp.example/x` and `https://shop.example/a\b` get
   400, though a browser opens them on shop.example. The reporter has to tidy the URL first.
