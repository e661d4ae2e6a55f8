# Reviews

## 2027-01-07, at b5116dd
One bug, a small leak of who has resigned. I saw no lost data, wrong offer, panic or slow request.

### What I tried
All of it was against the built server.
- 150 random companies, over 13,000 steps, against a fresh model written from NOTES.md. It had partial
  answers, named colleagues, conflicts, settlements and 266 kills. Every offer, workload, leftover,
  reason and handover agreed.
- A named colleague with room for two items of five, and settling or resigning at exactly 1,000 items.
- Odd logins, names, skills, ids, cursors and bodies, strangers, and retries with an `idempotency-key`.
- An acceptance, two declines and two resignations at once, 25 times.
- A kill while busy, which lost no acknowledged write. A data file cut short, and a second server on the
  same data, were both refused. Data from the first version (fb2f2d0) opened and worked.
- Restarts with an `ADMIN_NAME` that's new, or is an invited, joined or cleared employee's.
- 10,000 people with 50 skills each, nearly 100,000 items in one group, and 50,000 conflicts. The
  slowest single request, a resignation with 1,000 items, took 1.1 s.

### Bug: a manager who oversees no leaver can test whether a chosen colleague has resigned
**Input.** Mia manages Ann and Di, and Cy manages only Ed. Cy and Ed have `sql`, and Cy comes first by
name. Ann owns Billing (`sql`, effort 7). Di owns Laptop (`it`), which nobody can take. Di resigns, and
then Ann, so Billing is offered to Cy. Cy declines it with `pass_to` set to Di (204), and reads
`GET /employees/:id` for Ed.

**Right answer.** Cy can't tell that Di has resigned. By rule 8 of NOTES.md, others learn only what
README.md lists. That allows this test only to a decliner who oversees that departure or sees that
colleague's workload, and so does NOTES.md's open question. Cy does neither: he gets 404 for Ann's
departure, and Di's profile shows him no workload or status. README.md lets any other manager only
guess who is leaving, from the skills.

**What it did.** Ed's workload went from 0 to 7. In the same run without Di's resignation, it stayed 0.
Cy can see that Billing has no conflicts, so Di has resigned, unless she holds 1,000 items. It takes
only a report who is next in line for the item. Each item of an offer is one more test: with three
items and three names, Cy picked out the one who had resigned.

### For the owner to decide
README.md or NOTES.md names each of these gaps. I saw each happen, and it could hurt someone.
1. **A leaver in personnel can do more than read reasons.** You've ruled that they keep their rights,
   but README.md warns only of the reasons. Ann, while leaving, hired a made-up member of personnel,
   joined with its code, and removed Mia as her own manager. From that account she read the reasons and
   settled her own items on it. She was cleared, and the account still had all of personnel's rights.
   She could also take Hana out of personnel. Should a leaver be able to grant personnel's rights, or
   change their own manager?
2. **A decliner can show a resignation to anyone.** Cy named Zed, who has no skills and no tie to Ann.
   Zed then saw Ann's item, and that she is leaving. Neither Ann nor her manager has a say in that.
3. **A decliner isn't told that the colleague was passed over.** Naming someone who is leaving, has a
   conflicting duty or is short of room gets 204, and the items go elsewhere. That's the open question
   in NOTES.md, and the bug above widens who can tell anyway.
4. **An item can be left over though everything could be placed.** Ann's A and B conflict, and B
   conflicts with an item of Cy's. Bo and Cy can each do both, and Bo is less busy. A went to Bo, and B
   was left `unplaced`, though A could have gone to Cy and B to Bo. The manager has to settle it.

## 2027-01-07, at 8681609
A second review, of what the first didn't try. I found no new bug, and have seven more gaps for the
owner. The code hasn't changed since the first review, so its bug is still open.

### What I tried
All of it was against the built server.
- Answers that might be taken for "the whole offer": bodies that were cut off, chunked, compressed,
  sent as a form, blank or `null`, or had `items` twice. Each was refused or read rightly. `items` in
  the query is ignored, like a body sent with no length, so such a request answers for the whole offer.
- Edits with nulls, wrong types and fields that can't be edited, and one list's cursor used in another.
- One offer of 1,000 items from 1,000 leavers, declined three times with the longest reason, and then
  accepted after a kill. Each answer took under 0.3 s, though each decline added 35 MB to the data.
  Pages of the 1,000 clearances, all from one change, missed and repeated none.
- The largest company, with nearly 100,000 conflicts, and every skill and group as 40 characters that
  aren't ASCII. The slowest request, a resignation, took 2.7 s.
- A data file that couldn't grow: writes got 507, went through again once it could, and none was lost.
  A flipped bit was refused at startup, and data reached through a link worked.
- The data deleted or replaced while in use: writes got 503. When the whole folder was swapped, one
  write still got 201 first, and it isn't in the new folder.
- Data from two versions in between (d4cfe22, and the one before 4ee8a1f), in the middle of a
  departure. Offers, declines, tokens, codes and retries all carried over. Going back was refused, as
  it would have dropped the reasons, and did no harm.
- Twelve copies of a write at once under one `idempotency-key`, 20 times. A reset at the same time as
  two logins and a change of password, 15 times, which left no way in. README.md's walk-through.

### For the owner to decide
I saw each of these happen, and it could hurt someone. README.md or NOTES.md gives the rule behind each.
1. **Resetting a stolen account in personnel doesn't shut the thief out.** From Pat's account I hired a
   made-up member of personnel, and reset the password of Quin, also in personnel. Hana then reset
   Pat's. Both codes still worked, and the made-up account locked Hana out by resetting hers. Should a
   reset end the invitations that the account has sent?
2. **A login that's mistyped or forgotten can't be found or changed.** Ann was hired as `ann.lea`, and
   joined, but couldn't log in as `ann.lee`. Neither the log nor any reply to personnel or to `/join`
   shows a login, `PATCH` refuses one, and a reset doesn't help. Unless someone guesses it, she can't
   answer an offer, and moving her items to a new account takes a false resignation.
3. **A resignation recorded for the wrong person is final, and no reply says who recorded it.** Bo
   owned nothing, so he was cleared and shut out at once, and no item could be registered to him
   afterwards. Likewise, an item registered to a leaver by mistake can't be deleted, so it has to be
   handed over and stay on their record.
4. **Someone in personnel can clear themselves with no handover.** Pat deleted her own laptop from the
   register, and then resigned. She was cleared at once, and her record shows no items. Only the
   server's log has the deletion. Should someone else have to delete what a member of personnel owns?
5. **A manager can take a leaver's signing duty for herself, and a conflict marked later gives no
   warning.** Mia owned "Approve payments". She settled Ann's "Make payments" on herself, without its
   skill, while Bo's offer was unanswered. Marking the two as conflicting then got a plain 204. She
   keeps both, and no route lists who holds conflicting duties.
6. **Personnel can accept in the name of someone who hasn't joined, and no record shows it.** Pat sent
   Flo a new invitation, used it herself, and accepted a signing duty. The clearance says that Flo
   accepted it, and Flo's list of resets is empty.
7. **A reassigned offer can tell its new successor who has resigned.** Only Bo and Cy have `sql`. Ann
   resigned, and Cy was offered her Contract. When Bo resigned, Cy was offered her Billing too, with no
   declines and no conflicts, and an id that's older than the first offer's. That points to Bo. The
   spec needs the reassignment, and README.md's part on proofs admits that offers can tell. But "What a
   colleague can still learn" gives this guess only to a departure's overseers.
