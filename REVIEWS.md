# Reviews

## 2027-01-07, at b5116dd
One bug, a small leak of who has resigned. I saw no lost data, wrong offer, panic or slow request.

### What I tried
All of it was against the built server.
- 150 random companies, over 13,000 steps, against a fresh model written from NOTES.md. It had partial
  answers, named colleagues, conflicts, settlements and 266 kills. Every offer, workload, leftover,
  reason and handover agreed.
- A named colleague with room for two items of five, and settling or resigning at exactly 1,000 items.
- Odd logins, names, skills, ids, cursors and bodies, strangers, and retries with an `idempotency-key`.
- An acceptance, two declines and two resignations at once, 25 times.
- A kill while busy, which lost no acknowledged write. A data file cut short, and a second server on the
  same data, were both refused. Data from the first version (fb2f2d0) opened and worked.
- Restarts with an `ADMIN_NAME` that's new, or is an invited, joined or cleared employee's.
- 10,000 people with 50 skills each, nearly 100,000 items in one group, and 50,000 conflicts. The
  slowest single request, a resignation with 1,000 items, took 1.1 s.

### Bug: a manager who oversees no leaver can test whether a chosen colleague has resigned
**Input.** Mia manages Ann and Di, and Cy manages only Ed. Cy and Ed have `sql`, and Cy comes first by
name. Ann owns Billing (`sql`, effort 7). Di owns Laptop (`it`), which nobody can take. Di resigns, and
then Ann, so Billing is offered to Cy. Cy declines it with `pass_to` set to Di (204), and reads
`GET /employees/:id` for Ed.

**Right answer.** Cy can't tell that Di has resigned. By rule 8 of NOTES.md, others learn only what
README.md lists. That allows this test only to a decliner who oversees that departure or sees that
colleague's workload, and so does NOTES.md's open question. Cy does neither: he gets 404 for Ann's
departure, and Di's profile shows him no workload or status. README.md lets any other manager only
guess who is leaving, from the skills.

**What it did.** Ed's workload went from 0 to 7. In the same run without Di's resignation, it stayed 0.
Cy can see that Billing has no conflicts, so Di has resigned, unless she holds 1,000 items. It takes
only a report who is next in line for the item. Each item of an offer is one more test: with three
items and three names, Cy picked out the one who had resigned.

### For the owner to decide
README.md or NOTES.md names each of these gaps. I saw each happen, and it could hurt someone.
1. **A leaver in personnel can do more than read reasons.** You've ruled that they keep their rights,
   but README.md warns only of the reasons. Ann, while leaving, hired a made-up member of personnel,
   joined with its code, and removed Mia as her own manager. From that account she read the reasons and
   settled her own items on it. She was cleared, and the account still had all of personnel's rights.
   She could also take Hana out of personnel. Should a leaver be able to grant personnel's rights, or
   change their own manager?
2. **A decliner can show a resignation to anyone.** Cy named Zed, who has no skills and no tie to Ann.
   Zed then saw Ann's item, and that she is leaving. Neither Ann nor her manager has a say in that.
3. **A decliner isn't told that the colleague was passed over.** Naming someone who is leaving, has a
   conflicting duty or is short of room gets 204, and the items go elsewhere. That's the open question
   in NOTES.md, and the bug above widens who can tell anyway.
4. **An item can be left over though everything could be placed.** Ann's A and B conflict, and B
   conflicts with an item of Cy's. Bo and Cy can each do both, and Bo is less busy. A went to Bo, and B
   was left `unplaced`, though A could have gone to Cy and B to Bo. The manager has to settle it.
