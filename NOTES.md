# Notes
There is no open question about the spec.

## What must always hold
1. Every item has exactly one owner at every moment, and that owner hasn't been cleared.
2. Nobody is offered or handed a duty that conflicts with one that they own or have been offered.
3. Nothing is offered or handed to someone who is leaving. What they were promised goes back.
4. Nobody is cleared while they own anything, and no leaver who owns nothing is kept waiting.
5. An item changes hands only when its successor accepts it, or the leaver's manager settles it. Being
   offered it, or named in a decline, hands nothing over.
6. Every handover and every password reset is on record, and no record is ever rewritten or removed.
7. Nobody owns and is offered more than 1,000 items in all.
8. A proposal leaves none of its items without an offer if anyone can still take it.
9. An answer accepts or declines only the items that it covers.
10. Nobody edits or deletes an item that they own. Marking or lifting a conflict isn't an edit.
11. Only someone's overseers are shown their login, what they own and that they have resigned.
    README.md lists what others can still learn.
12. Nobody is shown a workload but that person, personnel and the manager of someone who is leaving.
13. A decline's reason is shown only to the leaver's manager and personnel, and never to any leaver
    whose item that decline covered, even in another's leftovers. They see the decline with no reason.
14. Only personnel can reset a password, and afterwards no earlier password, token or code opens that
    account. Nor does any code that the account sent earlier open any account.
15. Nobody who has resigned hires, edits an employee, sends an invitation, resets a password or records
    another's resignation.

## Other rules
These are the ones that neither SPEC.md nor README.md gives.

Departures
- A resignation can't be taken back.
- A successor who resigns after accepting an item hands it on with everything else that they own.
- Nobody signs off a clearance, so someone who resigns owning nothing is cleared at once. They can
  still log in and see their own profile, but nothing else.

Proposals
- Someone can take an item if they're staying, have its skills and room for it, haven't declined it
  in this departure, and neither own nor are offered a conflicting one. They needn't have joined yet.
- Related items that are proposed at the same time make one lot, even if they're from two leavers.
  Only a conflict among them makes another.
- Lots that need a rare skill are placed first, and then those of more effort. In a tie, what was
  promised to the leaver goes before their own items, and each in the order it was registered.
- Whoever can take the most of a lot's items gets one offer of just those. Someone short of room
  counts only as many as fit, and gets those registered first. That's repeated with the rest until
  nobody can take any, and each offer counts towards later choices.
- In a tie, someone who owns or is offered a related item comes first, then the lowest workload, then
  the first by name. Names are ordered by code point, so "Zoe" comes before "adam" and "Émile".
- Earlier choices aren't revisited, so an item can be left over that another arrangement would have
  placed.
- Personnel may register an item that a leaver turns out to own, until they're cleared. It's proposed at
  once, by itself, so it can go to someone other than the successor who is offered its related items.
- An open offer stands if skills or workloads change. It's withdrawn whole, and proposed afresh, if
  its successor resigns or a newly marked conflict rules it out. If the conflict is between two
  offers to one person, only that of the item that comes first in the path is withdrawn.

Answers
- What's left of an offer after an answer keeps its id.
- An answer is refused for the first of these that applies: a bad body, a caller who has been cleared,
  an offer that isn't theirs, an id outside that offer, whether or not it exists, and a bad `pass_to`.
- A null `items`, `reason` or `pass_to` counts as left out. Any other field is refused, as are the last
  two in an acceptance, so that a misspelled `items` doesn't answer for the whole offer.
- A declined item that now has three declines or more in this departure waits for the manager. That
  limit doesn't hold back the manager's proposals, or an offer that's withdrawn.
- A colleague who is named in a decline gets one new offer of its other items, whatever their skills.
  It leaves out those that they have declined, or that conflict with one that they own or are offered.
  If they're short of room, they get those registered first, and if they're leaving, they get none. The
  decline gets 204 all the same. The name isn't kept, so it plays no part in later proposals.
- The rest of a decline's items are then proposed afresh at once, together, in the order they were
  registered, and without any other item that's waiting.
- A reason is kept with each declined item until that's handed over.

Leftovers
- An item with no offer is left for the first of these that's true when it's read. `no_skills`: nobody
  else who works here, leaving or not, has all its skills. `declined`: it has three declines or more,
  or everyone else here with its skills has declined it. `unplaced`: anything else.

Settling
- A settlement needs no accepting. It's final, even for someone who declined or lacks the skills.
- A manager may split a group, and may settle an item that's on offer, so that a silent successor can't
  hold up a clearance. The item drops out of its offer.
- A settlement is refused for the first of these that applies: an item that the leaver doesn't own,
  conflicting duties, too many items, and a successor who isn't staying.
- Personnel settle only for a leaver who has no manager, or whose manager has been cleared. Nobody
  settles their own departure.

The register
- Two duties that one person already owns may be marked as conflicting. They're parted when that
  person leaves.
- Skills and groups are written in lower case, in up to 40 characters. Names have up to 120.
- A skill or a group is the same whether an accented letter is sent as one character or as two.
- There may be 10,000 employees who haven't been cleared, and 100,000 items. One person may have
  50 skills. An item may need 10 skills, and have 50 conflicts.

Accounts
- A login is never freed, so someone who is hired again needs a new one.
- Nobody can take themselves out of personnel. A leaver is in it until they're taken out or cleared.
- A code is an invitation from whoever sent it, even if it came from a reset. It stops working when it's
  replaced, and while its sender isn't in personnel. Whoever holds it can use it, so personnel are
  trusted to pass it on.
- Personnel may reset the password of the admin, of a leaver, and of someone who hasn't joined yet.
- Older data doesn't say when a new invitation was sent, unless it's listed as a reset. For rule 14,
  such a code counts as sent at the invitee's hiring or latest reset, so it may have to be replaced.
