# Notes

## Open questions
Each has the answer that the service gives today.

1. **Is marking or lifting a conflict an edit of its two items?** No, so someone in personnel may still
   do that for an item that they own. It takes no item out of their handover.

## What must always hold
1. Every item has exactly one owner at every moment, and that owner hasn't been cleared.
2. Nobody is offered or handed a duty that conflicts with one that they own or have been offered.
3. Nothing is offered or handed to someone who is leaving. What they were promised goes back.
4. Nobody is cleared while they own anything, and no leaver who owns nothing is kept waiting.
5. An item changes hands only when its successor accepts it, or the leaver's manager settles it.
6. Every handover is on the leaver's record, and that record is never rewritten.
7. Nobody owns and is offered more than 1,000 items in all.
8. Only someone's overseers are shown that they have resigned, and what they own. README.md lists
   what others can still learn.
9. Nobody is shown a workload but that person, personnel and the manager of someone who is leaving.
10. Only personnel can reset a password, and afterwards no earlier password, token or code opens that
    account. Nor does any code that the account sent earlier open any account.
11. Every reset is on record, and that record is never edited or removed.
12. A proposal leaves none of its items without an offer if anyone can still take it.
13. An answer accepts or declines only the items that it covers.
14. A decline's reason is shown only to the leaver's manager and personnel, and never to the leaver.
15. Naming a colleague in a decline hands nothing over. They answer it like any other offer.
16. Nobody who has resigned hires, edits an employee, sends an invitation, resets a password or records
    another's resignation.
17. Nobody edits or deletes an item that they own.
18. Only someone's overseers are shown their login.

## Other rules
Departures
- A resignation can't be taken back.
- An offered item changes hands at the moment its successor accepts it. Until then it's only
  promised. If they resign after accepting, it's handed on with everything else that they own.
- Nobody signs off a clearance. The service grants it as soon as the leaver owns nothing, which is at
  once for someone who resigns owning nothing. It ends their use of the service.

Proposals
- Someone can take an item if they're staying, have its skills and room for it, haven't declined it
  in this departure, and neither own nor are offered a conflicting one.
- Related items that are proposed at the same time make one lot, even if they're from two leavers.
  Only a conflict among them makes another.
- Whoever can take the most of a lot's items gets one offer of just those. Someone short of room
  counts only as many as fit, and gets those registered first. That's repeated with the rest until
  nobody can take any, and each offer counts towards later choices.
- In a tie, someone who owns or is offered a related item comes first, then the lowest workload, then
  the first by name. Names are ordered by code point, so "Zoe" comes before "adam" and "Émile".
- Workload is the total effort of what someone owns and has been offered.
- Anyone who hasn't resigned can be proposed, even if they haven't used their invitation yet.
- Lots that need a rare skill are placed first, and then those of more effort. In a tie, what was
  promised to the leaver goes before their own items, and each in the order it was registered.
- Earlier choices aren't revisited, so an item can be left over that another arrangement would have
  placed.
- An open offer stands if skills or workloads change. It's withdrawn whole, and proposed afresh, if
  its successor resigns or a newly marked conflict rules it out. If the conflict is between two
  offers to one person, only that of the item named first is withdrawn.
- An open offer isn't redone when a related item turns up. The new item is proposed by itself, so it
  can go to someone else, even if that person could have taken them all.

Answers
- An answer may cover part of an offer. The rest stays on offer under the same id.
- An answer is refused for the first of these that applies: a bad body, a caller who has been cleared,
  an offer that isn't theirs, an id outside that offer, whether or not it exists, and a `pass_to` that
  names the caller or anyone who doesn't work here.
- A null `items`, `reason` or `pass_to` counts as left out. Any other field is refused, as are the last
  two in an acceptance, so that a misspelled `items` doesn't answer for the whole offer.
- A declined item that now has three declines or more in this departure waits for the manager, whoever
  is named. That limit doesn't hold back the manager's proposals, or an offer that's withdrawn.
- A colleague who is named gets one new offer of the decline's other items, whatever their skills. It
  leaves out those that they have declined, or that conflict with one that they own or are offered. If
  they're short of room, they get those registered first. If they're leaving, they get none. The decline
  gets 204 all the same.
- The rest of a decline's items are then proposed afresh at once, together, in the order they were
  registered. No other waiting item is.
- The name isn't kept, so it plays no part in later proposals, even if that offer is withdrawn.
- A reason is kept with each declined item until that's handed over.
- A reason that covers two leavers' items is shown to neither, even in the other's leftovers. They see
  that decline with no reason.

Leftovers
- An item with no offer is left for the first of these that's true when it's read. `no_skills`: nobody
  else who works here, leaving or not, has all its skills. `declined`: it has three declines or more,
  or everyone else here with its skills has declined it. `unplaced`: anything else.
- So `why` doesn't tell whether a colleague is leaving or has a conflicting duty.

Settling
- A settlement needs no accepting. It's final, even for someone who declined or lacks the skills.
- A manager may settle an item whose offer is unanswered, so that a silent successor can't hold up a
  clearance.
- A manager may split an offer or a group. An item that's settled drops out of its offer.
- A settlement is refused for the first of these that applies: an item that the leaver doesn't own,
  conflicting duties, too many items, and a successor who isn't staying. So a manager may learn that
  the successor they chose is leaving.
- Personnel settle only for a leaver who has no manager, or whose manager has been cleared. Nobody
  settles their own departure.

The register
- Personnel may record an item that a leaver turns out to own, until they're cleared. It's proposed at
  once, by itself.
- A leaver's items can't be edited or deleted. Items don't move between people outside a departure.
- Two duties that one person already owns may be marked as conflicting. They're parted when that
  person leaves.
- Skills and groups are written in lower case, in up to 40 characters. Names have up to 120.
- A skill or a group is the same whether an accented letter is sent as one character or as two.
- There may be 10,000 employees who haven't been cleared, and 100,000 items. One person may have
  50 skills. An item may need 10 skills, and have 50 conflicts.

Accounts
- Someone who is cleared can still log in and see their own profile, but nothing else.
- A login is never freed, so someone who is hired again needs a new one.
- Nobody can take themselves out of personnel.
- A leaver in personnel keeps the rights that rule 16 doesn't name, and the codes that they've sent keep
  working, until they're taken out of personnel or cleared.
- An invitation stops working when it's replaced, or while its sender isn't in personnel. Whoever
  holds its code can use it, so personnel are trusted to pass it on.
- The code from a password reset is an invitation from whoever made the reset. A new invitation can
  replace it until it's used.
- A new invitation for someone whose password has ever been reset is listed as a reset too, by its
  sender. Those that were sent before this rule aren't.
- Personnel may reset the password of the admin, of a leaver, and of someone who hasn't joined yet.
- Changing your own password ends no code.
- Rule 10 also covers the codes and resets in older data. That doesn't say when a new invitation was
  sent, unless it's listed as a reset. So such a code counts as sent at the invitee's hiring or latest
  reset, and personnel may have to replace it if its sender has been reset since then.

Privacy
- How long a reply takes needn't hide anything.
