# Notes

## Open questions
Each has the answer that the service gives today.

1. **Should a new invitation after a reset leave a trace too?** It leaves none, since the list is of
   resets alone. So if Pat resets Bo's password and Hana invites him again before he joins, Hana holds
   the code that opens his account, and the list names only Pat.

## What must always hold
1. Every item has exactly one owner at every moment, and that owner hasn't been cleared.
2. Nobody is offered or handed a duty that conflicts with one that they own or have been offered.
3. Nothing is offered or handed to someone who is leaving. What they were promised goes back.
4. Nobody is cleared while they own anything, and no leaver who owns nothing is kept waiting.
5. An item changes hands only when its successor accepts it, or the leaver's manager settles it.
6. Every handover is on the leaver's record, and that record is never rewritten.
7. Nobody owns and is offered more than 1,000 items in all.
8. Only someone's overseers are shown that they have resigned, and what they own. README.md lists
   what others can still learn.
9. Nobody is shown a workload but that person's overseers and the manager of someone who is leaving.
10. Only personnel can reset a password, and afterwards no earlier password, token or code opens that
    account.
11. Every reset is on record, and that record is never edited or removed.

## Other rules
Departures
- A resignation can't be taken back.
- An offered item changes hands at the moment its successor accepts it. Until then it's only
  promised. If they resign after accepting, it's handed on with everything else that they own.
- Nobody signs off a clearance. The service grants it as soon as the leaver owns nothing, which is at
  once for someone who resigns owning nothing. It ends their use of the service.

Proposals
- A successor needs every skill of every item in the offer. Of those who do, someone who owns or is
  offered a related item comes first, then the lowest workload, then the first by name. Names are
  ordered by code point, so "Zoe" comes before "adam" and "Émile".
- Workload is the total effort of what someone owns and has been offered.
- Anyone who hasn't resigned can be proposed, even if they haven't used their invitation yet.
- Related items that are proposed at the same time make one offer, even if they're from two leavers.
  Only a conflict among them splits it. If nobody can take them all, they're left for the manager.
- Offers that need a rare skill are placed first, and then those of more effort. In a tie, what was
  promised to the leaver goes before their own items, and each in the order it was registered.
- Earlier choices aren't revisited, so an item can be left over that another arrangement would have
  placed.
- A declined item waits for the manager. It's never offered to that person again in that departure.
- An open offer stands if skills or workloads change. It's withdrawn whole, and proposed afresh, if
  its successor resigns or a newly marked conflict rules it out. If the conflict is between two
  offers to one person, only that of the item named first is withdrawn.
- An open offer isn't redone when a related item turns up. The new item is proposed by itself, so it
  can go to someone else, even if that person could have taken them all.

Settling
- A settlement needs no accepting. It's final, even for someone who declined or lacks the skills.
- A manager may settle an item whose offer is unanswered, so that a silent successor can't hold up a
  clearance.
- A manager may split an offer or a group. An item that's settled drops out of its offer.
- A settlement is refused for the first of these that applies: an item that the leaver doesn't own,
  conflicting duties, too many items, and a successor who isn't staying. So a manager may learn that
  the successor they chose is leaving.
- Personnel settle only for a leaver who has no manager, or whose manager has been cleared. Nobody
  settles their own departure.

The register
- Personnel may record an item that a leaver turns out to own, until they're cleared. It's proposed at
  once, by itself.
- A leaver's items can't be edited or deleted. Items don't move between people outside a departure.
- Two duties that one person already owns may be marked as conflicting. They're parted when that
  person leaves.
- Skills and groups are written in lower case, in up to 40 characters. Names have up to 120.
- A skill or a group is the same whether an accented letter is sent as one character or as two.
- There may be 10,000 employees who haven't been cleared, and 100,000 items. One person may have
  50 skills. An item may need 10 skills, and have 50 conflicts.

Accounts
- Someone who is cleared can still log in and see their own profile, but nothing else.
- A login is never freed, so someone who is hired again needs a new one.
- Nobody can take themselves out of personnel.
- An invitation stops working when it's replaced, or while its sender isn't in personnel. Whoever
  holds its code can use it, so personnel are trusted to pass it on.
- The code from a password reset is an invitation from whoever made the reset. A new invitation can
  replace it until it's used.
- Personnel may reset the password of the admin, of a leaver, and of someone who hasn't joined yet.
- Invitations that someone has sent still work after their own password is reset.

Privacy
- How long a reply takes needn't hide anything.
