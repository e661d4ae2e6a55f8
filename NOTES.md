# Notes

## Open questions
SPEC.md leaves these open. Each has the answer that the service gives today.

1. **When does an item change hands?** At the moment its successor accepts it. Until then it is only
   "promised". If they resign after accepting, it is handed on with everything else that they own.
2. **Does a manager's settlement need accepting?** No. It is final, even for someone who declined or
   lacks the skills, since otherwise nothing would be settled. A manager may also settle an item
   whose offer is unanswered, so that a silent successor can't hold up a clearance.
3. **Does anyone sign off a clearance?** No. The service grants it as soon as the leaver owns nothing,
   which is at once for someone who resigns owning nothing. It ends their use of the service.
4. **May someone already own two duties that are then marked as conflicting?** Yes. The register
   records what is so, and the two are parted when that person leaves.
5. **Can a resignation be taken back?** No.

## What must always hold
1. Every item has exactly one owner at every moment, and that owner hasn't been cleared.
2. Nobody is offered or handed a duty that conflicts with one that they own or have been offered.
3. Nothing is offered or handed to someone who is leaving. What they were promised goes back.
4. Nobody is cleared while they own anything, and no leaver who owns nothing is kept waiting.
5. An item changes hands only when its successor accepts it, or the leaver's manager settles it.
6. Every handover is on the leaver's record, and that record is never rewritten.
