# Departing Employee Handover

An HTTP service that finds successors for everything a departing employee owns, and grants final
clearance once each handover has been accepted. One server is for one company.

Personnel keep a register of employees, items and conflicting duties. When someone resigns, their
items are shared out among colleagues. Each successor accepts or declines all or part of an offer, and
a declined item is offered to someone else, whom they may name. The manager is told what is left and
settles it, and personnel get a clearance record. NOTES.md has the rules in detail.

## Running it

    stet build
    ADMIN_NAME=hana ADMIN_PASSWORD='a long password' tmp/main

It listens on `HOST` and `PORT` (127.0.0.1:8080), and saves its data in the folder `DATA` (data/).
The admin is the first member of personnel. If personnel are ever all locked out or gone, start it
with a new `ADMIN_NAME`.

Once someone in personnel has resigned, they can't hire, edit an employee, send an invitation, reset a
password or record anyone else's resignation. So **when the last member of personnel resigns,** start
the server with a new `ADMIN_NAME` and `ADMIN_PASSWORD`. That adds a member of personnel, who can
appoint others. **This doesn't stop an account that the leaver made before resigning,** so look through
the directory for anyone who shouldn't be there, and take them out of personnel.

If someone forgets their password, personnel reset it and hand them a code. Whoever holds that code
can act in their name, so each reset is listed for them and their other overseers. So is each new
invitation after a reset.

If an account is stolen, reset it. That also ends, for good, every unused code that it has sent, so send
new invitations to those who should have one. **An account that the thief has already joined needs its
own reset,** whether they hired it, invited it or reset it.

This takes Ann from her hiring to her clearance. It needs curl and jq.

```sh
api() { token=$1 path=$2; shift 2; curl -s "127.0.0.1:8080$path" ${token:+--oauth2-bearer "$token"} "$@"; }
log_in() { api '' /login --json '{"name": "'$1'", "password": "a long password"}' | jq -r .token; }

hana=$(log_in hana)
ann=$(api $hana /employees --json '{"login": "ann", "name": "Ann Lee"}' | jq -r .id)
code=$(api $hana /employees --json '{"login": "bo", "name": "Bo Ek", "skills": ["sql"]}' | jq -r .code)
api '' /join --json '{"code": "'$code'", "password": "a long password"}'
bo=$(log_in bo)

api $hana /items --json '{"owner": "'$ann'", "name": "Billing", "kind": "system", "skills": ["sql"]}'
api $hana /employees/$ann/resignation -X POST
offer=$(api $bo /offers | jq -r '.results[0].id')
api $bo /offers/$offer/accept -X POST
api $hana /clearances/$ann
```

## Routes

Bodies are JSON, and a `?` marks an optional field. Send the token from `/login` as a bearer token.
An employee's *overseers* are themselves, their manager and personnel. *Staying personnel* are those
in personnel who haven't resigned.

| Route | Who | What it takes or does |
|-|-|-|
| `POST /join` | Anyone | `code`, `password`. A code works once, within a week |
| `POST /login`, `POST /logout` | Anyone | Logging in takes `name` (the login) and `password` |
| `GET /me`, `PUT /me/password` | Everyone | The second takes `old_password`, `new_password` |
| `GET /employees`, `GET /employees/:id` | Everyone | Skills and manager. Only overseers see `status` and `login`. For `workload`, see below |
| `POST /employees` | Staying personnel | `login`, `name`, `skills?`, `manager?`, `is_personnel?`. Returns a `code` to give them |
| `PATCH /employees/:id` | Staying personnel | Any of those but `login` |
| `POST /employees/:id/invitation` | Staying personnel | A new `code`, for someone who hasn't joined. If their password has ever been reset, it's listed as a reset too |
| `POST /employees/:id/password-resets` | Staying personnel | Ends someone else's password, tokens and codes, and the codes that they've sent. Returns a `code` with which they join again |
| `GET /employees/:id/password-resets` | Overseers | Who made each reset (`by`) and when (`at`), oldest first |
| `POST /items` | Personnel | `owner`, `name`, `kind`, `skills?`, `effort?` (1 to 1,000), `group?` |
| `PATCH`, `DELETE /items/:id` | Personnel, but not its owner | An edit takes any of those but `owner`. For a leaver's item, anyone in personnel gets 409 `in_handover` |
| `PUT`, `DELETE /items/:id/conflicts/:other` | Personnel | Marks two items as conflicting, or lifts that |
| `GET /employees/:id/items`, `GET /items/:id` | Overseers | An item is also shown to whoever it's offered to |
| `POST /employees/:id/resignation` | Self, staying personnel | Starts the departure, and makes the offers |
| `GET /offers` | Everyone | Their own offers, each with its items |
| `POST /offers/:id/accept` | Its successor | `items?`. Takes those, or with no body them all. The rest stay on offer |
| `POST /offers/:id/decline` | Its successor | `items?` likewise, `reason?` (up to 200 characters) and `pass_to?`. They go to that colleague or are proposed afresh, until an item has three declines |
| `GET /departures`, `GET /departures/:id` | Overseers | The open ones, or one's remaining items and handovers |
| `GET /departures/:id/leftovers` | Overseers, but not the leaver | The items with no offer, each with its `id`, `name`, `declines` and `why` |
| `POST /departures/:id/proposals` | The manager | Looks again for successors for items with no offer |
| `POST /departures/:id/settlements` | The manager | `successor`, `items`. Hands over all of them or none |
| `GET /clearances`, `GET /clearances/:id` | Personnel | The newest first, or one's record of every handover |
| `GET /healthz` | Anyone | Whether the server is up |

- A `kind` is `customer`, `system`, `equipment` or `signing_duty`. Items with the same `group` are related.
- Every reply with a profile has `login`, the name that logs that person in, if it's for one of their
  overseers. For everyone else the field is left out.
- Someone's `workload` is shown to them, to personnel, and to the manager of anyone who has resigned and
  isn't yet cleared. For everyone else the field is left out, even for their own manager.
- `pass_to` is the id of someone else who works here, or the decline gets 400 `bad_colleague`.
- A leftover's `why` is `no_skills`, `declined` or `unplaced`, as NOTES.md defines them. Its `declines`
  come oldest first, each with `by` and any `reason`. No other reply has a reason.
- A departure and a clearance have the leaver's id.
- A list is `{"results": […], "next": "…"}`. For more, pass `next` as `?from=`, and `limit` up to 200.
  Offers all come at once.
- An error is `{"error": "code", "message": "…"}`.
- To retry a write safely, send an `idempotency-key` header. A `code` is sent only once, so a retry
  of a write that made one gets 409 `already_done`. A new invitation then gives another.

## What a colleague can still learn

Only someone's overseers are shown that they have resigned, and what they own. But others can learn:
- **Every workload, while they manage a leaver.** A workload is the total effort of what someone owns
  and is offered. When anyone else resigns, the successors' workloads rise at once, by up to the
  leaver's own, which then falls with each handover. So such a manager can guess who else is leaving.
- **That someone they manage has taken an item over.** Any manager sees that person's items, though not
  their offers. So one who declined that item and named a colleague can tell, once it's handed over, that
  the colleague didn't get it. They can't see whether the colleague declined it or was passed over.
- **That they have gone.** Once cleared, they drop out of the directory.
- **What an offer shows.** Its successor sees its items, the leaver who owns them, and who declined them.
  By naming a colleague in a decline, they can choose who sees that next.
- **That a colleague whom they named was passed over,** if they oversee that departure or see every
  workload. So they can test whether someone is leaving or has a conflicting duty, and
  with an item that has no conflicts, it's a resignation or a lack of room. The reply tells nothing.
- **What a departure shows.** Its overseers see who is offered each item, and who got it. If an offer
  moves on or skips someone, they can guess that the person has resigned or has a conflicting duty.
  An `unplaced` leftover allows the same guess, but doesn't say which it is.
- **Why a settlement is refused.** A manager who tries to settle a leaver's items on someone is told
  if that person has a conflicting duty or no room. They're told that the person is leaving only if
  nothing else is in the way, so asking that of someone who is staying hands the items over.
- **A login that's the same as a name.** An admin's name is their login until someone edits the name.
- **The ids of conflicting items,** on an item that they may see. An id tells when it was registered.
- **Whatever the time that a reply takes gives away.** The service doesn't try to hide that.

A leaver in personnel could still read reasons through an account that they made or took before
resigning, or with a code that they sent then.

## What's proved, and what's tested

**Proved for every change that any route saves** (src/safety.stet and src/rules.stet). The proofs
take the store's library on trust, and start from data that this server wrote.
- Every item has one owner, who is an employee and hasn't been cleared. So nobody is cleared while
  they own anything. Only someone who has resigned is cleared.
- A leaver's item is never edited or deleted, even by the change that records the resignation.
- Nobody edits or deletes an item that they own.
- A leaver is cleared as soon as they own nothing, in the same change.
- No offer or handover gives someone an item that conflicts with one that they own or are offered.
- No offer or handover goes to someone who has resigned, and no offer to them stays open.
- Only a leaver's item changes hands, and only by the act of the person it's offered to, who gets it,
  or of the leaver's manager. Personnel stand in for a manager as NOTES.md says.
- Nobody is marked as having declined an item, but by their own act while it's offered to them.
- Each handover goes on the leaver's record, with its item, its successor and their name, and who
  decided it and how. No handover is made up, and no resignation, handover or clearance is edited or
  removed. The record's times, and its copy of the leaver's name, are only tested.
- Only personnel edit items and conflicts. Only staying personnel add or edit employees, except that
  the admin from the settings adds themselves. Only the leaver or staying personnel record a resignation.
- Only staying personnel record a password reset, in their own name, and that record is never edited or
  removed.

The proofs below are about the function behind each route. That the route calls it, with the real
caller and what they sent, is only tested. So is that a valid request goes through.

**Proved of a password reset** (src/invitations.stet and src/main.stet):
- Only staying personnel make one, and only for someone else who hasn't been cleared. No other code
  calls the library to take a password away. That it ends every earlier password, token and code, and
  the codes that the account has sent, is only tested.
- Only staying personnel send a new invitation. Only that, a reset and a hiring ask the library for a code.
- Who made it, and when, is recorded in the same change. A new invitation is recorded too, in its
  sender's name, exactly when the person has had a reset before.
- Someone's resets are shown exactly to their overseers who still work here. What that list holds is
  only tested.

**Proved of a departure's steps** (src/handover.stet):
- A resignation is recorded.
- A settlement or an acceptance that succeeds moves every item that it covers.
- A decline that succeeds is marked on every item that it covers, with any reason. None of them moves,
  or is still offered to that person.
- An acceptance or a decline leaves every other item alone.

**Proved of a decline that names a colleague** (src/handover.stet and src/planner.stet):
- It hands nothing over, and nobody is offered an item that they have declined.
- A well-formed decline of the caller's own offer is refused exactly when an item isn't in that offer,
  or they name themselves or someone who doesn't work here. A refusal changes nothing. Which refusal
  comes first is only tested.
- A colleague who is staying gets one offer of all the declined items, except any that now has three
  declines or more, that they have declined, or that conflicts with one they own or are offered. If
  they end up with 1,000 items, which ones they get is only tested.
- That the offer is a new one, and that a decline which names nobody does what it always did, are only
  tested.

**Proved of proposals** (src/planner.stet, src/ranking.stet and src/handover.stet):
- A proposal leaves none of its items without an offer if anyone can still take it. That's proved of a
  resignation, of the manager's proposals, of an offer that's withdrawn, and of a declined item with
  fewer than three declines. That a newly registered item is proposed is only tested.
- A proposal changes only the items that it's given. That a resignation, a new conflict or the
  manager's proposals leave other open offers alone is only tested.
- A decline that leaves an item with three declines or more offers it to nobody, whoever is named.
- Nobody is offered an item that's marked as declined by them. That each decline counts just once, and
  that its mark lasts until the item is handed over, are only tested.
- Everyone who is staying is considered, with their true skills and room. The ranking picks whoever can
  take the most of a set of related items, and breaks ties as NOTES.md says. Someone short of room gets
  as many as fit, lowest ids first. That the offer then goes to the one it picked is only tested.
- These are only tested too: which items go together and which are placed first, workloads, who has a
  related item, the exact room that's left after each offer, that ids are in the order of registering,
  and which spellings of a skill count as the same.

**Proved of what people read** (src/privacy.stet, and the function behind each GET):
- The GETs that return items show one only to its owner's overseers and whoever it's offered to. That
  no other reply gives an item away is only tested.
- A profile from a GET has the workload exactly when the reader is that person, is in personnel or
  manages someone who is leaving, and the status and the login exactly when they're an overseer. That
  the login is the one that logs them in, and that the writes which return a profile answer only
  personnel, are only tested.
- A departure is shown only to the leaver's overseers, and a clearance record only to personnel. Each
  has all of that leaver's handovers as they were recorded, and nobody else's. So a departure still
  names the items that were handed over.
- Leftovers are shown exactly to the leaver's overseers other than the leaver. Each is an item of that
  leaver's with no offer, and has its true `why` and its declines in order. That the pages miss no
  leftover, and their order, are only tested.
- A reason in the leftovers is the one that was given, and is hidden from every leaver whose item that
  decline covered. That it's hidden from no other reader of the leftovers is only tested.
- A reason changes no other GET's reply or refusal. For `GET /departures`, and for the replies to
  writes, that's only tested.
- Marking someone as resigned changes no GET's reply or refusal, except for their overseers. The offers
  and the clearance that follow can still give it away, and no proof limits what they tell.
- `GET /departures` is left out of that proof. It's proved to list only leavers whom the reader
  oversees, but its paging is only tested.

**Checked before every change is saved** (src/rules.stet), but not proved:
- Nobody owns and is offered more than 1,000 items in all.
- A reason is given only by the item's successor, in their own name. It's kept until the item is handed
  over, and no longer.

**Only tested:**
- Exactly who is offered what. src/model.tests predicts every offer, workload, leftover and handover,
  on generated steps.
- Exactly which codes work. src/codes.tests predicts that, on generated steps.
- That an offer changes no GET's reply, except for its leaver, its successor, personnel and the managers
  of leavers. src/privacy.tests compares them in generated companies.
- That no other reply depends on a resignation or on what someone owns, beyond what's listed above.
  src/privacy.tests compares colleagues' reads and writes with each secret and without it. Nothing
  checks how long a reply takes.
- Accounts and invitations, races, crashes, the largest sizes, and that no request has to hold every
  former employee in memory.
