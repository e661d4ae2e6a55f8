# Departing Employee Handover

When someone resigns, their customers, systems, equipment and signing duties all need new owners. This
HTTP service finds those successors, and clears the leaver once everything has been handed over. One
server is for one company.

Personnel keep a register of the employees, the items that they own, and which items are conflicting
duties. When someone resigns, the service offers their items to colleagues, by skill and workload.
Each successor accepts or declines, and a declined item is offered to someone else. The leaver's
manager settles whatever is left. When the leaver owns nothing, personnel get a clearance record.
NOTES.md has the rules in detail.

## Running it

    stet build
    ADMIN_NAME=hana ADMIN_PASSWORD='a long password' tmp/main

The server listens on `HOST` and `PORT` (127.0.0.1:8080), and saves its data in the folder `DATA`
(data/). The admin, who is Hana here, is the first member of personnel.

## From hiring to clearance

Start a new server as above, and run this in another terminal. It needs curl and jq.

```sh
api() { token=$1 route=$2; shift 2; curl -s "127.0.0.1:8080$route" ${token:+--oauth2-bearer} ${token:+"$token"} "$@"; }
log_in() { api '' /login --json '{"name": "'$1'", "password": "a long password"}' | jq -r .token; }

# Hana hires Ann and Bo. Bo uses his code to choose a password.
hana=$(log_in hana)
ann=$(api $hana /employees --json '{"login": "ann", "name": "Ann Lee"}' | jq -r .id)
code=$(api $hana /employees --json '{"login": "bo", "name": "Bo Ek", "skills": ["sql"]}' | jq -r .code)
api '' /join --json '{"code": "'$code'", "password": "a long password"}'
bo=$(log_in bo)

# Hana registers a system that Ann owns, and later records her resignation.
api $hana /items --json '{"owner": "'$ann'", "name": "Billing", "kind": "system", "skills": ["sql"]}' | jq -r .name
api $hana /employees/$ann/resignation -X POST | jq -r .status

# Bo has the skill, so he is offered Billing. He accepts, and that clears Ann.
offer=$(api $bo /offers | jq -r '.results[0].id')
api $bo /offers/$offer/accept -X POST
api $hana /clearances/$ann | jq -c '.handovers[] | {item_name, successor_name, decision}'
```

It prints this:

    Billing
    leaving
    {"item_name":"Billing","successor_name":"Bo Ek","decision":"accepted"}

If Bo had declined, nobody else could have taken Billing. It would then be listed in Ann's leftovers,
and her manager would choose its new owner in a settlement. Ann has no manager, so Hana would do that.

## Routes

Bodies are JSON, and a `?` marks an optional field. Send the token from `/login` as a bearer token.
An employee's *overseers* are themselves, their manager and personnel. *Staying personnel* are those
in personnel who haven't resigned.

| Route | Who | What it takes or does |
|-|-|-|
| `POST /join` | Anyone | `code`, `password`. A code works once, within a week |
| `POST /login`, `POST /logout` | Anyone | Logging in takes `name` (the login) and `password` |
| `GET /me`, `PUT /me/password` | Everyone | The second takes `old_password`, `new_password` |
| `GET /employees`, `GET /employees/:id` | Everyone | Skills and manager. Only overseers see `status` and `login`. For `workload`, see below |
| `POST /employees` | Staying personnel | `login`, `name`, `skills?`, `manager?`, `is_personnel?`. Returns a `code` to give them |
| `PATCH /employees/:id` | Staying personnel | Any of those but `login` |
| `POST /employees/:id/invitation` | Staying personnel | A new `code`, for someone who hasn't joined. If their password has ever been reset, it's listed as a reset too |
| `POST /employees/:id/password-resets` | Staying personnel | Ends someone else's password, tokens and codes, and the codes that they've sent. Returns a `code` with which they join again |
| `GET /employees/:id/password-resets` | Overseers | Who made each reset (`by`) and when (`at`), oldest first |
| `POST /items` | Personnel | `owner`, `name`, `kind`, `skills?`, `effort?` (1 to 1,000), `group?` |
| `PATCH`, `DELETE /items/:id` | Personnel, but not its owner | An edit takes any of those but `owner`. For a leaver's item, anyone in personnel gets 409 `in_handover` |
| `PUT`, `DELETE /items/:id/conflicts/:other` | Personnel | Marks two items as conflicting, or lifts that |
| `GET /employees/:id/items`, `GET /items/:id` | Overseers | An item is also shown to whoever it's offered to |
| `POST /employees/:id/resignation` | Self, staying personnel | Starts the departure, and makes the offers |
| `GET /offers` | Everyone | Their own offers, each with its items |
| `POST /offers/:id/accept` | Its successor | `items?`. Takes those, or with no body them all. The rest stay on offer |
| `POST /offers/:id/decline` | Its successor | `items?` likewise, `reason?` (up to 200 characters) and `pass_to?`. They go to that colleague or are proposed afresh, until an item has three declines |
| `GET /departures`, `GET /departures/:id` | Overseers | The open ones, or one's remaining items and handovers |
| `GET /departures/:id/leftovers` | Overseers, but not the leaver | The items with no offer, each with its `id`, `name`, `declines` and `why` |
| `POST /departures/:id/proposals` | The manager | Looks again for successors for items with no offer |
| `POST /departures/:id/settlements` | The manager | `successor`, `items`. Hands over all of them or none |
| `GET /clearances`, `GET /clearances/:id` | Personnel | The newest first, or one's record of every handover |
| `GET /healthz` | Anyone | Whether the server is up |

- A `kind` is `customer`, `system`, `equipment` or `signing_duty`. Items with the same `group` are related.
- Every reply with a profile has `login`, the name that logs that person in, if it's for one of their
  overseers. For everyone else the field is left out.
- Someone's `workload` is the total effort of what they own and are offered. It's shown to them, to
  personnel, and to the manager of anyone who has resigned and isn't yet cleared. For everyone else the
  field is left out, even for their own manager.
- `pass_to` is the id of someone else who works here, or the decline gets 400 `bad_colleague`.
- A leftover's `why` is `no_skills`, `declined` or `unplaced`, as NOTES.md defines them. Its `declines`
  come oldest first, each with `by` and any `reason`. No other reply has a reason.
- A departure and a clearance have the leaver's id.
- A list is `{"results": […], "next": "…"}`. For more, pass `next` as `?from=`, and `limit` up to 200.
  Offers all come at once.
- An error is `{"error": "code", "message": "…"}`.
- To retry a write safely, send an `idempotency-key` header. A `code` is sent only once, so a retry
  of a write that made one gets 409 `already_done`. A new invitation then gives another.

## Looking after accounts

**If someone forgets their password,** personnel reset it and hand them the code. Whoever holds that
code can act in their name, which is why each reset is listed for their overseers.

**If an account is stolen,** reset it, and send new invitations in place of the codes that it had sent.
Any account that the thief has already joined needs its own reset, whether they hired it, invited it or
reset it.

**If someone in personnel resigns,** they lose the routes that are for staying personnel. But an account
that they made or took earlier still works, as do the codes that they sent, and they could use one to
read the reasons for declines. So look through the directory for anyone who shouldn't be there, and take
them out of personnel.

**If everyone in personnel has resigned or is locked out,** start the server with a new `ADMIN_NAME`
and `ADMIN_PASSWORD`. That adds a member of personnel, who can appoint others.

## What a colleague can still learn

Only someone's overseers are shown that they have resigned, and what they own. But others can still
learn or guess some of it.
- **A leaver's manager sees every workload.** When anyone else resigns, the successors' workloads rise at
  once, by up to that leaver's own, which then falls with each handover. So such a manager can guess who
  else is leaving.
- **A manager sees when someone they manage has taken an item over,** though not their offers. So one who
  declined that item and named a colleague can tell, once it's handed over, that the colleague didn't
  get it. They can't see whether the colleague declined it or was passed over.
- **Everyone can see that a leaver has gone,** since they drop out of the directory once they're cleared.
- **An offer shows its successor the items,** the leaver who owns them, and who has declined them. By
  naming a colleague in a decline, they can choose who sees that next.
- **A reassigned offer can point its new successor to who has resigned.** An older item that arrives late,
  with no declines and no conflicts, was probably promised to someone else first. If only one colleague
  has its skills, that tells who.
- **A decliner can tell that the colleague they named was passed over,** if they oversee that departure
  or see every workload. So they can test whether someone is leaving or has a conflicting duty. With an
  item that has no conflicts, it's a resignation or a lack of room.
- **A departure shows its overseers who is offered each item,** and who got it. If an offer moves on or
  skips someone, they can guess that the person has resigned or has a conflicting duty. An `unplaced`
  leftover allows the same guess, but doesn't say which it is.
- **A refused settlement tells the manager why.** They're told if the successor has a conflicting duty
  or no room. They're told that the successor is leaving only if nothing else is in the way, so asking
  that of someone who is staying hands the items over.
- **An admin's name gives their login away,** since the two are the same until someone edits the name.
- **An item lists the ids of those that conflict with it,** and an id tells when it was registered.
- **The time that a reply takes may tell something.** The service doesn't try to hide that.

## What's proved, and what's tested

The proofs take Stet's store on trust, and start from data that this server wrote.

**These are proved of every change that any route saves** (src/safety.stet and src/rules.stet).
- Every item has one owner, who still works here. A leaver is cleared as soon as they own nothing, and
  nobody else is cleared.
- Nothing is offered or handed to someone who has resigned, or who owns or is offered a conflicting item.
- Only a leaver's item changes hands, when its successor accepts it or their manager settles it.
  Personnel can stand in for a manager, as NOTES.md says. Until then, it isn't edited or deleted.
- Each handover is recorded with its item, its successor and who decided it, and none is made up. No
  record of a resignation, handover, clearance or reset is edited or removed.
- Only personnel edit items and conflicts, and nobody edits or deletes their own item.
- Only staying personnel add or edit an employee, or record a reset or someone else's resignation,
  except that a new admin adds themselves.

**These are proved of the function behind a route.**
- An acceptance or a settlement that succeeds moves every item that it covers. A decline that succeeds is
  marked on each of its items, and moves none. No acceptance or decline changes any other item.
- A resignation, a withdrawn offer, a decline and the manager's proposals leave none of their items without
  an offer if anyone can take it. But a decline offers nobody an item that now has three declines.
- A colleague who is named gets one offer of all that they may have, unless they end up with no room.
- Only staying personnel reset a password or send a new invitation, and each reset is recorded.
- The GETs for items, departures, leftovers, clearances and resets show them only to the readers that are
  named above. The same goes for the login, status and workload in a profile from a GET.
- A decline's reason shows only in the leftovers, and never to a leaver whose item it was given for.
  Marking someone as resigned changes no GET's reply except for their overseers, though the offers and the
  clearance that follow can. Neither proof covers `GET /departures`, or the replies to writes.

**Three rules are checked before every change is saved,** but aren't proved. Nobody owns and is offered
more than 1,000 items. Only an item's successor gives a reason, and it's kept just until the handover.

**Everything else is only tested.** These matter most:
- Each route calls its function with the real caller and what they sent, and lets a valid request through.
- A plain model predicts exactly who is offered what, and every workload (src/model.tests).
- A reset ends every earlier password, token and code (src/resets.tests), and a second model predicts
  exactly which codes work (src/codes.tests).
- Replies tell colleagues no more than is listed above (src/privacy.tests and src/workloads.tests).
- The service holds up under races and crashes (src/main.tests), and at its largest sizes (test/run.stet).
