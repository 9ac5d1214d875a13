# Playhouse Lighting Cue Sheet

An HTTP service for a theater's shared lighting cue sheets. A cue stores only the levels that it
sets, so a lamp stays at its level until told otherwise. A barrier cue inherits nothing. Each edit has a mode:

- `carry`: later cues inherit it, up to each lamp's next explicit level or a barrier.
- `cue_only`: the next cue gets restoring levels, so that every other cue looks as it did.

## Running it

    stet build
    STET_MEMORY=2G tmp/main

It listens on `HOST`:`PORT` (127.0.0.1:8080), and saves to the folder `DATA` (data/). Back up that folder
before you upgrade, since an older build refuses what this one saves. **Stop the server before you copy
the folder,** since a copy that's made during edits may not open. The server also sets aside up to 350 MB
there, so that sheets can be deleted when the disk is full.

**Give it 2 GB of memory,** by setting `STET_MEMORY=2G` as above. Without that setting, its limit is the
container's or the machine's memory. 2 GB has room for two designers at 250 MB, with the largest sheet
being edited and read. More designers that large can fill it, and edits then get 503 or 507.

**Set `JOIN_CODE` wherever strangers can reach the server.** Without it, anyone can sign up, and a
few accounts can fill the server and stop everyone's edits. Whoever knows the code can still do that.
The server won't start with a code of fewer than 16 characters. Choose a random one, since wrong
guesses aren't slowed. Joining then needs exactly that `code`, or gets 403 `wrong_join_code` whether
or not the name is taken. Logging in never needs it, so changing it shuts no member out.

To try it with no join code, in another shell:

```sh
field() { python3 -c "import json, sys; print(json.load(sys.stdin)['$1'])"; }
api() { route=$1; shift; curl -s "127.0.0.1:8080$route" -H "Authorization: Bearer $token" "$@"; echo; }

token=$(curl -s 127.0.0.1:8080/join --json '{"name":"ann","password":"a long password"}' | field token)
sheet=/sheets/$(api /sheets --json '{"title":"Hamlet"}' | field id)

api $sheet/cues --json '{"mode":"carry","label":"Preset","levels":{"1":50}}'
api $sheet/cues --json '{"mode":"carry","label":"Ghost","levels":{"2":70}}'
api $sheet/cues/1 -X PATCH --json '{"mode":"cue_only","levels":{"1":80}}'
api $sheet/cues/2
```

The Ghost cue has been given a restoring level, and looks as it did:

```json
{"revision":3,"cue":{"id":2,"label":"Ghost","barrier":false,"levels":{"1":50,"2":70}},
 "look":{"1":50,"2":70},"changes":[{"channel":1,"from":80,"to":50},{"channel":2,"from":0,"to":70}]}
```

## Routes

Whoever starts a sheet is its designer until they hand it over, and the designer chooses its crew.
Assistants edit cues too, and operators only read.
Channels are 1 to 1024, and levels are 0 to 100. `?` marks an optional field.
A field with no value, such as `was` or `from`, is left out of a reply.

| Route | Takes | Does |
|-|-|-|
| `POST /join` | `name`, `password`, `code?` | Makes an account, and logs in. `code` is ignored unless `JOIN_CODE` is set |
| `POST /login` | `name`, `password` | Returns a bearer `token`, which `POST /logout` ends |
| `GET /sheets` | query: `from?`, `limit?` | Lists your sheets. `next` is the following page's `from` |
| `POST /sheets` | `title` | Starts a sheet |
| `DELETE /sheets/S` | | Deletes it, with its history |
| `GET /sheets/S/crew` | | Lists the crew |
| `POST /sheets/S/crew` | `name`, `role` | Makes a member an `assistant` or an `operator` |
| `DELETE /sheets/S/crew/ID` | | Dismisses someone, or leaves the crew |
| `POST /sheets/S/designer` | `name` | Hands the sheet to one of its crew who has consented, and returns their `id`, `name` and `role` |
| `POST /sheets/S/consent` | | Agrees to be handed the sheet |
| `DELETE /sheets/S/consent` | | Withdraws that consent |
| `GET /sheets/S/cues` | | Lists the cues in order, with their explicit levels |
| `GET /sheets/S/cues/ID` | | Returns the cue's complete `look`, and its `changes` from the cue before. A lamp that isn't in `look` is off |
| `POST /sheets/S/cues` | `mode`, `before?`, `label?`, `barrier?`, `levels?` | Adds a cue before the one with that id, or else at the end |
| `PATCH /sheets/S/cues/ID` | `mode`, `label?`, `barrier?`, `levels?`, `seen?` | Changes only what it names. A `null` level makes the lamp inherit again |
| `DELETE /sheets/S/cues/ID` | query: `mode`, `seen_revision?` | Cuts a cue |
| `POST /sheets/S/cues/ID/move` | `before?` | Moves a cue before another, or else to the end |
| `GET /sheets/S/history` | query: `since?`, `limit?` | Lists the edits after a revision. `next` is the following page's `since` |
| `DELETE /sheets/S/history` | query: `through` | Drops the entries up to and including that revision |
| `POST /sheets/S/history/R/undo` | | Undoes the edit with revision R, whoever made it |
| `GET /healthz` | | Says whether the server is up |

**A write at or under `/sheets` refuses what it doesn't take,** and changes nothing. An unknown query name
or body field gets 400 `unknown_name`. If it takes no body, any but an empty one or `{}` gets 400. Reads
ignore unknown query names.

**An edit responds with its history entry:** `revision`, `at`, `by`, `action`, `mode`, the `cue`'s id
and `effects`. Those are the cue's position, label and barrier as it `was` and is `now`, the `levels`
that changed in it, the levels `restored` in other cues, and the cues that it `carried_to`.

**Edits merge lamp by lamp.** To avoid overwriting a change that you haven't seen, add the cue's
`levels`, `look`, `label` or `barrier` as you last read them, as in
`"seen":{"levels":{"2":70},"look":{"1":50,"2":70}}`. You get 409 `edit_conflict` if your change would
alter something that's no longer as you saw it, by any one of them. Give all of the cue's explicit
`levels`, since a lamp that's left out was seen with none. Only they protect a level that somebody has
since fixed at its inherited value, which doesn't show in the `look`.

**To cut a cue without discarding work that you haven't seen,** give the `revision` that you last
read as `seen_revision`. You get 409 `edit_conflict` if a later edit added the cue, brought it
back, or altered its label, barrier or explicit levels, even if they were put back. Gaining or losing a
restoring level counts, but a new position or inherited light doesn't. You also get it if the sheet
hasn't reached that revision, or the history no longer has every edit after it. A cue that's already
gone gets 404.

**An undo first makes the opposite edit,** on the sheet as it is now and in the original's mode, with
restoring levels as usual.

| To undo | It does this | If |
|-|-|-|
| A change | Puts back the label, barrier and levels that it altered | The cue is there, and each of those is as the change left it |
| An add | Cuts the cue | It's there, with just the label, barrier and levels that it was added with |
| A cut | Returns the cue, with its id, between its old neighbors | It's still absent |
| A move | Moves the cue back between its old neighbors | It has the neighbors that the move left it with |

The old neighbors have to be next to each other, in the same order, and each end of the sheet counts
as one. Otherwise you get 409 `edit_conflict`, and nothing changes. Something that was changed and put
back doesn't conflict. Returning a cue to a full sheet gets 409 `sheet_full`, an edit that has dropped
out of the history gets 410 `history_gone`, and one that never existed gets 404.

**Then it releases each restoring level that the original gave,** if it still has that value and no
cue would look different without it. **Setting a restoring level to the value that it already has
doesn't protect it.** No other level is released, even a needless one.

An undo responds with its own entry. Its `action` is `undo`, `undoes` is R, and its `cue` and `mode`
are the original's. Its `effects` also list the levels `released` from other cues. Other entries have
neither field. **To redo, undo the undo.** Each level that it released is put back, if that cue is
there, doesn't set that lamp, and would look no different.

**If a designer's sheets reach 250 MB,** edits that would grow them get 409. The designer can make room
by dropping old history, with `DELETE /sheets/S/history?through=R`. That gets 204, even if the entries
are already gone. They then count as having dropped out of the history, for good. It isn't an edit, so it
changes no cue and has no revision. R is a whole number from 1. The latest entry always stays, so an R
that isn't below the sheet's revision gets 409 `keeps_latest`.

**A handover takes effect at once,** and the former designer becomes an assistant like any other. It
isn't an edit, so it has no revision or history entry, and can't be undone. Only the designer can send
it. They get 422 `no_such_member` for a name that nobody has, 409 `not_on_crew` for a member who isn't
on the crew, 409 `is_designer` for their own name, and then 409 `no_consent` unless that member has
consented. The sheet counts toward its new designer's limits, so even with consent, a handover that would
take them past 100 sheets or 250 MB gets 409 `conflict`.

**An assistant or an operator gives or withdraws their own consent,** and gets 204, even if that changes
nothing. The designer gets 409 `is_designer`. Consent is for that sheet alone, and outlasts a restart or
a change between those two roles. It ends when its member leaves, is dismissed or is handed the sheet.

To retry a write safely, send it with an `Idempotency-Key` header. Its reply is kept on disk for a day,
so kept replies don't crowd sheets out of memory.

## What's proved, and what's tested

Proved, for every list of cues:
- A cue's look has each lamp at its last explicit level since the last barrier, or else off. What
  changed between two looks is exactly the lamps that differ.
- Adding, changing or cutting a cue with `cue_only` leaves every other cue's look as it was.
- With `carry`, earlier cues keep their looks. Later ones take each lamp's new level up to its next
  explicit level or a barrier, and from there on keep the level that they had.
- Moving a cue changes no cue's look, including its own.
- An edit is accepted unless it names a cue that isn't there, adds to a full sheet, or would alter a
  lamp, explicit level, label or barrier that's no longer as `seen`. Those are refused, and change
  nothing. A cut also has to pass the check of its `seen_revision`.
- A `seen_revision` passes just when the sheet has reached it, the history has every later edit, and
  none of those added or cut the cue, or left its label, barrier or explicit levels different.
- An added or moved cue goes where it was asked to, a cut cue is gone, and the others stay in order.
  A new cue has what was written for it and an id that was never used.
- A change sets what it names, and leaves the rest of its cue alone. Given the `levels` that were
  seen, it never adds, alters or removes a level in that cue that's no longer as seen.
- Other cues keep their explicit levels, labels and barriers. They gain only the restoring levels
  that they need to look as they did, and none with `carry`. Only an undo does more, as below.
- An edit's `effects` give its cue's place, label and barrier before and after, and list just the
  levels that changed in it, those that other cues gained or lost, and the cues that now look different.
- The replies that show cues have each one as it's written. A cue's `look` lists exactly its lit
  lamps, and its `changes` exactly those that move.
- Dropping history removes just that sheet's entries through the given revision, and changes nothing else.
- Cues that are saved load back the same for any of the crew, and other sheets' cues are left alone.

Proved of an undo, once it has found the original edit and the order that the cues then had. Finding
those in the history is only tested.
- It's accepted just when the table above allows it and a returning cue has room. Otherwise it changes nothing.
- It makes the opposite edit, and then releases and puts back just the levels described above.
- If the cues are as an edit or an undo left them, undoing it is accepted, and gives back exactly the
  cues from before it. So the latest edits can be undone, newest first, while the history still has
  them. Each undo takes a place there too, so that's at most 2,500 in a row.
- It never replaces or removes a label, barrier or level that's no longer as the original left it.
- Undoing a `cue_only` edit changes no other cue's look, and undoing a move changes no look at all.

Proved, for every route:
- Only `POST /join` calls the library to make an account, and only once the join code's check has
  passed. That passes just when no code is set, or it's given exactly that code.
- A sheet's title, cues and history can only be opened for someone on its crew. The check that lets
  them in passes just when their role has the right that the route asks for, and gives outsiders 404.
- Only the designer and assistants change cues. Only the designer deletes a sheet or chooses its
  crew, though others can leave.
- Whoever starts a sheet is its designer. That changes only when the designer hands it to one of its
  crew and becomes an assistant, which changes no title, cue, revision or entry, and nobody else's role.
- Nobody is handed a sheet without their consent for that sheet. Only they can give it, as an assistant
  or an operator. Nobody else can withdraw it, but it ends when they stop being either.
- Each sheet has exactly one designer.
- Each edit to a sheet's cues adds 1 to its revision, and its history runs with no gap up to the latest
  revision, and has at most 5,000 entries.
- An entry never changes. It's removed only as the oldest of a full history, with its sheet, or when the
  designer drops the oldest ones, which changes no cue or revision.

Where the proofs stop:
- "Accepted" only means that the rules about cues allow it. An edit or an undo can still be refused,
  and save nothing, if its designer has reached 250 MB or the server is short of memory or disk.
- Those about cues cover the functions that the handlers call. That a handler passes on what was
  sent, and saves and sends what comes back, is only tested.
- Those about every route show that no request breaks a rule. Data that's already saved isn't checked.
- They trust the library's sign-in and store, and don't rule out a panic, which fails one request and
  saves nothing.

Checked before every save: the rules above on who changes what, on consent and on changing or removing an entry,
that a sheet keeps exactly one designer and its latest entry, that each edit adds the next, and that a member
designs at most 100 sheets, which can't grow past an estimated 250 MB by an edit or a handover.

Only tested:
- The handlers, JSON, most status codes, an entry's author, action, mode and `undoes`, and that the
  lists in `effects` are in order with no repeats. Random runs of edits and undos go through the routes,
  and the replies, an operator's view of every cue and the history have to match a plain model
  (src/model.tests).
- When a handover is accepted, and that it goes to the member who was named. Random runs of handovers,
  consents, withdrawals and crew changes have to match a plain model of a crew.
- That an old build's edits can be undone, and its sheets handed over, in test/upgrade.stet.
- That every write at or under `/sheets` refuses a query name or a body that it doesn't take.
- That dropping history frees a designer's room, in test/frozen.stet and test/hoard_*.stet.
- That the route for a cut checks its `seen_revision`, in the same transaction as it saves.
- That no reply tells an outsider that a sheet exists or has changed. Timing isn't compared, and an
  assistant who reaches a designer's 250 MB can work out how much that designer's other sheets take.
  So can anyone whose sheet they've consented to be handed, which also shows how many they design.
- That only a sheet's crew can list the crew, or get an edit's or a handover's reply again by retrying it.
- Reading the join code from its setting and from a request, and that it reaches no reply, log or file.
- Accounts, paging, the size limits, simultaneous editors, retries, crashes and disk faults.
  test/run.stet fills the largest sheet on the built server.
- That 2 GB has room for two designers' largest shows, in test/two_designers.stet and
  slow/largest_sheet.stet. The scripts in slow/ take over a minute each, so only slow/run.sh runs them.
- That keyed edits don't fill the server's memory, in test/hoard_keys.stet and slow/all_keys.stet.
- That one designer at 250 MB leaves a 512 MB server room for another's sheet of 100 full cues, in
  test/hoard_*.stet. That checks the estimate of a sheet's size, and larger sheets need the 2 GB.
