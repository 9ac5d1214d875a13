# Playhouse Lighting Cue Sheet

This is an HTTP service that lets a theater's crew edit a lighting cue sheet together during rehearsal,
without spoiling each other's later scenes. Operators can read the complete lighting of any cue.

A cue stores only the levels that it sets, which are its *explicit levels*. The stage starts dark, and a
lamp stays at its level until a cue says otherwise, though a *barrier* cue inherits nothing. The light
that results is the cue's *look*. When you add, change or cut a cue, you choose a mode:

- With `carry`, later cues inherit the edit, up to each lamp's next explicit level or a barrier.
- With `cue_only`, the next cue is given *restoring levels*, so that every other cue looks as it did.

After the example come [running a server](#running-a-server), the [routes](#routes),
[editing](#editing), [undo](#undo), the [history](#history), [handovers](#handovers),
[retries](#retries), [limits](#limits), and [what's proved and tested](#whats-proved-and-whats-tested).

## Try it

Build the server and start it:

    stet build
    STET_MEMORY=2G tmp/main

In another shell, sign up, write two cues, and brighten a lamp in the first cue only:

```sh
field() { python3 -c "import json, sys; print(json.load(sys.stdin)['$1'])"; }
api() { route=$1; shift; curl -s "127.0.0.1:8080$route" -H "Authorization: Bearer $token" "$@"; echo; }

token=$(curl -s 127.0.0.1:8080/join --json '{"name":"ann","password":"a long password"}' | field token)
sheet=/sheets/$(api /sheets --json '{"title":"Hamlet"}' | field id)

api $sheet/cues --json '{"mode":"carry","label":"Preset","levels":{"1":50}}'
api $sheet/cues --json '{"mode":"carry","label":"Ghost","levels":{"2":70}}'
api $sheet/cues/1 -X PATCH --json '{"mode":"cue_only","levels":{"1":80}}'
api $sheet/cues/2
```

The Ghost cue has been given a restoring level, and looks as it did:

```json
{"revision":3,"cue":{"id":2,"label":"Ghost","barrier":false,"levels":{"1":50,"2":70}},
 "look":{"1":50,"2":70},"changes":[{"channel":1,"from":80,"to":50},{"channel":2,"from":0,"to":70}]}
```

## Running a server

| Setting | Default | Meaning |
|-|-|-|
| `HOST`, `PORT` | 127.0.0.1, 8080 | Where it listens |
| `DATA` | data/ | The folder that it saves to |
| `STET_MEMORY` | The container's or the machine's memory | Its memory limit |
| `JOIN_CODE` | None | A code that's needed to sign up |

### Memory
**Give it 2 GB of memory,** by setting `STET_MEMORY=2G`. That has room for two designers at their limit
of 250 MB, with the largest sheet being edited and read. More designers that large can fill it, and edits
then get 503 or 507.

### The join code
**Set `JOIN_CODE` wherever strangers can reach the server.** Without it, anyone can sign up, and a
few accounts can fill the server and stop everyone's edits. Whoever knows the code can still do that.
The server won't start with a code of fewer than 16 characters. Choose a random one, since wrong
guesses aren't slowed. Joining then needs exactly that `code`, or gets 403 `wrong_join_code` whether
or not the name is taken. Logging in never needs it, so changing it shuts no member out.

### The data folder
- Back it up before you upgrade, since an older build may refuse what this one saves.
- **Stop the server before you copy the folder,** since a copy that's made during edits may not open.
- If the folder is replaced while the server runs, edits get 503, but `/healthz` still says ok.
- If the journal in it is cut short after the server is killed, the server starts without the later edits.
- The server sets aside up to 350 MB there, so that sheets can be deleted when the disk is full.

## Routes

Whoever starts a sheet is its designer until they hand it over, and the designer chooses its crew.
Assistants edit cues too, and operators only read. In this table, `?` marks an optional field.
A field with no value, such as `was` or `from`, is left out of a reply.

| Route | Takes | Does |
|-|-|-|
| `POST /join` | `name`, `password`, `code?` | Makes an account, and logs in. `code` is ignored unless `JOIN_CODE` is set |
| `POST /login` | `name`, `password` | Returns a bearer `token`, which `POST /logout` ends |
| `GET /sheets` | query: `from?`, `limit?` | Lists your sheets. `next` is the following page's `from` |
| `POST /sheets` | `title` | Starts a sheet |
| `DELETE /sheets/S` | | Deletes it, with its history |
| `GET /sheets/S/crew` | | Lists the crew |
| `POST /sheets/S/crew` | `name`, `role` | Makes a member an `assistant` or an `operator` |
| `DELETE /sheets/S/crew/ID` | | Dismisses someone, or leaves the crew |
| `POST /sheets/S/designer` | `name` | Hands the sheet to one of its crew who has consented, and returns their `id`, `name` and `role` |
| `POST /sheets/S/consent` | | Agrees to be handed the sheet |
| `DELETE /sheets/S/consent` | | Withdraws that consent |
| `GET /sheets/S/cues` | | Lists the cues in order, with their explicit levels |
| `GET /sheets/S/cues/ID` | | Returns the cue's complete `look`, and its `changes` from the cue before. A lamp that isn't in `look` is off |
| `POST /sheets/S/cues` | `mode`, `before?`, `label?`, `barrier?`, `levels?` | Adds a cue before the one with that id, or else at the end |
| `PATCH /sheets/S/cues/ID` | `mode`, `label?`, `barrier?`, `levels?`, `seen?` | Changes only what it names. A `null` level makes the lamp inherit again |
| `DELETE /sheets/S/cues/ID` | query: `mode`, `seen_revision?` | Cuts a cue |
| `POST /sheets/S/cues/ID/move` | `before?` | Moves a cue before another, or else to the end |
| `GET /sheets/S/history` | query: `since?`, `limit?` | Lists the edits after a revision. `next` is the following page's `since` |
| `DELETE /sheets/S/history` | query: `through` | Drops the entries up to and including that revision |
| `POST /sheets/S/history/R/undo` | | Undoes the edit with revision R, whoever made it |
| `GET /healthz` | | Says whether the server is up |

**A write at or under `/sheets` refuses what it doesn't take,** and changes nothing. An unknown query name
or body field gets 400 `unknown_name`. If it takes no body, any but an empty one or `{}` gets 400. Reads
ignore unknown query names, and `/join`, `/login` and `/logout` ignore unknown fields too.

## Editing

An edit responds with its history entry, which has `revision`, `at`, `by`, `action`, `mode`, the `cue`'s id
and `effects`. Those are the cue's position, label and barrier as it `was` and is `now`, the `levels`
that changed in it, the levels `restored` in other cues, and the cues that it `carried_to`.

### Changing a cue that others are editing
Edits merge lamp by lamp. To avoid overwriting a change that you haven't seen, add the cue's
`levels`, `look`, `label` or `barrier` as you last read them, as in
`"seen":{"levels":{"2":70},"look":{"1":50,"2":70}}`. You get 409 `edit_conflict` if your change would
alter something that's no longer as you saw it, by any one of them. Give all of the cue's explicit
`levels`, since a lamp that's left out was seen with none. Only they protect a level that somebody has
since fixed at its inherited value, which doesn't show in the `look`.

### Cutting a cue that others are editing
To avoid discarding work that you haven't seen, give the `revision` that you last
read as `seen_revision`. You get 409 `edit_conflict` if a later edit added the cue, brought it
back, or altered its label, barrier or explicit levels, even if they were put back. Gaining or losing a
restoring level counts, but a new position or inherited light doesn't. You also get it if the sheet
hasn't reached that revision, or the history no longer has every edit after it. A cue that's already
gone gets 404.

## Undo

An undo first makes the opposite edit, on the sheet as it is now and in the original's mode, with
restoring levels as usual.

| To undo | It does this | If |
|-|-|-|
| A change | Puts back the label, barrier and levels that it altered | The cue is there, and each of those is as the change left it |
| An add | Cuts the cue | It's there, with just the label, barrier and levels that it was added with |
| A cut | Returns the cue, with its id, between its old neighbors | It's still absent |
| A move | Moves the cue back between its old neighbors | It has the neighbors that the move left it with |

The old neighbors have to be next to each other, in the same order, and each end of the sheet counts
as one. If a condition isn't met, you get 409 `edit_conflict`, and nothing changes. Something that was
changed and put back doesn't conflict. Returning a cue to a full sheet gets 409 `sheet_full`, an edit that
has dropped out of the history gets 410 `history_gone`, and one that never existed gets 404.

An undo responds with its own entry. Its `action` is `undo`, `undoes` is the original's revision, and its
`cue` and `mode` are the original's. Its `effects` also list the levels `released` from other cues. Other
entries have neither `undoes` nor `released`.

### Releasing restoring levels
An undo then releases each restoring level that the original gave, if it still has that value and no
cue would look different without it. **Setting a restoring level to the value that it already has
doesn't protect it.** No other level is released, even a needless one.

### Redo
To redo an edit, undo the undo. Each level that it released is put back, if that cue is there, doesn't
set that lamp, and would look no different.

## History

A sheet's history keeps its latest 5,000 edits, so an editor can push one out with 5,000 more. Asking for
the edits `since` a revision gets 410 if any of them has dropped out. Each undo takes a place there too,
so at most 2,500 edits can be undone in a row.

The designer can make room by dropping old history, with `DELETE /sheets/S/history?through=R`. That gets
204, even if the entries are already gone. They then count as having dropped out of the history, for good.
It isn't an edit, so it changes no cue and has no revision. R is a whole number from 1. The latest entry
always stays, so an R that isn't below the sheet's revision gets 409 `keeps_latest`.

## Handovers

A designer can hand a sheet to one of its crew who has consented. That takes effect at once, and the
former designer becomes an assistant like any other. It isn't an edit, so it has no revision or history
entry, and can't be undone.

Only the designer can send a handover. They get 422 `no_such_member` for a name that nobody has, 409
`not_on_crew` for a member who isn't on the crew, 409 `is_designer` for their own name, and then 409
`no_consent` unless that member has consented. The sheet counts toward its new designer's limits, so even
with consent, a handover that would take them past 100 sheets or 250 MB gets 409 `conflict`.

### Consent
An assistant or an operator gives or withdraws their own consent, and gets 204, even if that changes
nothing. The designer gets 409 `is_designer`. Consent is for that sheet alone, and outlasts a restart or
a change between those two roles. It ends when its member leaves, is dismissed or is handed the sheet.

## Retries

To retry a write safely, send it with an `Idempotency-Key` header. For a day, a retry with that key gets
the first reply and isn't carried out again, and a different request with it gets 409 `key_reused`. The
replies are kept on disk, so they don't crowd sheets out of memory.

- **A reply of over 2,000 bytes isn't kept if memory was over half full, or the disk was nearly full.**
  The write is still made only once, but its retry gets 409 `already_done`.
- A retry of an edit, a drop of history, a handover, or giving or withdrawing consent gets 404 while its
  sender isn't on the sheet's crew. A retry of any other write under `/sheets` doesn't depend on that.
- A member can use 100,000 keys in a day. A further keyed write gets 429.

## Limits

- Channels are 1 to 1024, and levels are 0 to 100. A title or a label has at most 200 characters.
- A member designs at most 100 sheets, each with at most 1,000 cues and 200 crew. Going over gets 409.
- One designer's sheets can take about 250 MB, which is room for 1,000 full cues and 5,000 history entries
  of 1,024 levels each. An edit or an undo that would grow them past that gets 409, whoever makes it,
  until the designer drops history, deletes a sheet or hands one over.
- A page has 50 items, unless its `limit` asks for up to 200 sheets or 100 edits.

## What's proved, and what's tested

`stet prove --thorough` checks the proofs, and `stet test --thorough --scripts` runs the tests.

### Proved of every list of cues
- Each lamp is at its last explicit level since the last barrier, or else off. A reply shows exactly a
  cue's explicit levels, its look and the lamps that change. Saved cues load back the same.
- A `cue_only` edit changes no other cue's look, and a move changes no look at all. A `carry` edit
  reaches later cues up to each lamp's next explicit level or a barrier, and no others.
- An edit makes just the change that it names, a new cue gets an id that was never used, and other cues
  gain only the restoring levels that they need. Its `effects` list exactly what it did.
- An edit is refused just if it names a missing cue, overfills the sheet, or fails the check of its
  `seen` or its `seen_revision`. Both checks work as described under [Editing](#editing).

### Proved of an undo
Finding the original edit, and the order that the cues then had, is only tested. Given those:
- An undo is accepted just when [Undo](#undo) allows it, and changes the cues just as that says.
- Undoing the latest edits, newest first, gives back exactly the earlier cues.
- It never replaces or removes a label, barrier or level that's no longer as the original left it.
- Undoing a `cue_only` edit changes no other cue's look, and undoing a move changes no look at all.

### Proved of every route
- While a join code is set, no account is made until exactly that code has been given to its check.
- A sheet's title, cues and history are opened only for its crew. Only the designer and assistants change
  cues. Only the designer deletes a sheet or chooses its crew, though others can leave.
- A sheet has exactly one designer, who is whoever started it until they hand it over. A handover needs
  the receiver's own consent, and changes only their two roles and that consent.
- Nobody can withdraw another's consent, but it ends when they stop being an assistant or an operator.
- Each edit adds 1 to the revision. A history has at most 5,000 entries, with no gap up to the latest.
- An entry never changes. It goes only as the oldest of a full history, with its sheet, or when the
  designer drops the oldest ones, which changes no cue or revision.

### Where the proofs stop
The proofs about cues cover the functions that the handlers call, and not the handlers. An edit that they
accept can still be refused at a designer's 250 MB, or if the server is short of memory or disk. The
proofs trust the library's sign-in and store, and don't check data that's already saved. They don't rule
out a panic, which fails one request and saves nothing.

The limits of 100 sheets and an estimated 250 MB aren't proved, but are checked before every save, as are
the other rules in src/rules/.

### Only tested
- src/scenes/ tests that the handlers pass on what was sent, and save and send what comes back. That
  includes JSON, most status codes, an entry's author and action, the order of its lists, that a cut's
  `seen_revision` is checked, and when and to whom a handover is made. Random runs of edits and of crew
  changes have to match plain models.
- It also tests accounts, reading the join code and keeping it secret, paging, the size limits, unknown
  names, who can list a crew or retry a write, simultaneous editors, crashes and disk faults.
- It tests that no reply tells an outsider that a sheet exists or has changed, but doesn't compare timing.
  An assistant who reaches a designer's 250 MB can work out how much that designer's other sheets take.
  So can anyone whose sheet they've consented to be handed, which also shows how many they design.
- The scripts in test/ run the built server on the largest sheet and on an old build's data. They test the
  estimate of a sheet's size, that dropping history frees room, and that 2 GB is enough for two designers,
  even with keys. The longest are in slow/, and only slow/run.sh runs those.
