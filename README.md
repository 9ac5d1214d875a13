# Playhouse Lighting Cue Sheet

An HTTP service for a theater's shared lighting cue sheets. A cue stores only the levels that it
sets, so a lamp stays at its level until told otherwise. A barrier cue inherits nothing. Each edit has a mode:

- `carry`: later cues inherit it, up to each lamp's next explicit level or a barrier.
- `cue_only`: the next cue gets restoring levels, so that every other cue looks as it did.

## Running it

    stet build
    tmp/main

It listens on `HOST`:`PORT` (127.0.0.1:8080), and saves to the folder `DATA` (data/). In another shell:

```sh
field() { python3 -c "import json, sys; print(json.load(sys.stdin)['$1'])"; }
api() { route=$1; shift; curl -s "127.0.0.1:8080$route" -H "Authorization: Bearer $token" "$@"; echo; }

token=$(curl -s 127.0.0.1:8080/join --json '{"name":"ann","password":"a long password"}' | field token)
sheet=/sheets/$(api /sheets --json '{"title":"Hamlet"}' | field id)

api $sheet/cues --json '{"mode":"carry","label":"Preset","levels":{"1":50}}'
api $sheet/cues --json '{"mode":"carry","label":"Ghost","levels":{"2":70}}'
api $sheet/cues/1 -X PATCH --json '{"mode":"cue_only","levels":{"1":80}}'
api $sheet/cues/2
```

The Ghost cue has been given a restoring level, and looks as it did:

```json
{"revision":3,"cue":{"id":2,"label":"Ghost","barrier":false,"levels":{"1":50,"2":70}},
 "look":{"1":50,"2":70},"changes":[{"channel":1,"from":80,"to":50},{"channel":2,"from":0,"to":70}]}
```

## Routes

Whoever starts a sheet is its designer, and chooses its crew. Assistants edit cues too, and
operators only read. Channels are 1 to 1024, and levels are 0 to 100. `?` marks an optional field.

| Route | Takes | Does |
|-|-|-|
| `POST /join`, `POST /login` | `name`, `password` | Returns a bearer `token`, which `POST /logout` ends |
| `GET /sheets` | query: `from?`, `limit?` | Lists your sheets. `next` is the following page's `from` |
| `POST /sheets` | `title` | Starts a sheet |
| `DELETE /sheets/S` | | Deletes it, with its history |
| `GET /sheets/S/crew` | | Lists the crew |
| `POST /sheets/S/crew` | `name`, `role` | Makes a member an `assistant` or an `operator` |
| `DELETE /sheets/S/crew/ID` | | Dismisses someone, or leaves the crew |
| `GET /sheets/S/cues` | | Lists the cues in order, with their explicit levels |
| `GET /sheets/S/cues/ID` | | Returns the cue's complete `look`, and its `changes` from the cue before. A lamp that isn't in `look` is off |
| `POST /sheets/S/cues` | `mode`, `before?`, `label?`, `barrier?`, `levels?` | Adds a cue before the one with that id, or else at the end |
| `PATCH /sheets/S/cues/ID` | `mode`, `label?`, `barrier?`, `levels?`, `seen?` | Changes only what it names. A `null` level makes the lamp inherit again |
| `DELETE /sheets/S/cues/ID` | query: `mode` | Cuts a cue |
| `POST /sheets/S/cues/ID/move` | `before?` | Moves a cue before another, or else to the end |
| `GET /sheets/S/history` | query: `since?`, `limit?` | Lists the edits after a revision. `next` is the following page's `since` |
| `GET /healthz` | | Says whether the server is up |

**An edit responds with its history entry:** `revision`, `at`, `by`, `action`, `mode`, the `cue`'s id
and `effects`. Those are the cue's position, label and barrier as it `was` and is `now`, the `levels`
that changed in it, the levels `restored` in other cues, and the cues that it `carried_to`.

**Edits merge lamp by lamp.** To avoid overwriting a change that you haven't seen, add the cue's
`look`, `label` or `barrier` as you last read them, as in `"seen":{"look":{"1":50,"2":70}}`. You get
409 `edit_conflict` if your change would alter something that's no longer as you saw it. To retry a
write safely, send it with an `Idempotency-Key` header.

## What's proved, and what's tested

Proved, for every list of cues:
- A cue's look has each lamp at its last explicit level since the last barrier, or else off. What
  changed between two looks is exactly the lamps that differ.
- Adding, changing or cutting a cue with `cue_only` leaves every other cue's look as it was.
- With `carry`, earlier cues keep their looks. Later ones take each lamp's new level up to its next
  explicit level or a barrier, and from there on keep the level that they had.
- Moving a cue changes no cue's look, including its own.
- A change leaves alone the cue's explicit levels that it doesn't name.
- A sheet's title, cues and history can only be opened for someone on its crew. This trusts the
  library's sign-in and store.

Checked before every save: only the designer and assistants change cues, only the designer deletes
a sheet or chooses its crew, and each edit to cues adds to the history, whose entries never change.

Only tested: that a valid edit is accepted and puts a cue where it was asked to, that other cues
keep their explicit levels and gain no needless ones, refusing an edit that's out of date, what the
history says, loading and saving, JSON, simultaneous editors, crashes and disk faults.
test/run.stet fills the largest sheet on the built server.
