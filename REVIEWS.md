# Reviews

## 2027-01-08, of ae27b9d

Two bugs, both about memory at the 512 MB that README.md recommends. Neither lost saved data, and I
found no wrong look, level or role. Below, the built server ran with `STET_MEMORY=512M` on four
cores. A *full cue* is an add that sets all 1,024 lamps, and a *full change* is a `carry` PATCH of cue
1 that sets them all to a new level.

### Bug 1: within every limit, a large sheet can't be edited, and another designer can cause it
**Input.** Ann adds 400 full cues to a sheet, and her edits work. Mal, who isn't on its crew, starts
two sheets with one full cue each. He makes 4,999 full changes to the first, and changes the second
until he gets the 409 for his 250 MB (8,652 changes in all, about 10 s). Ann then sends
`PATCH /sheets/S/cues/1` with `{"mode":"carry","levels":{"1":7}}`.

**Right answer.** 200. README.md says that with 512 MB one designer can't fill the server, and leaves
the others room. Ann has used about 40 MB of her 250.

**What it did.** 503 `unavailable`, "the service is low on memory right now", 20 times of 20 with no
other caller. So did a cut. It was the same 45 s later and after a restart, and ended when Mal deleted
a sheet. With `STET_MEMORY=1G` all of those edits got 200.

One designer alone meets it too, with the sheet that NOTES.md says there's room for: one full cue,
4,000 full changes, and 999 more full cues.
- Add a second sheet with a full cue and 1,000 full changes, which is still under 250 MB. Every change,
  cut and undo on the first sheet gets 507, even after a restart, until the second is deleted.
- With no second sheet, let one operator read `GET /sheets/S/cues/9` over and over. 46 of 49 one-lamp
  changes got 507 `over_memory`, "ask for less at a time". At four reads a second, 1 of 46 did.

### Bug 2: edits that have an `Idempotency-Key` fill the server before the 250 MB limit is reached
**Input.** As README.md advises, send a new key with each write. Build that same largest sheet on an
empty server: one full cue, 4,000 full changes, and then more full cues.

**Right answer.** All 1,000 cues are accepted, as they are without keys. NOTES.md promises "room for
1,000 full cues and 5,000 history entries", and README.md that one designer can't fill 512 MB.

**What it did.** Cue 482 got 503. So did every later change or cut on that sheet, with or without a
key, and still 30 s later. After a restart, one-lamp changes worked again. With `STET_MEMORY=1G` all
1,000 cues fitted.

Likewise, if Mal's changes in bug 1 have keys, he gets 507 `memory` after about 6,400 and never the 409.
With all of his sheets deleted, the server still held about 250 MB. Other members' small sheets (up
to 100 full cues) could be edited throughout.

### Known gaps that could hurt a user, for the owner to decide
I tried each of these, and README.md or NOTES.md already admits to it.
- **A member can be handed sheets unasked.** Mal handed Bob 100 empty ones. Bob then couldn't start a
  sheet, or leave theirs, so he has to delete them one by one, and Mal can send more.
- **One member can stop everyone's edits that way.** Mal handed Bob two sheets of 4,000 full changes,
  and filled a third. Adding a one-lamp cue to Ann's one-cue sheet then got 507, 20 times of 20.
- **An assistant can flush a history** with 5,000 edits that change nothing. Earlier edits, and who
  made them, are then gone, and undoing one gets 410.
- **Confirming a restoring level doesn't protect it.** Bob set one to the value that it had, and Ann's
  undo released it, so a later carried change would reach his cue.
- **Wrong join codes aren't slowed.** 5,000 guesses took 0.4 s.
- **A name isn't verified.** `аnn`, with a Cyrillic first letter, can join beside `ann`. They look the
  same in a crew and in the history.

### What I tried, and found right
- About 196,000 random adds, changes, cuts, moves, undos and redos, with stale `seen` and
  `seen_revision`, retries and 77 kills. Statuses, cues, looks and `carried_to` matched a model that I
  wrote from README.md, and each history matched its edits' replies.
- Nine callers racing handovers and keyed edits, and then a kill. There was always one designer, and
  each edit was saved once.
- Retrying a handover after it was handed back, and after its sender was demoted or had left.
- Strangers, odd names and labels, repeated JSON keys, nulls, numbers at and past their limits, and paging.
- The largest sheet with one caller. Each read, move, undo and delete took about 0.1 s or less.

## 2027-01-08, a second look, of 89b1bd4

The code is the same, so the two bugs above still stand. I looked elsewhere, and found one more.

### Bug 3: an assistant can freeze a small sheet for good, in about ten seconds
**Input.** Ann's only sheet has 20 labeled cues of one lamp each. Bob, her assistant, does this:
1. He adds a full cue (21) and an empty one (22), and cuts 21 with `cue_only`.
2. He undoes the latest revision over and over, until he gets 409 (4,341 undos).
3. He cuts 21, 22 and Ann's cue 20 with `carry`.
4. He sends `PATCH /sheets/S/cues/1` with `{"mode":"carry"}` until he gets 409 (364 times).

The sheet now has 19 one-lamp cues, at revision 4,731. Ann dismisses Bob, and sends
`PATCH /sheets/S/cues/1` with `{"mode":"carry","levels":{"1":7}}`.

**Right answer.** 200, or a refusal that she can end without deleting this show and its history.
NOTES.md does allow a 409 at 250 MB, whoever makes the edit, but only "until the designer deletes a sheet
or hands one over". Here there's no other sheet, and a handover doesn't help. Only the designer may
delete a sheet, yet an assistant has left her no other choice.

**What it did.** 409 `conflict`, "This designer's sheets are out of room. They can delete an old one to
make more." That was after a restart, and the same with `STET_MEMORY` at 512M and at 4G.
- All 154 changes, adds, moves and undos that I tried got it, including undoing the cut of cue 20.
- She couldn't add a cue to a new sheet either, so she has nowhere to copy the show while she has it.
- Handing it to a member with no sheets got 200, and all 154 then got 409 for him.
- Reads and some cuts still work. Cutting all 19 cues made room for one empty cue, and no second.

### Gaps that could hurt a user, for the owner to decide
- **A cut ignores a `seen_revision` that's misplaced or misspelled.** Sent in a JSON body, where a change
  takes its `seen`, or as `seenRevision=` in the query, a stale one got 200, and cut a cue that Bob had
  since changed. README.md does put it in the query, but an unknown field in a change's body gets 400.
- **`/healthz` says `ok` while nothing can be saved.** After I replaced the data folder under a running
  server, each edit got 503 until a restart. No acknowledged edit was lost.
- **A journal that's cut short after a kill is taken for a torn write.** With half of `state.1` gone, the
  server started at revision 22 of 50, and said so only in its log. After a clean stop, it refuses to start.

### What I tried, and found right
- Each data file missing, empty, cut short or with a bit flipped, after a stop and after a kill. Apart from
  the case above, the server either had every edit or refused to start.
- A second server on one folder, a folder reached by a link, a file that can't grow (507, and then
  recovery), and 40 copies taken during edits. Each copy had every edit acknowledged before it began.
- The largest sheet with up to 100 editors or 199 readers at once, at 4G. Every request got 200, and
  another designer's edits took at most 0.3 s. At 512M, 40 readers got some 503s but no crash. A server
  that had refused edits for memory still restarted, logged members in and deleted a sheet.
- Rows that might take more memory than is counted: 290,000 one-lamp changes to full cues, and 15,000
  full cues that were then emptied. Neither took the server past 100 MB.
- Join codes that are blank, accented, very long or not UTF-8. None opened sign-up.
- Names that differ in case or Unicode form, 12 racing sign-ups for one name, and a logout before a kill.
- Wrong content types, misspelled fields, repeated query fields, odd paths and cursors, and long keys.
