# Notes

## Rules that must always hold
1. A lamp stays at its level until a cue tells it otherwise, and a barrier cue inherits nothing.
2. An edit to one cue only, or its undo, leaves every other cue looking exactly as it did.
3. A carried change reaches each later cue up to the next explicit level or barrier, and no further.
4. After a move, or its undo, the moved cue looks as it did, and so does every other cue.
5. My edit doesn't wipe out what somebody else set on other lamps, and once it's acknowledged, it's
   saved and listed in the history.
6. A cut that says which revision I saw never discards anything written in that cue since.
7. A change that says which levels I saw never replaces or removes one that's no longer as I saw it.
8. Undoing the latest edits, newest first, gives me back exactly the cues that I had: ids, order,
   labels, barriers and explicit levels.
9. An undo never replaces or removes a label, barrier or level that's no longer as the undone edit left it.
10. An entry in a history never changes. While its sheet exists, a history loses only its oldest entries,
    and never the latest, either because it's full or because the designer drops them. A drop changes
    no cue, so a history that fills my room never forces me to delete my show.
11. Only a sheet's crew can see it, and only its designer and assistants can change its cues.
12. A sheet always has exactly one designer. That changes only when they hand it to one of its crew who
    has consented, which changes no cue, no history entry and nobody else's role.
13. One designer's sheets can't grow past about 250 MB of memory, whether by an edit or a handover.
14. While a join code is set, nobody gets an account without it.
15. A write at or under `/sheets` is never carried out with part of its query or body ignored because it
    wasn't recognized.

## Other rules
Neither SPEC.md nor README.md gives these.

### Cues
- An explicit level stops a carried change even if it's 0, or only repeats what the cue would inherit.
- A restoring level is an explicit level like any other. It stays until an editor removes it, or undoes
  the edit that gave it. Reversing that edit by hand, as by moving a cue away and back, releases nothing.
- A new cue inherits whatever comes before it, even a change that was made to that one cue only.
- A cue that's made a barrier loses the light that it was inheriting, unless the same edit sets those lamps.
- Cue ids count up from 1 in each sheet. The number that a stage manager calls goes in the label.
- Editing a cue that has been cut gets 404, and placing a cue before it gets 409.

### Merging
- When two people set the same lamp in the same cue, the later edit wins, unless its `seen` is out of date.
- `seen` is compared with the edited cue alone, as it is now, so something that was changed and put
  back doesn't conflict.
- A cut's `seen_revision` isn't made stale by an edit that only repeats what its cue already has.

### History and undo
- An edit that changes nothing still gets a revision and an entry in the history. It can be undone while
  its cue is there, and if it was a move, while the cue has those neighbors.
- An undo that would both conflict and overfill the sheet gets `edit_conflict`, since making room wouldn't help.
- A level that a redo puts back is a restoring level that the redo gave, so undoing the redo releases it.

### Accounts and crews
- A `JOIN_CODE` that's set but empty is too short, so the server doesn't start.
- While a join code is set, a join whose `code` can't be read as text gets 403, as a wrong one does.
- Accounts can't be deleted, and passwords can't be reset.
- A name belongs to whoever signed up with it first. It isn't verified, even if it looks like an email address.
- A designer can add any member by name without asking them.
- A designer can't leave or be replaced until they hand the sheet over, even if they forget their password.
- Several of a crew can consent at once. A handover to one of them leaves the others' consent standing,
  and one that's refused uses up nobody's. No read shows who has consented.
- A sheet that has never been edited takes none of its designer's 250 MB, so it can be handed to someone
  who has no room left.
- Someone who isn't on a sheet's crew gets 404, and someone whose role is too low gets 403.

### Requests
- A write's query and body are checked before its sender's role, so even an outsider gets that 400. A body
  of only spaces isn't empty, and one of over 64 KiB gets 413.
- A `seen_revision` or a `through` that's empty, or 2^63 or more, gets 400.
