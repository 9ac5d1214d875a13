// An assistant fills the designer's room with one small sheet's history, and she gets her show
// back.
import web
import ./support/client {
  appoint, cue_setting, join, new_sheet, revision_of, send, tight_memory, until_out_of_room,
}

// Returns the revision that cut Ann's cue 20.
fn freeze(bo: web.Client, sheet: Str) -> Int {
  for lamps in [1_024, 0] { send(bo, "POST", "/sheets/{sheet}/cues", cue_setting(lamps)) }
  send(bo, "DELETE", "/sheets/{sheet}/cues/21?mode=cue_only")
  until_out_of_room(round => send(bo, "POST", "/sheets/{sheet}/history/{23 + round}/undo"))
  for id in [21, 22, 20] { send(bo, "DELETE", "/sheets/{sheet}/cues/{id}?mode=carry") }
  last_cut = revision_of(bo, sheet)
  until_out_of_room(_ => send(bo, "PATCH", "/sheets/{sheet}/cues/1", cue_setting(0)))
  last_cut
}

fn check_frozen(ann: web.Client, sheet: Str) {
  change = web.Request { method: "PATCH", body: :json(`{"mode":"carry","levels":{"1":7}}`) }
  :response(reply) = ann.send("/sheets/{sheet}/cues/1", change) else panic("it didn't respond")
  if reply.status != 409 { panic("a change got {reply.status} with no room left") }
  if not reply.body.contains("DELETE /sheets/S/history?through=R") {
    panic("the 409 doesn't say how to drop history")
  }
}

fn main() {
  var server = client.start(tight_memory)
  (ann, bo) = (join("ann"), join("bo"))
  sheet = new_sheet(ann)
  bo_id = appoint(ann, sheet, "bo", "assistant")
  for _ in 0..20 {
    send(ann, "POST", "/sheets/{sheet}/cues", `{"mode":"carry","label":"Scene","levels":{"1":50}}`)
  }

  last_cut = freeze(bo, sheet)
  send(ann, "DELETE", "/sheets/{sheet}/crew/{bo_id}")
  client.stop(server)
  server = client.start(tight_memory)
  check_frozen(ann, sheet)

  send(ann, "DELETE", "/sheets/{sheet}/history?through=1000")
  send(ann, "PATCH", "/sheets/{sheet}/cues/1", cue_setting(1, level: 7))
  send(ann, "POST", "/sheets/{sheet}/history/{last_cut}/undo")
  send(ann, "POST", "/sheets/{new_sheet(ann)}/cues", cue_setting(1))
  client.stop(server)
}
