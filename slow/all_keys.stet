// One member spends all of a day's 100,000 keys and fills their room. At the memory that README.md
// recommends, another can still build the largest sheet, and have a large reply sent again.
import web
import /test/support/client { cue_setting, join, recommended_memory, send }
import /test/support/large_shows { fill_room, much_changed_sheet, rehearse_largest_sheet }

// Large replies come first, and then ones that are kept however little room is left.
fn spend_keys(di: web.Client) {
  for _ in 0..60 {
    send(di, "DELETE", "/sheets/{much_changed_sheet(di, 499, is_keyed: true)}")
  }

  sheet = much_changed_sheet(di, 0)
  for round in 0..70_000 {
    send(di, "PATCH", "/sheets/{sheet}/cues/1", cue_setting(50, 99 + round % 2), is_keyed: true)
  }

  send(di, "DELETE", "/sheets/{sheet}")
}

fn main() {
  server = client.start(recommended_memory)
  (ann, di) = (join("ann"), join("di"))
  spend_keys(di)
  fill_room(di)
  sheet = rehearse_largest_sheet(ann, is_keyed: true)

  body = cue_setting(1_024, level: 7)
  change = web.Request {
    method: "PATCH",
    headers: [("idempotency-key", "twice")],
    body: :bytes("application/json", body),
  }

  first = ann.request("/sheets/{sheet}/cues/1", change)
  if ann.request("/sheets/{sheet}/cues/1", change).body != first.body {
    panic("a retry didn't get the first reply")
  }

  client.stop(server)
}
