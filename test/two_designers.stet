// One designer's 250 MB doesn't stop another's edits, at the memory that README.md recommends.
import error
import web
import ./support/client { Refused, add_full_cues, join, new_sheet, recommended_memory, send }
import ./support/large_shows { change_one_lamp, fill_room, much_changed_sheet }

fn check_edits_go_on(folder: Setting, fill: fn(web.Client) fails Refused | error.Error) {
  var server = client.start(recommended_memory, folder)
  (ann, di) = (join("ann"), join("di"))
  sheet = new_sheet(ann)
  add_full_cues(ann, sheet, 400)
  fill(di)
  change_one_lamp(ann, sheet, 20)

  client.stop(server)
  server = client.start(recommended_memory, folder)
  change_one_lamp(ann, sheet, 20)
  client.stop(server)
}

// The replies to a deleted sheet's edits are still kept, for retries.
fn fill_with_keys(di: web.Client) {
  for _ in 0..3 {
    send(di, "DELETE", "/sheets/{much_changed_sheet(di, 4_999, is_keyed: true)}")
  }

  fill_room(di, is_keyed: true)
}

fn main() {
  check_edits_go_on("unkeyed", di => fill_room(di))
  check_edits_go_on("keyed", fill_with_keys)
}
