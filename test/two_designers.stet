// One designer's 250 MB doesn't stop another's edits, at the memory that README.md recommends.
import ./support/client { add_full_cues, join, new_sheet, recommended_memory }
import ./support/large_shows { change_one_lamp, fill_room }

fn main() {
  var server = client.start("data", recommended_memory)
  (ann, di) = (join("ann"), join("di"))
  sheet = new_sheet(ann)
  add_full_cues(ann, sheet, 400)
  fill_room(di)
  change_one_lamp(ann, sheet, 20)

  client.stop(server)
  server = client.start("data", recommended_memory)
  change_one_lamp(ann, sheet, 20)
  client.stop(server)
}
