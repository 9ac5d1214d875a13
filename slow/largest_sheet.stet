// The largest sheet can be edited and read at once, at the memory that README.md recommends.
import tasks
import /test/support/client { join, recommended_memory, send }
import /test/support/large_shows

fn check_largest_sheet(folder: Setting, is_keyed: Bool) {
  server = client.start(recommended_memory, folder)
  ann = join("ann")
  sheet = large_shows.rehearse_largest_sheet(ann, is_keyed)

  // No edit needs more memory than one to this sheet, and no other designer can take more than Di.
  large_shows.fill_room(join("di"), is_keyed)
  _ = tasks.map_index(8, i => if i < 4 {
    large_shows.change_one_lamp(ann, sheet, 5, is_keyed)
  } else {
    for _ in 0..5 { send(ann, "GET", "/sheets/{sheet}/cues") }
  })

  client.stop(server)
}

fn main() {
  check_largest_sheet("unkeyed", is_keyed: false)
  check_largest_sheet("keyed", is_keyed: true)
}
