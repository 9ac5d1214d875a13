// The largest sheet can be edited and read at once, at the memory that README.md recommends.
import tasks
import /test/support/client { join, recommended_memory, send }
import /test/support/large_shows

fn main() {
  server = client.start("data", recommended_memory)
  ann = join("ann")
  sheet = large_shows.rehearse_largest_sheet(ann)

  // No edit needs more memory than one to this sheet, and no other designer can take more than Di.
  large_shows.fill_room(join("di"))
  _ = tasks.map_index(8, i => if i < 4 {
    large_shows.change_one_lamp(ann, sheet, 5)
  } else {
    for _ in 0..5 { send(ann, "GET", "/sheets/{sheet}/cues") }
  })

  client.stop(server)
}
