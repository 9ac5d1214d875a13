// The largest sheet can be edited and read at once, at the memory that README.md recommends.
import ./support/client { join, recommended_memory }
import ./support/large_shows

fn main() {
  server = client.start("data", recommended_memory)
  _ = large_shows.rehearse_largest_sheet(join("ann"))
  client.stop(server)
}
