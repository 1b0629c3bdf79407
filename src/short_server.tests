// The server without its one route that has three ids in its path.
import server/saved_state
import ./main as whole
import ./state { database }

// Under any other name, this would keep its rate limits from one start to the next.
pub fn main() {
  with saved_state.Store = database.open() {
    whole.serve("127.0.0.1", 8090, whole.add_short_routes)
  }
}
