import ./card { Card }
import ./reverse_map { ReverseMap }
import ./store { Store }

// Sector 0 is set aside, as it is on a volume. Contents start at sector 32.
pub fn new_store() -> Store {
  var store = Store(Card(1024), ReverseMap.open(none, 0, 0))
  store.begin()
  store.give_to_header(0)
  store
}
