import ../../laptop { Settings }
import ../../simulation { diverged_network }

fn round_trips(issue_counts: [Size; 2], settings: Settings) -> Int? {
  var network = diverged_network(issue_counts, settings)
  run(edit network, 0, 1)?.round_trips
}

test "a sync with no mistaken match takes two round trips at most" {
  expect round_trips([0, 3], Settings {}) == 1
  expect round_trips([3, 3], Settings {}) == 2
}

test "a filter that conceals a chain costs a round trip for each of its events" {
  blind = Settings { filter_bits: 0 }
  expect round_trips([1, 5], blind) == 6
  expect round_trips([5, 1], blind) == 6
}

test "a backlog takes a round trip for each batch" {
  expect round_trips([0, 5], Settings { batch: 2 }) == 3
  expect round_trips([5, 5], Settings { batch: 2 }) == 4
}
