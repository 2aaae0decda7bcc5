// Stopping the broker.
import server/scenarios { checkpoint, send_sigterm }
import ./helpers/clients { with_full_disk, with_subscriber }

with scenarios

fn expect_quick_shutdown() {
  since = checkpoint()
  send_sigterm()
  expect since.exit_codes() == [0]
  expect checkpoint().at - since.at < 1_000
}

test "a shutdown doesn't wait for a learner who's listening" {
  with_subscriber(expect_quick_shutdown)
}

test "a shutdown doesn't wait for a learner who's waiting for room" {
  with_full_disk(expect_quick_shutdown)
}
