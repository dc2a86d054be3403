// Times the built server on five ordinary days of a clock that's off frequency. Each should take
// 5 s at most, but other scripts run beside this one, so it only catches a fall back to minutes.
import ./client
import ./days

fn main() {
  server = client.start()
  api = client.sign_in("/join")
  for day in days.from_the_lab { days.check(api, day, 25s) }
  client.stop(server)
}
