// What a scene does to the clock and the server. It starts with `play`, from src/main.tests.
import server/scenarios
import ../../share/helpers { moment }

// A session lasts for 30 days, so people sign in again after a longer wait.
pub fn wait_until(timestamp: Str) { scenarios.wait(moment(timestamp) - Clock.now(), jumps: 2) }

// The server is killed, so it has no chance to tidy up.
pub fn restart() {
  scenarios.kill()
  scenarios.start([])
}
