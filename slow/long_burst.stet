// Checks that the disk is given back after a burst that goes on for minutes.
import settings
import tasks
import /test/driver { expect_reply, with_connection }
import /test/largest_ship { limits, ship_name }

fn main() {
  port = settings.port("PORT") else panic("PORT isn't set")
  server = driver.start_server(port)
  driver.plan_ships(port, 0, 2)
  with_connection(port, connection => {
    began = Clock.monotonic()
    while Clock.monotonic() - began < 130s {
      expect_reply(edit connection, "LIMITS {ship_name(0)} {limits} 1", "OK")
      _ = tasks.sleep(200ms)
    }
  })

  driver.expect_space_back(2m, after: "130 seconds of LIMITS")
  driver.stop_server(server)
}
