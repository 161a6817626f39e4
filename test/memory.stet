// Checks that a full server still answers the planner after a restart, under README.md's memory
// limit. A simulation has no such limit.
import settings
import ./driver { expect_reply, with_connection }
import ./largest_ship { last, limits, move_count, ship_name }

fn main() {
  port = settings.port("PORT") else panic("PORT isn't set")
  first_run = driver.start_server(port)
  driver.plan_ships(port, 0, 32)
  driver.expect_planners_answered(port, 32)
  driver.stop_server(first_run)

  second_run = driver.start_server(port)
  with_connection(port, connection => {
    expect_reply(edit connection, "LIMITS {ship_name(2)} {limits} 2", "OK")
    expect_reply(edit connection, "AMEND {ship_name(2)} {last} - -", "OK {last} {move_count}")
    expect_reply(edit connection, "DROP {ship_name(2)}", "OK")
    driver.plan_ship(edit connection, ship_name(2))
  })

  driver.expect_planners_answered(port, 32)
  driver.stop_server(second_run)
}
