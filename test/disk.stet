// Checks README.md's figures for disk on the built server, since a simulation can't hold this much
// data. Each kind of request that saves a whole plan gets a burst that writes over 300 MB.
import net
import settings
import tasks
import server/listener
import ./driver { expect_reply, with_connection }
import ./largest_ship { last, limits, move_count, ship_name }

type Burst = limits | amend | replan

const planners = 2
const rounds = 90

fn main() {
  port = settings.port("PORT") else panic("PORT isn't set")
  server = driver.start_server(port)
  driver.plan_ships(port, 0, planners)
  for burst in Burst.all { check_burst(port, burst) }

  // With more ships a rewrite of the log takes longer, so more is written during it.
  driver.plan_ships(port, planners, 32 - planners)
  check_burst(port, :limits)
  driver.stop_server(server)
}

fn check_burst(port: net.Port, burst: Burst) {
  driver.expect_data_under(driver.most_megabytes, () => {
    _ = tasks.map_index(planners, ship => with_connection(port, connection => {
      for round in 0..rounds { send_one(edit connection, burst, ship, round) }
    }))
  })

  driver.expect_space_back(30s, after: "a burst of {burst.name}")
}

fn send_one(edit connection: listener.Connection, burst: Burst, ship: Int, round: Int) {
  name = ship_name(ship)
  match burst {
    :limits => expect_reply(edit connection, "LIMITS {name} {limits} {1 + round % 2}", "OK")
    :amend => expect_reply(
      edit connection,
      "AMEND {name} {last} {last - round} -",
      "OK {last} {move_count - round - 1}",
    )
    :replan => {
      expect_reply(edit connection, "DROP {name}", "OK")
      driver.plan_ship(edit connection, name)
    }
  }
}
