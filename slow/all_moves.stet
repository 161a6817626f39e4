// Takes 32 of the largest ships through all 800,000 moves, with a crane on each and with restarts,
// and checks README.md's figures for disk and memory all the while.
import net
import settings
import tasks
import /test/driver { ask, expect_reply, number_at, with_connection }
import /test/largest_ship { after_loads, move_count, ship_name }

const ships = 32
const restarts = 4  // An equal share of the moves is done before each.

fn main() {
  port = settings.port("PORT") else panic("PORT isn't set")
  var server = driver.start_server(port)
  driver.plan_ships(port, 0, ships)
  for _ in 0..restarts {
    driver.expect_space_back(30s, after: "the planner's requests")
    driver.expect_data_under(driver.usual_megabytes, () => {
      _ = tasks.map_index(ships, ship => work(port, ship, move_count / restarts))
    })

    driver.expect_planners_answered(port, ships)
    driver.stop_server(server)
    server = driver.start_server(port)
    driver.expect_planners_answered(port, ships)
  }

  with_connection(port, connection => {
    for ship in 0..ships {
      status = "STATUS COMPLETE 0 {move_count} {after_loads.fields()} -"
      expect_reply(edit connection, "STATUS {ship_name(ship)}", status)
      expect_reply(edit connection, "DROP {ship_name(ship)}", "OK")
      driver.plan_ship(edit connection, ship_name(ship))
    }
  })

  driver.stop_server(server)
}

// The stamps are large, so that the history takes the most room.
fn work(port: net.Port, ship: Int, moves: Int) {
  with_connection(port, connection => {
    for _ in 0..moves {
      job = ask(edit connection, "NEXT {ship_name(ship)} q{ship} -50 50")
      stamp = max(number_at(job, 7) + 1, 999_999_000_000)
      reply = ask(edit connection, "DONE {number_at(job, 1)} {stamp}")
      if not reply.starts_with("OK ") { panic("{job} wasn't confirmed: {reply}") }
    }
  })
}
