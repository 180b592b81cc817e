// The first screen. It's a resident's own driveway, and it sends the crew on to their streets.
import router
import ../../src/account
import ./layout { Shell }

view HomeScreen() at "/" in Shell {
  live is_crew = await Server.account.is_crew()

  task send_crew_on {
    run while @is_crew

    router.replace("/streets")
  }

  if not @is_crew { <h1>"Your driveway"</h1> }
}
