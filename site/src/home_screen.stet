// The first screen. It's a resident's own driveway, and it sends the crew on to their streets.
import router
import widgets/dialog
import ../../src/account
import ../../src/home { Home }
import ../../src/requests { FullRequest }
import ../../src/withdrawals { Withdrawal }
import ./closure_notice { ClosureNotice }
import ./layout { Field, Shell }
import ./own_requests { OwnRequests }

view HomeScreen() at "/" in Shell {
  live is_crew = await Server.account.is_crew()
  live mine = await Server.home.mine()
  live asked = await Server.requests.mine()
  live unseen = await Server.withdrawals.unseen()

  task send_crew_on {
    run while @is_crew

    router.replace("/streets")
  }

  if @mine is some(mine) {
    <Driveway mine={mine} asked={@asked} unseen={@unseen} key={mine.door_id}/>
  } else if not @is_crew {
    <CodeForm/>
  }
}

view CodeForm() {
  <h1>"Which door is yours?"</h1>
  <p class="lead">
    "Enter the code from the letter that came through your door. Everyone in your household can use the same one."
  </p>
  <form class="short" data-never-store="" on.submit={await Server.home.open(form)}>
    <Field
      label="Door code"
      name="code"
      class="code"
      placeholder="ABCDE-23456"
      required
      autocomplete="off"
    />
    <button class="primary">"Find my driveway"</button>
  </form>
  <p class="muted">
    "If you have no letter, ask the crew, and the coordinator will print another."
  </p>
}

view Driveway(mine: Home, asked: [FullRequest], unseen: [Withdrawal]) {
  action leave() {
    skip if running

    detail = "Its requests will stay. You'll need its code to see them again."
    if await dialog.confirm("Leave {mine.address}?", detail: detail, accept: "Leave it") {
      await Server.home.leave()
    }
  }

  <title>{mine.address}</title>
  <h1>{mine.address}</h1>
  <ClosureNotice mine={mine}/>
  <OwnRequests mine={mine} all={asked} unseen={unseen}/>
  <footer><button class="link muted" on.click={leave()}>"This isn't my address"</button></footer>
}
