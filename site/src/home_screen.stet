// Sends each person to their own first screen.
import router
import ../../src/account
import ./layout { Shell }

view Home() at "/" in Shell {
  live is_preparer = await Server.account.is_preparer()

  task go_on {
    router.replace(if @is_preparer { "/clients" } else { "/checklist" })
  }

  <main></main>
}
