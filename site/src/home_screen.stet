// The first screen, which depends on whether the user is in the ring.
import ../../src/account
import ./doorstep { AskForPlace, Waiting }
import ./shell { Shell }

view HomeScreen() at "/" in Shell {
  live me = await Server.account.me()

  match @me.standing {
    :outside => <AskForPlace/>
    :waiting => <Waiting is_organizer={@me.is_organizer}/>
    :seated => <h1>"You're in the ring"</h1>
  }
}
