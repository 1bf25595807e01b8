// The first screen, which depends on the side that the user is on.
import ../../src/profiles
import ./choose_side { ChooseSide }
import ./layout { Shell }

view HomeScreen() at "/" in Shell {
  live profile = await Server.profiles.mine()

  if @profile is none { <ChooseSide/> } else { <h1>"Welcome"</h1> }
}
