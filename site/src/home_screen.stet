// The first screen has someone's games, and the ways into a new one.
import ../../src/home
import ./layout { Field, Layout }

view HomeScreen() at "/" in Layout {
  live games = await Server.home.games()

  <button on.click={Server.sign_out("/")}>"Sign out"</button>
  <form on.submit={_ = await Server.home.host(form)}>
    <Field label="Name your game" name="name" required/>
    <button class="primary">"Host a game"</button>
  </form>
  <ul class="list">
    for game in @games { <li><h3>{game.name}</h3></li> }
  </ul>
}
