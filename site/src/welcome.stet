// What a visitor sees, whichever address they came to.
import router
import ./how_to_play { ExampleScene, Rules }
import ./sign_in { SignInForm }

pub view Welcome() {
  <main class="flow">
    <hgroup>
      <h1>"The Living Word Bridge"</h1>
      <p>
        "A word game for friends. Every ant that you spend on the bridge is one fewer to cross it."
      </p>
    </hgroup>
    if router.segments().first() == "join" {
      <p class="alert primary">
        "You've been invited to a game. Sign in or create an account to take your seat."
      </p>
    }
    <ExampleScene/>
    <div class="two-columns">
      <div class="card stack"><h2>"How to play"</h2><Rules/></div>
      <SignInForm/>
    </div>
  </main>
}
