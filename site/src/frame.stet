// The bar at the top of the screens that need an account.
import avatar { Avatar }
import icons { Icon }
import widgets/dialog
import widgets/toasts
import ../../src/account
import ./ants { WalkingAnt }
import ./how_to_play { ExampleScene, Rules }
import ./layout { Layout }

pub view Frame(children: view()) in Layout {
  live name = await Server.account.my_name()
  var shows_rules = false

  // This shows each friend's move as it's made.
  task live { await Server.follow_changes() }

  <header class="bar">
    <a class="home" href="/" aria-label="Your games">
      <svg viewBox="-20 -25 42 28" width="42" aria-hidden="true"><WalkingAnt/></svg>
      <span><span class="wide-only">"The Living "</span>"Word Bridge"</span>
    </a>
    <button class="ghost" aria-label="How to play" on.click={@shows_rules = true}>
      <Icon name={icons.book_open}/><span class="wide-only">"How to play"</span>
    </button>
    <a class="button ghost" href="/account" aria-label="Your account"><Avatar name={@name}/></a>
    <button class="ghost" aria-label="Sign out" on.click={Server.sign_out("/")}>
      <Icon name={icons.log_out}/><span class="wide-only">"Sign out"</span>
    </button>
  </header>
  <main class="flow">children()</main>

  if @shows_rules {
    <dialog.Dialog class="how-to-play" aria-label="The rules" on.close={@shows_rules = false}>
      <div class="stack">
        <h2>"How to play"</h2>
        <ExampleScene/>
        <Rules/>
        <button class="primary" on.click={@shows_rules = false}>"Got it"</button>
      </div>
    </dialog.Dialog>
  }
  <dialog.ConfirmDialog/>
  <toasts.ToastList/>
}
