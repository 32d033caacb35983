// The first screen has someone's games, and the ways into a new one.
import router
import ../../share/codes
import ../../src/home { ListedGame }
import ../../src/invitations
import ./ant_counts { ants_phrase }
import ./frame { Frame }
import ./how_to_play { ExampleScene, Rules }
import ./isolation { Isolated, NameList }
import ./layout { Field }
import ./scene { ScrollingScene }

view HomeScreen() at "/" in Frame {
  live games = await Server.home.games()

  <h1>"Your games"</h1>
  <BestBridge games={@games}/>
  <div class="two-columns">
    <div class="stack">
      if @games.is_empty() {
        <div class="card stack">
          <h2>"You haven't built a bridge yet"</h2>
          <Rules/>
        </div>
      }
      <GameList
        title="Under way"
        games={@games.filter(game => game.stage is :gathering | :building)}
      />
      <GameList
        title="Finished"
        games={@games.filter(game => game.stage is :spanned | :called_off)}
      />
    </div>
    <div class="stack">
      <HostForm/><CodeForm/><Record crossings={@games.filter_map(game => game.ants_across)}/>
    </div>
  </div>
}

view BestBridge(games: List<ListedGame>) {
  if games.max_by(game => game.ants_across else -1) is some(best)
      and best.ants_across is some(across) {
    <figure class="best">
      <ScrollingScene gap={best.gap} words={best.words} waiting={0} across={across}/>
      <figcaption class="muted">"Your best bridge, at "<Isolated text={best.name}/></figcaption>
    </figure>
  } else {
    <ExampleScene/>
  }
}

view HostForm() {
  <form
    class="card"
    key={1}
    on.submit={
      id = await Server.home.host(form)
      router.push("/games/{id}")
    }
  >
    <h2>"Start a bridge"</h2>
    <Field
      label="Name your game"
      name="name"
      placeholder="Picnic Creek"
      required
      autocomplete="off"
    />
    <button class="primary">"Host a game"</button>
  </form>
}

view CodeForm() {
  // The code is tried here, so that a slip can be mended without typing it all again.
  action find(code: Text) {
    skip if running

    _ = await Server.invitations.read(code)
    router.push("/join/{codes.tidy(code)}")
  }

  <form class="card" key={2} on.submit={find(form)}>
    <h2>"Join your friends"</h2>
    <Field
      label="Invitation code"
      name="code"
      placeholder="KMB-TDR-WHC"
      required
      autocomplete="off"
    />
    <button>"Find the game"</button>
  </form>
}

view Record(crossings: List<Int>) {
  best = crossings.max() else return

  <div class="card stack">
    <h2>"Your record"</h2>
    <dl class="record">
      <div><dt>"Bridges"</dt><dd>"{crossings.size}"</dd></div>
      <div><dt>"Ants across"</dt><dd>"{crossings.sum()}"</dd></div>
      <div><dt>"Best"</dt><dd>"{best}"</dd></div>
    </dl>
  </div>
}

view GameList(title: Str, games: List<ListedGame>) {
  if games.is_empty() { return }
  <div class="card stack">
    <h2>{title}</h2>
    <ul class="games">
      for game in games { <li><GameLink game={game}/></li> }
    </ul>
  </div>
}

view GameLink(game: ListedGame) {
  <a href="/games/{game.id}">
    <div>
      <h3><Isolated text={game.name}/></h3>
      <p class="muted"><NameList names={game.players} separator=", "/>" · a gap of {game.gap}"</p>
      <p class="words">{game.words.map(word => word.text).join(" › ")}</p>
    </div>
    if game.needs_me {
      <span class="badge warning">"Your move"</span>
    } else if game.ants_across is some(across) {
      <span class="badge success">"{ants_phrase(across)} across"</span>
    } else {
      <span class="badge">
        match game.stage {
          :gathering => "Gathering"
          :called_off => "Called off"
          else => "Building"
        }
      </span>
    }
  </a>
}
