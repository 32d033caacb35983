// One game, from gathering its players to watching the ants cross.
import ../../src/board
import ./frame { Frame }
import ./gathering { Gathering }
import ./scene { Scene }

view GameScreen(id: Text) at "/games/{id}" in Frame {
  live board = await Server.board.show(id)

  <title>{@board.name}</title>
  <header><h1>{@board.name}</h1></header>
  if @board.stage is :gathering {
    <Gathering board={@board}/>
  } else {
    <Scene
      gap={@board.setup.gap}
      words={@board.bridge}
      waiting={@board.players.sum(it => it.ants)}
    />
  }
}
