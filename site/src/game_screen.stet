// One game, from gathering its players to watching the ants cross.
import tab
import ../../src/board { Board, PlayedWord }
import ../../src/talk
import ./ant_counts { ants_in_hands }
import ./ballot { BallotCard }
import ./calling_off { AskToEndButton, Asks, CallOffButton }
import ./composer { Composer }
import ./ending { Ending }
import ./forecast { Figures, Forecast }
import ./frame { Frame }
import ./gathering { Gathering, GatheringScene }
import ./isolation { Isolated, isolated }
import ./players { AwayNotice, Players }
import ./scene { ScrollingScene }
import ./table_talk { TableTalk }
import ./take_down { TakeDownOffer }
import ./tiles { FallenWords, WordList }

view GameScreen(id: Text) at "/games/{id}" in Frame {
  live board = await Server.board.show(id)
  live lines = await Server.talk.lines(id)
  var typed = ""  // the word that this player is spelling

  // A hidden tab doesn't follow changes, but its title should still call the player back.
  task watch_while_hidden {
    run while not tab.visible and @board.stage is :gathering | :building

    loop {
      await sleep(10s)
      Server.refresh()
    }
  }

  <title>
    {if @board.needs_me { "Your move · {isolated(@board.name)}" } else { @board.name }}
  </title>
  <header>
    <h1><Isolated text={@board.name}/></h1>
    if @board.may_call_off {
      <CallOffButton game_id={id}/>
    } else if @board.may_ask_to_end and not @board.players[@board.me].is_asking_to_end {
      <AskToEndButton game_id={id} needed={@board.asks_needed}/>
    }
  </header>
  if @board.stage is :gathering {
    <GatheringScene board={@board}/>
  } else {
    <Picture board={@board} typed={@typed}/>
  }
  <div class="two-columns">
    <div class="stack">
      if @board.stage is :gathering {
        <Gathering board={@board}/>
      } else {
        <Table board={@board} typed={edit @typed}/>
      }
    </div>

    // Every stage shares this one talk, so that a message that's being typed lasts through them.
    <div class="stack"><Players board={@board}/><TableTalk game_id={id} lines={@lines}/></div>
  </div>
}

view Picture(board: Board, typed: Text) {
  live across = board.ants_across else 0

  <div class="card picture">
    <ScrollingScene
      gap={board.setup.gap}
      words={board.bridge}
      draft={draft(board, typed)}
      waiting={ants_in_hands(board) - @across}
      across={@across}
      step={board.step}
    />
    <Figures board={board}/>
  </div>
}

view Table(board: Board, edit typed: Text) {
  // During a vote on a word, players plan their next as if it will be approved.
  live hoped_for = if board.proposal?.question is some(:lay(word)) {
    Board { ..board, bridge: board.bridge + [word] }
  } else {
    board
  }

  if board.stage is :building and board.players[board.me].is_away { <AwayNotice board={board}/> }
  <Asks board={board}/>
  if board.proposal is some(open) {
    <BallotCard key={board.step} board={board} ballot={open}/>
  }
  if board.stage is not :building {
    <Ending board={board}/>
  } else if Forecast(board, @hoped_for.bridge).to_go > 0 {
    <Composer board={@hoped_for} typed={edit @typed}/>
  }
  <WordList board={board}><TakeDownOffer board={board}/></WordList>
  <FallenWords board={board}/>
}

// The picture shows the word that's being voted on, or else the one that this player is typing.
fn draft(board: Board, typed: Str) -> PlayedWord? {
  if board.stage is not :building { return none }
  match board.proposal?.question {
    some(:lay(word)) => word
    some(:take_down(_)) => none
    none => composer.playable(board, typed)
  }
}
