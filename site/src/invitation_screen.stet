// Where an invitation's link leads.
import router
import ../../src/invitations
import ./frame { Frame }
import ./how_to_play { Rules }
import ./isolation { Isolated, isolated }
import ./scene { Scene }

view InvitationScreen(code: Text) at "/join/{code}" in Frame {
  live invitation = await Server.invitations.read(code)

  <title>"Join {isolated(@invitation.name)}"</title>
  <header>
    <hgroup>
      <h1><Isolated text={@invitation.name}/></h1>
      <p>
        <Isolated text={@invitation.host}/>" needs help to bridge a gap of {@invitation.gap} ants."
      </p>
    </hgroup>
    match @invitation.offer {
      :free_seat => {
        <button class="primary" on.click={accept(code)}>"Take a seat"</button>
      }
      :seated(id) => <a class="button primary" href="/games/{id}">"Go to your seat"</a>
      :closed(reason) => <p class="alert warning">{reason}</p>
    }
  </header>
  <Scene gap={@invitation.gap} words={[]} waiting={8}/>
  <div class="card stack"><h2>"How to play"</h2><Rules/></div>
}

action accept(code: Text) {
  skip if running

  id = await Server.invitations.accept(code)
  router.replace("/games/{id}")
}
