// A message that has been typed in the table talk, and not yet sent.
import test_tabs { css }
import server/scenarios { wait }
import ./friends { gathered }
import ./main { play }

with scenarios, test_tabs

const message = "Wait, Cy is on the way"

test "a message that's being typed at the deal stays, and can then be sent" {
  play(() => {
    friends = gathered(["Ann", "Bo"])
    bo = friends.tab(1)
    bo.type("Message", message)
    friends.deal()
    wait(2s)
    expect bo.is_visible("Ann is thinking") and bo.count(css(".lines p")) == 0
    expect bo.value("Message") == message and bo.is_focused("Message")

    bo.press("enter")
    wait(2s)
    expect bo.texts(css(".lines p")) == ["Bo: {message}"] and bo.value("Message") == ""
  })
}
