import test_tabs { css, open_tab }
import server/scenarios
import ./friends { letters_in }
import ./main { play }

test "a visitor is shown the bridge that the rules describe" with scenarios, test_tabs {
  play(() => {
    tab = open_tab("/")
    expect letters_in(tab, ".bridge-ant") == "PLANTHEMBRACEWAY"
    expect letters_in(tab, ".bridge-ant.shared") == "ANTEMRACE"
    expect tab.texts(css(".joint")).reversed() == ["3", "2", "4"]
      and tab.texts(css(".joint.weakest")) == ["2"]
    expect tab.count(css(".vacancy")) == 0 and tab.count(css(".crossing-ant")) == 6
  })
}
