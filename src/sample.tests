import test_tabs { css }
import server/scenarios
import ./account { signed_in }
import ./main { play }

test "the sample street opens with something to solve" with scenarios, test_tabs {
  play(() => {
    tab = signed_in("admin").open_tab("/")
    tab.click("Load a sample street")
    expect tab.texts(css("h1")) == ["Linden Avenue (sample)"]
    expect tab.count(css("td.fit")) == 10 and tab.count(css("td.fit", text: "Blocked")) == 4
  })
}
