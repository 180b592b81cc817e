import test_tabs { css }
import server/scenarios
import ./account { signed_in }
import ./main { play }

test "the sample street opens with something to solve" with scenarios, test_tabs {
  play(() => {
    tab = signed_in("admin").open_tab("/")
    tab.click("Load a sample street")
    expect tab.texts(css("h1")) == ["Linden Avenue (sample)"]
    expect tab.count(css("td.fit")) == 10 and tab.count(css("td.fit", text: "Blocked")) == 4
  })
}

test "a rain day on the sample street breaks a promise, until it's reverted"
    with scenarios, test_tabs {
  play(() => {
    (tab, verdict) = (signed_in("admin").open_tab("/"), css(".verdict p"))
    tab.click("Load a sample street")
    expect tab.is_visible("6 of 10 requests clear")
    tab.click("Rain day…")
    expect tab.value("The day that's lost") == "2027-03-09"
    expect tab.value("Work resumes on") == "2027-03-10"
    tab.click("Shift the draft")
    expect tab.is_disabled("Publish…")
      and tab.texts(verdict) == [
        "9 of 10 requests clear",
        "This breaks your promise to door 13 (10:00–11:00). Change the plan, or withdraw the promise.",
      ]

    tab.click("Revert")
    expect tab.texts(verdict) == ["6 of 10 requests clear", "This is the plan that residents have."]
  })
}
