import test_tabs { css, open_tab }
import server/scenarios
import ./account { join_by_form, signed_in }
import ./main { play }

test "the sample street opens with something to solve" with scenarios, test_tabs {
  play(() => {
    tab = signed_in("admin").open_tab("/")
    tab.click("Load a sample street")
    expect tab.texts(css("h1")) == ["Linden Avenue (sample)"]
    expect tab.count(css("td.fit")) == 10 and tab.count(css("td.fit", text: "Blocked")) == 4
  })
}

test "a rain day on the sample street breaks a promise, until it's reverted"
    with scenarios, test_tabs {
  play(() => {
    (tab, verdict) = (signed_in("admin").open_tab("/"), css(".verdict p"))
    tab.click("Load a sample street")
    expect tab.is_visible("6 of 10 requests clear")
    tab.click("Rain day…")
    expect tab.value("The day that's lost") == "2027-03-09"
    expect tab.value("Work resumes on") == "2027-03-10"
    tab.click("Shift the draft")
    expect tab.is_disabled("Publish…")
      and tab.texts(verdict) == [
        "9 of 10 requests clear",
        "This breaks your promise to door 13 (10:00–11:00). Change the plan, or withdraw the promise.",
      ]

    tab.click("Revert")
    expect tab.texts(verdict) == ["6 of 10 requests clear", "This is the plan that residents have."]
  })
}

test "the example in README.md goes as it says" with scenarios, test_tabs {
  play(() => {
    (cora, verdict) = (signed_in("admin").open_tab("/"), css(".verdict p"))
    cora.click("Load a sample street")
    expect cora.is_visible("6 of 10 requests clear") and cora.value("Start") == "420"
    expect cora.is_visible("Door 3, 07:15–07:45: Blocked")
    cora.click("Find a fit")
    expect cora.value("Start") == "450"
      and cora.texts(verdict)
        == ["7 of 10 requests clear", "A private draft. It would change the times at 12 doors."]

    for label in ["Publish…", "Publish"] { cora.click(label) }
    expect cora.is_visible("This is the plan that residents have.")
    expect cora.texts(css("nav .badge")) == ["12"]
    for label in ["Answer door 3, Tue 9 Mar, 07:15–07:45", "Tell the household"] {
      cora.click(label)
    }

    expect cora.texts(css("td .eyebrow"))[0] == "Access promised"

    for label in ["Rain day…", "Shift the draft"] { cora.click(label) }
    expect cora.has_text(css(".verdict"), "This breaks your promise to door 13 (10:00–11:00).")
    expect cora.is_disabled("Publish…")
    for label in ["Revert", "Addresses"] { cora.click(label) }

    ann = open_tab("/", browser: "private")
    join_by_form(ann, "ann")
    ann.type("Door code", cora.texts(css("td.code"))[1])
    ann.click("Find my driveway")
    expect ann.texts(css("h1, .closure .hours, .request .eyebrow"))
      == ["3 Linden Avenue (sample)", "07:50–10:25", "Access promised"]
  })
}
