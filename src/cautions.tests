import test_tabs { css }
import server/scenarios
import ./account { joined, signed_in }
import ./main { play }
import ./people { marketer }

test "a marketer adds a word, and is told of a repeat or a phrase" with scenarios, test_tabs {
  play(() => {
    tab = marketer("mo").open_tab("/cautions")
    tab.type("New word", " Alas! ")
    tab.click("Add")
    expect tab.texts(css(".cautions span"))[..3] == ["alas", "almost", "although"]

    tab.type("New word", "DIDNT")
    tab.click("Add")
    expect tab.is_visible("That's already on the list.")
    tab.type("New word", each("apart from", "?!"))
    tab.click("Add")
    expect tab.has_text(css("form"), "Enter one word")
  })
}

test "only an admin removes a word, and customers can't use the list" with scenarios, test_tabs {
  play(() => {
    (ann, mo) = (joined("ann"), marketer("mo"))
    expect ann.send(Server.cautions.list()) fails e and e.kind is :forbidden
    expect ann.send(Server.cautions.add("alas")) fails e and e.kind is :forbidden
    expect mo.open_tab("/cautions").count(css(".cautions button")) == 0
    expect mo.send(Server.cautions.remove("never")) fails e and e.kind is :forbidden

    expected = mo.send(Server.cautions.list()).filter(word => word != "never")
    signed_in("admin").open_tab("/cautions").click("Remove never")
    expect mo.send(Server.cautions.list()) == expected
  })
}

test "the list holds 200 words" with scenarios {
  play(() => {
    mo = marketer("mo")
    for number in mo.send(Server.cautions.list()).size..200 {
      mo.send(Server.cautions.add("w{number}"))
    }

    expect mo.send(Server.cautions.add("alas")) fails e and e.message.contains("full")
  })
}
