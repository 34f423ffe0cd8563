import test_tabs { css }
import server/scenarios { wait }
import ./helpers/reviewing { cut, own, public_quotes, published, rewrite, written }
import ./helpers/users { joined, marketer, signed_in }
import ./main { play }

test "a marketer adds a word, and is told of a repeat or a phrase" with scenarios, test_tabs {
  play(() => {
    tab = marketer("mo").open_tab("/cautions")
    tab.type("New word", " Alas! ")
    tab.click("Add")
    expect tab.texts(css(".cautions span"))[..3] == ["alas", "almost", "although"]

    tab.type("New word", "DIDNT")
    tab.click("Add")
    expect tab.is_visible("That's already on the list.")
    tab.type("New word", each("apart from", "?!", "❤️"))
    tab.click("Add")
    expect tab.has_text(css("form"), "Enter one word")
  })
}

test "only an admin removes a word, and customers can't use the list" with scenarios, test_tabs {
  play(() => {
    (ann, mo) = (joined("ann"), marketer("mo"))
    expect ann.send(Server.cautions.list()) fails e and e.kind is :forbidden
    expect ann.send(Server.cautions.add("alas")) fails e and e.kind is :forbidden
    expect mo.open_tab("/cautions").count(css(".cautions button")) == 0
    expect mo.send(Server.cautions.remove("never")) fails e and e.kind is :forbidden

    expected = mo.send(Server.cautions.list()).filter(word => word != "never")
    signed_in("admin").open_tab("/cautions").click("Remove never")
    expect mo.send(Server.cautions.list()) == expected
  })
}

test "the caution list holds 200 words" with scenarios {
  play(() => {
    mo = marketer("mo")
    for number in mo.send(Server.cautions.list()).size..200 {
      mo.send(Server.cautions.add("w{number}"))
    }

    expect mo.send(Server.cautions.add("alas")) fails e and e.message.contains("full")
  })
}

// ## Warnings

test "the marketer is warned of each caution word that's cut, and so is the customer"
    with scenarios, test_tabs {
  play(() => {
    ann = joined("ann")
    id = written(ann, "Never on time, but not dear, except oak.")
    (tab, warning) = (marketer("mo").open_tab("/desk/{id}"), css(".caution-warning"))
    expect tab.texts(css(".word.caution")) == ["Never", "but", "not", "except"]
    tab.click("oak.")
    expect tab.count(warning) == 0
    tab.click("Never")
    expect tab.texts(warning) == ["This excerpt cuts “never”, which may change the meaning."]

    tab.click("but")
    tab.click("except")
    tab.click("Send for approval")
    tab.click("Keep cutting")
    expect own(ann, id).stage is :uncut
    tab.click("Send for approval")
    tab.click("Send it anyway")

    anns_tab = ann.open_tab("/reviews/{id}")
    expect anns_tab.texts(css("del strong")) == ["Never", "but", "except"]
    expect anns_tab.texts(warning)
      == ["This excerpt cuts “but”, “except” and “never”, which may change the meaning."]
  })
}

test "if the customer edits while a marketer is being warned, the old cut can't be sent"
    with scenarios, test_tabs {
  play(() => {
    ann = joined("ann")
    id = written(ann, "Never late, good.")
    tab = marketer("mo").open_tab("/desk/{id}")
    tab.click("Never")
    tab.click("Send for approval")
    expect tab.is_visible("Send it anyway")
    rewrite(ann, id, "Never any good.")
    wait(15s)
    expect not tab.is_visible("Send it anyway") and own(ann, id).stage is :uncut
  })
}

test "a word that's listed later is shown to the customer, and takes nothing down" with scenarios {
  play(() => {
    (ann, mo) = (joined("ann"), marketer("mo"))
    id = published(ann, mo, "Sadly finished.", "-+")
    mo.send(Server.cautions.add("sadly"))
    expect own(ann, id).cautions_cut == ["sadly"] and public_quotes() == ["[…] finished."]
  })
}

test "the server refuses a cut that wasn't warned of, even for a word that was just listed"
    with scenarios {
  play(() => {
    (mo, id) = (marketer("mo"), written(joined("ann"), "Sadly never late."))
    expect cut(mo, id, "--+") fails e and e.message.contains("“never”")
    signed_in("admin").send(Server.cautions.add("sadly"))
    expect cut(mo, id, "--+", ["never"]) fails e and e.message.contains("“sadly”")
    cut(mo, id, "--+", ["never", "sadly"])
  })
}
