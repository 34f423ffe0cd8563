import test_tabs { css }
import server/scenarios { anonymous, checkpoint, wait }
import ./helpers/reviewing { decline, public_quotes, published, review_at }
import ./helpers/users { id_of, invited, joined, mailed_code, marketer, signed_in }
import ./main { play }
import ./reset
import ./review { Stage }

test "an admin invites a marketer, demotes them, and disables them" with scenarios, test_tabs {
  play(() => {
    (office, since) = (signed_in("admin").open_tab("/account"), checkpoint())
    office.click("People")
    office.click("Invite someone")
    office.type("Their name", "ann")
    office.type("Their email", "ann@example.com")
    office.type("Their role", "marketer")
    office.click("Invite")
    anonymous().send(Server.reset.set_password(mailed_code("ann", since), "a-password"))

    ann = signed_in("ann")
    expect ann.send(Server.people.list()).size == 2
    office.click("Change ann@example.com")
    office.click("Make customer")
    expect ann.send(Server.people.list()) fails e and e.kind is :forbidden
    office.click("Change ann@example.com")
    office.click("Disable")
    office.click("Disable them")
    expect ann.send(Server.people.list()) fails e and e.kind is :signed_out
  })
}

test "a marketer can't give a role, or change their equals or an admin" with scenarios {
  play(() => {
    ((ann, _), _) = (invited("ann", :marketer), invited("bo", :marketer))
    inviting = Server.people.invite("cy", "cy@example.com", :marketer)
    expect ann.send(inviting) fails e and e.kind is :forbidden
    for person in ann.send(Server.people.list()) {
      expect ann.send(Server.people.set_disabled(person.id, true)) fails e and e.kind is :forbidden
    }
  })
}

test "People offers a menu for just the accounts that the caller can disable" with scenarios {
  play(() => {
    _ = (joined("ann"), marketer("mo"), marketer("max"), invited("hu", :admin))
    (name, expected) = each(("mo", "ann"), ("admin", "ann hu max mo"))
    staff = signed_in(name)
    everyone = staff.send(Server.people.list())
    expect everyone.filter(it => it.may_change).map(it => copy it.name).sorted().join(" ")
      == expected
    for person in everyone {
      reply = staff.post_call(Server.people.set_disabled(person.id, true))
      expect (reply.status() == 200) == person.may_change
    }
  })
}

test "an admin can disable another, even the first, but not themselves" with scenarios {
  play(() => {
    ((ann, ann_id), first) = (invited("ann", :admin), signed_in("admin"))
    ann.send(Server.people.set_disabled(id_of(ann, "admin"), true))
    expect first.send(Server.people.list()) fails e and e.kind is :signed_out
    expect ann.send(Server.people.set_disabled(ann_id, true)) fails e and e.kind is :forbidden
  })
}

test "disabling a customer takes down their excerpts for good, and nobody else's" with scenarios {
  play(() => {
    (ann, mo) = (joined("ann"), marketer("mo"))
    for text in ["Good.", "Tidy."] { _ = published(ann, mo, text, "+") }
    _ = published(joined("bo"), mo, "Quick.", "+")
    for is_disabled in [true, false] {
      mo.send(Server.people.set_disabled(id_of(mo, "ann"), is_disabled))
      expect public_quotes() == ["Quick."]
    }
  })
}

test "disabling a customer retracts a public or refused excerpt, keeps the note, and mails nothing"
    with scenarios, test_tabs {
  play(() => {
    (bo, mo) = (joined("bo"), marketer("mo"))
    ids = [Stage.public, :waiting, :uncut].map(stage => review_at(stage, bo, mo, "Good.", "+"))
    decline(bo, ids[1], "No thanks")
    wait(1m)
    since = checkpoint()
    for is_disabled in [true, false] {
      mo.send(Server.people.set_disabled(id_of(mo, "bo"), is_disabled))
    }

    wait(1m)
    expect since.outgoing_calls("MAIL").is_empty()
    tab = signed_in("bo").open_tab("/reviews")
    expect tab.texts(css(".badge")) == ["Private", "Private", "Private"]
    (retracted, sent, wrote) =
      ("mo retracted the excerpt", "mo sent an excerpt", "You wrote the review")
    histories: List<List<Text>> = [
      [retracted, "You approved the excerpt", sent, wrote],
      [retracted, "You refused the excerpt: “No thanks”", sent, wrote],
      [wrote],
    ]
    for at, id in ids {
      tab.visit("/reviews/{id}")
      expect tab.texts(css(".history p")) == histories[at]
    }
  })
}
