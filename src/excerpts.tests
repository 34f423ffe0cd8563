import server/scenarios { TestClient }
import ../share/cutting { as_text, ticks }
import ./account { joined, signed_in }
import ./main { play }
import ./people { id_of, marketer }
import ./reviews { own, rewrite, written }

pub fn on_desk(staff: TestClient, id: Str) -> Seen<ShownReview> {
  Seen.of(staff.send(Server.excerpts.open(id)).review)
}

// Sends an excerpt that keeps the words for which the pattern has a plus.
pub fn cut(staff: TestClient, id: Str, pattern: Str) {
  staff.send(Server.excerpts.send(on_desk(staff, id), ticks(pattern)))
}

test "a customer is sent the excerpt that was ticked, until it's retracted" with scenarios {
  play(() => {
    (ann, mo) = (joined("ann"), marketer("mo"))
    id = written(ann, "Slow, careful and very tidy.")
    cut(mo, id, "-++-+")
    expect own(ann, id).quote is some(quote)
      and as_text(quote.pieces) == "[…] careful and […] tidy."
    expect own(ann, id).stage is :waiting
    mo.send(Server.excerpts.retract(on_desk(mo, id)))
    expect own(ann, id).quote is none
  })
}

test "ticks for an earlier wording are refused, even if they'd fit the new one" with scenarios {
  play(() => {
    (ann, mo) = (joined("ann"), marketer("mo"))
    id = written(ann, "Really good work.")
    seen = on_desk(mo, id)
    rewrite(ann, id, "Really poor work.")
    expect mo.send(Server.excerpts.send(seen, ticks("-++"))) fails e
      and e.code == "changed_elsewhere"
  })
}

test "a marketer can't replace or retract a colleague's excerpt without seeing it" with scenarios {
  play(() => {
    (mo, id) = (marketer("mo"), written(joined("ann"), "Really good work."))
    seen = on_desk(mo, id)
    cut(marketer("max"), id, "-++")
    for call in [Server.excerpts.send(seen, ticks("+++")), Server.excerpts.retract(seen)] {
      expect mo.send(call) fails e and e.code == "changed_elsewhere"
    }
  })
}

test "a customer can't cut their own review, even after joining the staff" with scenarios {
  play(() => {
    (ann, admin) = (joined("ann"), signed_in("admin"))
    id = written(ann, "Really good work.")
    sending = Server.excerpts.send(Seen.of(own(ann, id)), ticks("+++"))
    expect ann.send(sending) fails e and e.kind is :forbidden

    admin.send(Server.people.set_role(id_of(admin, "ann"), :marketer))
    expect not ann.send(Server.excerpts.open(id)).may_cut
    expect ann.send(sending) fails e and e.message.contains("a colleague has to cut it")
  })
}
