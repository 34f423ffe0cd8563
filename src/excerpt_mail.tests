import test_tabs { open_tab }
import server/scenarios { checkpoint, kill, last_as_reply, start, wait }
import ./answers
import ./excerpts
import ./helpers/reviewing { cut, on_desk, published, review_at, written }
import ./helpers/users { id_of, joined, marketer, sign_in_by_form, signed_in }
import ./main { play }
import ./people

test "a customer is mailed a link to the excerpt, and none of their words"
    with scenarios, test_tabs {
  play(() => {
    (mo, id) = (marketer("mo"), written(joined("ann"), "Splendid banisters."))
    since = checkpoint()
    cut(mo, id, "+-")
    wait(1m)
    expect since.outgoing_calls("MAIL").size == 1
    body = last_as_reply(since.outgoing_calls("MAIL ann@example.com")).body
    expect body.contains("https://app.example/reviews/{id}") and not body.contains("Splendid")

    tab = open_tab("/reviews/{id}")
    sign_in_by_form(tab, "ann", "a-password")
    expect tab.is_visible("Approve this excerpt")
  })
}

test "a customer who can't sign in isn't mailed" with scenarios {
  play(() => {
    (mo, id) = (marketer("mo"), written(joined("ann"), "Splendid."))
    mo.send(Server.people.set_disabled(id_of(mo, "ann"), true))
    since = checkpoint()
    cut(mo, id, "+")
    wait(1m)
    expect since.outgoing_calls("MAIL").is_empty()
  })
}

test "when the relay is back, mail goes out only for the excerpts that still wait" with scenarios {
  play(() => {
    (ann, bo, mo) = (joined("ann"), joined("bo"), marketer("mo"))
    scenarios.set_peer("smtp", :down)
    _ = review_at(:waiting, ann, mo, "Splendid.", "+")
    _ = published(bo, mo, "Fine.", "+")
    wait(1m)
    since = checkpoint()
    scenarios.set_peer("smtp", :ok)
    wait(15m)
    expect since.outgoing_calls("MAIL ann@example.com").size == 1
    expect since.outgoing_calls("MAIL bo@example.com").is_empty()
  })
}

test "an excerpt that was recut before its mail went brings no mail of its own" with scenarios {
  play(() => {
    (mo, id) = (marketer("mo"), written(joined("ann"), "Splendid banisters."))
    scenarios.set_peer("smtp", :down)
    for pattern in ["++", "+-", "-+"] { cut(mo, id, pattern) }
    wait(1m)
    since = checkpoint()
    scenarios.set_peer("smtp", :ok)
    wait(15m)
    expect since.outgoing_calls("MAIL ann@example.com").size == 1
  })
}

test "a customer who is let back in is mailed about an excerpt that came meanwhile" with scenarios {
  play(() => {
    (mo, id) = (marketer("mo"), written(joined("ann"), "Splendid."))
    mo.send(Server.people.set_disabled(id_of(mo, "ann"), true))
    cut(mo, id, "+")
    wait(1m)
    since = checkpoint()
    mo.send(Server.people.set_disabled(id_of(mo, "ann"), false))
    wait(1m)
    expect since.outgoing_calls("MAIL ann@example.com").size == 1
  })
}

test "a mail that a slow relay is holding up is dropped at Don't ask again" with scenarios {
  play(() => {
    (ann, mo, is_on) = (joined("ann"), marketer("mo"), each(true, false))
    id = written(ann, "Splendid.")

    // The test plays the relay, and is slow to greet the server.
    kill()
    scenarios.listen_at("relay", 2525)
    start(["SMTP=127.0.0.1:2525"])
    cut(mo, id, "+")
    wait(5s)
    ann.send(Server.answers.set_dont_ask_again(id, is_on))
    var heard = ""
    for answer in ["220 hello", "250 relay", "250 sender", "250 recipient", "354 go on"] {
      for reply in scenarios.write("relay", "{answer}\r\n", 2s) { heard.add(reply.body) }
    }

    // A relay only takes a mail once it has the line with a dot.
    expect heard.contains("RCPT TO:<ann@example.com>") and heard.contains("\r\n.\r\n") != is_on
  })
}

type Step = recut | retract | disable | enable | stop_relay | start_relay | say_stop | lift_stop
type Steps = List<Step> where 8 <= it.size <= 16

test "a waiting excerpt is mailed just once, as soon as its author can be reached" (steps: Steps)
    with scenarios {
  set_time_limit(5m)
  play(() => {
    (mo, id) = (marketer("mo"), written(joined("ann"), "Splendid banisters."))
    var is_owed = false, is_disabled = false, is_relay_up = true, is_stopped = false, recuts = 0
    for step in steps {
      since = checkpoint()
      match step {
        :recut if is_stopped => { expect cut(mo, id, "++") fails e and e.kind is :forbidden }
        :recut => {
          cut(mo, id, ["+-", "-+"][recuts % 2])
          recuts += 1
          is_owed = true
        }
        :retract => mo.send(Server.excerpts.retract(on_desk(mo, id)))
        :disable | :enable => {
          is_disabled = step is :disable
          mo.send(Server.people.set_disabled(id_of(mo, "ann"), is_disabled))
        }
        :stop_relay | :start_relay => {
          is_relay_up = step is :start_relay
          scenarios.set_peer("smtp", if is_relay_up { :ok } else { :down }, optional: true)
        }
        :say_stop | :lift_stop if is_disabled => {}
        :say_stop | :lift_stop => {
          is_stopped = step is :say_stop
          signed_in("ann").send(Server.answers.set_dont_ask_again(id, is_stopped))
        }
      }

      if is_stopped or step is :retract | :disable { is_owed = false }
      wait(if step is :start_relay { 11m } else { 10s })
      if not is_relay_up { continue }
      is_due = is_owed and not is_disabled
      expect since.outgoing_calls("MAIL ann@example.com").size == if is_due { 1 } else { 0 }
      if is_due { is_owed = false }
    }
  })
}
