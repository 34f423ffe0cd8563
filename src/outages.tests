// What holds when the network, the server or its disk lets people down.
import test_tabs { css }
import server/scenarios { wait }
import ./answers
import ./helpers/reviewing { accept, cut, public_quotes, published, review_at }
import ./helpers/scenes { restart }
import ./helpers/users { joined, marketer }
import ./main { play }
import ./reviews

test "a review is written once and approved once, whatever the network does"
    with scenarios, test_tabs {
  play(() => {
    (ann, mo) = (joined("ann"), marketer("mo"))
    tab = ann.open_tab("/write")
    tab.type("Your review", "Good.")
    tab.set_network(each(:lost_request(1), :lost_reply(1)))
    tab.click("Send privately")
    wait(45s)
    expect ann.send(Server.reviews.mine()).size == 1

    id = copy ann.send(Server.reviews.mine())[0].id
    cut(mo, id, "+")
    wait(15s)
    tab.click("Approve this excerpt")
    tab.set_network(:lost_reply(1))
    tab.click("Publish it")
    wait(45s)
    expect tab.texts(css(".history p"))
      == ["You approved the excerpt", "mo sent an excerpt", "You wrote the review"]
  })
}

test "an approval and a withdrawal both outlast a restart" with scenarios {
  play(() => {
    (ann, mo) = (joined("ann"), marketer("mo"))
    _ = published(ann, mo, "Kept up.", "+-")
    _ = review_at(:withdrawn, ann, mo, "Taken down.", "++")
    restart()
    expect public_quotes() == ["Kept […]"]
  })
}

test "a withdrawal that was confirmed holds, even if the server crashes or its disk fails"
    with scenarios {
  play(() => {
    ann = joined("ann")
    withdrawal = Server.answers.withdraw(published(ann, marketer("mo"), "Good.", "+"))
    reply = simulate(() => ann.post_call(withdrawal))
    if reply.end is not :status(200) { ann.send(withdrawal) }
    expect public_quotes().is_empty()
  })
}

test "a late copy of a withdrawal doesn't undo the approval that followed it" with scenarios {
  play(() => {
    ann = joined("ann")
    id = published(ann, marketer("mo"), "Good.", "+")
    with_one_key = ann.with_header("idempotency-key", "7f3a1c52-9be4-4d06-8a71-c20e5d94b618")
    with_one_key.send(Server.answers.withdraw(id))
    accept(ann, id)
    with_one_key.send(Server.answers.withdraw(id))
    expect public_quotes() == ["Good."]
  })
}
