import test_tabs { css }
import server/scenarios { TestClient, anonymous }
import ./account { joined, signed_in }
import ./main { play }

// Writes a review, and returns its id.
pub fn written(author: TestClient, text: Str, signature: Str = "Ann B.") -> Text {
  author.send(Server.reviews.write(Wording { text, signature }))
}

test "a customer sees their own reviews, newest first" with scenarios, test_tabs {
  play(() => {
    (ann, bo) = (joined("ann"), joined("bo"))
    _ = (written(ann, "Quick work."), written(bo, "Slow work."))
    tab = ann.open_tab("/reviews")
    tab.type("Your review", "Tidy, too.")
    tab.click("Send privately")
    expect tab.texts(css("li p")) == ["Tidy, too.", "Quick work."]
  })
}

test "neither a visitor nor the firm's staff can write a review" with scenarios {
  play(() => {
    expect written(anonymous(), "Superb.") fails e and e.kind is :signed_out
    expect written(signed_in("admin"), "Superb.") fails e
      and e.message == "The firm's own staff can't review it."
  })
}

test "a customer has at most 20 reviews" with scenarios {
  play(() => {
    ann = joined("ann")
    for number in 1..=20 { _ = written(ann, "Visit {number}") }
    expect written(ann, "One more") fails e and e.message.starts_with("You have 20 reviews")
    _ = written(joined("bo"), "My first")
  })
}
