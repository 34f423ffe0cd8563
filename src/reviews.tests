import test_tabs { css, open_tab }
import server/scenarios { anonymous }
import ./helpers/reviewing { own, written }
import ./helpers/users { join_by_form, joined, signed_in }
import ./main { play }

test "a visitor who wants to write joins, and lands on the form" with scenarios, test_tabs {
  play(() => {
    tab = open_tab("/")
    tab.click("Write a review")
    join_by_form(tab, "ann")
    expect tab.is_visible("Send privately")
    tab.click("My reviews")
    expect tab.is_visible("You haven't written a review yet.")
  })
}

test "a customer sees their own reviews, newest first" with scenarios, test_tabs {
  play(() => {
    (ann, bo) = (joined("ann"), joined("bo"))
    _ = (written(ann, "Quick work."), written(bo, "Slow work."))
    tab = ann.open_tab("/reviews")
    tab.click("Write a review")
    tab.type("Your review", "Tidy, too.")
    expect tab.is_visible("10 of 2,000 characters") and tab.value("Sign it as") == "ann"
    tab.click("Send privately")
    expect tab.texts(css("blockquote, figcaption")) == ["Tidy, too.", "ann"]
    tab.click("My reviews")
    expect tab.texts(css("li p")) == ["Tidy, too.", "Quick work."]
  })
}

test "neither a visitor nor the firm's staff can write a review" with scenarios {
  play(() => {
    expect written(anonymous(), "Superb.") fails e and e.kind is :signed_out
    expect written(signed_in("admin"), "Superb.") fails e
      and e.message == "The firm's own staff can't review it."
  })
}

test "a form isn't shown to someone who couldn't send it" with scenarios, test_tabs {
  play(() => {
    expect open_tab("/account").is_visible("Create an account")
    expect signed_in("admin").open_tab("/write").is_visible("The firm's own staff can't review it.")
  })
}

test "a customer has at most 20 reviews" with scenarios, test_tabs {
  play(() => {
    ann = joined("ann")
    for number in 1..=19 { _ = written(ann, "Visit {number}") }
    tab = ann.open_tab("/write")
    tab.type("Your review", "Visit 20")
    tab.click("Send privately")
    expect tab.texts(css("blockquote")) == ["Visit 20"]
    expect written(ann, "One more") fails e and e.message.starts_with("You have 20 reviews")
    _ = written(joined("bo"), "My first")
  })
}

test "a review that's blank or too long is explained, and stays in the form"
    with scenarios, test_tabs {
  play(() => {
    tab = joined("ann").open_tab("/write")
    for text in [Text(" \u{a0} "), "é".repeat(2_001)] {
      tab.type("Your review", text)
      tab.click("Send privately")
      expect tab.is_visible("Write a review of up to 2,000 characters.")
        and tab.value("Your review") == text
    }
  })
}

test "a customer edits a review, and then deletes it" with scenarios, test_tabs {
  play(() => {
    ann = joined("ann")
    tab = ann.open_tab("/reviews/{written(ann, "Quick work.")}")
    tab.click("Edit")
    tab.type("Your review", "Hasty work.")
    tab.click("Save")
    expect tab.texts(css("blockquote")) == ["Hasty work."]
    expect tab.texts(css(".history p")) == ["You edited the review", "You wrote the review"]

    tab.click("Delete")
    tab.click("Delete it")
    expect tab.address() == "/reviews" and ann.send(Server.reviews.mine()).is_empty()
  })
}

test "the time of each step can be read without a mouse" with scenarios, test_tabs {
  play(() => {
    ann = joined("ann")
    tab = ann.open_tab("/reviews/{written(ann, "Quick work.")}")
    expect tab.has_text(css(".history li"), "Mar 1, 2027, 9:00")
  })
}

test "nobody but its author can open, edit or delete a review as their own" with scenarios {
  play(() => {
    ann = joined("ann")
    seen = own(ann, written(ann, "Slow work."))
    change = Edit.of(seen.wording, Wording { text: "Superb.", signature: "Ann B." })
    for other in [joined("bo"), signed_in("admin")] {
      expect own(other, seen.id) fails e and e.kind is :not_found
      expect other.send(Server.reviews.reword(seen.id, change)) fails e and e.kind is :not_found
      expect other.send(Server.reviews.delete(Seen.of(seen))) fails e and e.kind is :not_found
    }
  })
}
