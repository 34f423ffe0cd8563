import server/scenarios
import ./desk
import ./helpers/reviewing { published }
import ./helpers/users { invite, link_works, marketer, signed_in }
import ./main { play }
import ./offers

test "the desk searches the name and the whole review, and picking searches what's public"
    with scenarios {
  play(() => {
    (admin, mo) = (signed_in("admin"), marketer("mo"))
    expect link_works(invite(admin, "bo", :customer, called: "Robert"))
    text = "Fine café counter, shame about the dust"
    _ = published(signed_in("bo"), mo, text, "+++----", "Bo, Leeds")
    for (typed, on_the_desk, to_pick) in [
      ("CAFE robert", 1, 0),
      ("dust", 1, 0),
      ("leeds cafe", 0, 1),
      ("ount", 1, 1),
      ("cafe oak", 0, 0),
    ] {
      query = Query { search: typed }
      expect mo.send(Server.desk.list(none, query)).page.total == on_the_desk
      expect mo.send(Server.offers.search(query)).total == to_pick
    }
  })
}

test "a search's words are read as the table reads them" (search: Text) {
  expect search_words(Query { search }) == Set.of(Query { search }.search_words())
}
