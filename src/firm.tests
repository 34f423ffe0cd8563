import test_tabs { css, open_tab }
import server/scenarios
import ./helpers/users { joined, marketer, signed_in }
import ./main { play }

test "an admin describes the firm, and visitors read it" with scenarios, test_tabs {
  play(() => {
    tab = signed_in("admin").open_tab("/")
    tab.click("Change the name or introduction")
    tab.type("Name", "Alder Joinery")
    tab.type("Introduction", "Stairs and kitchens.")
    tab.click("Save")

    visitor = open_tab("/", browser: "visitor")
    expect visitor.texts(css("h1")) == ["Alder Joinery"]
      and visitor.is_visible("Stairs and kitchens.")
  })
}

test "nobody but an admin can describe the firm" with scenarios {
  play(() => {
    other = if each(true, false) { marketer("mo") } else { joined("ann") }
    change = Edit.of(other.send(Server.firm.profile()), Profile { name: "Mine", introduction: "" })
    expect other.send(Server.firm.describe(change)) fails e and e.kind is :forbidden
  })
}
