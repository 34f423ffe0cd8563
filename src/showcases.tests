import test_tabs { css }
import server/scenarios { TestClient, wait }
import ./helpers/showcasing { created, give_name, on_screen }
import ./helpers/users { marketer, signed_in }
import ./main { play }

fn names(staff: TestClient) -> List<Text> {
  staff.send(Server.showcases.list()).map(it => Text(it.name))
}

test "a marketer creates, renames and deletes showcases" with scenarios, test_tabs {
  play(() => {
    mo = marketer("mo")
    tab = mo.open_tab("/")
    tab.click("Showcases")
    expect tab.is_visible("There are no showcases yet.")
    for name in ["Kitchens", " home "] {
      tab.type("New showcase", name)
      tab.click("Create")
    }

    expect names(mo) == ["home", "Kitchens"]
    tab.click("Rename home")
    tab.type("Name", "Stairs")
    tab.click("Save")
    expect tab.texts(css("li h2")) == ["Kitchens", "Stairs"]

    tab.click("Delete Kitchens")
    tab.press("escape")
    expect names(mo) == ["Kitchens", "Stairs"]
    tab.click("Delete Kitchens")
    tab.click("Delete it")
    expect tab.texts(css("li h2")) == ["Stairs"]
  })
}

test "a name is refused if it's too long, blank or another's" with scenarios, test_tabs {
  (name, reason): (Text, Text) = each(
    ("é".repeat(61), "Enter a name of up to 60 characters."),
    ("\u{200b}", "Enter a name of up to 60 characters."),
    (" home", "Another showcase has that name."),
    ("CAFÉ\u{a0}", "Another showcase has that name."),
  )

  play(() => {
    mo = marketer("mo")
    _ = (created(mo, "Home"), created(mo, "Café"), created(mo, "Stairs"))
    tab = mo.open_tab("/showcases")
    if each(true, false) {
      tab.type("New showcase", name)
      tab.click("Create")
    } else {
      tab.click("Rename Stairs")
      tab.type("Name", name)
      tab.click("Save")
    }

    expect tab.is_visible(reason) and names(mo) == ["Café", "Home", "Stairs"]
  })
}

test "a name may have 60 characters, or change only in its capitals" with scenarios {
  play(() => {
    mo = marketer("mo")
    give_name(mo, created(mo, "Home"), "HOME")
    _ = created(mo, "é".repeat(60))
    expect names(mo) == ["HOME", "é".repeat(60)]
  })
}

test "a 21st showcase is refused, until one is deleted" with scenarios {
  play(() => {
    mo = marketer("mo")
    ids = List.filled_by(20, i => created(mo, "Page {i}"))
    expect created(mo, "Home") fails e
      and e.message == "There are 20 showcases already. Delete one first."
    mo.send(Server.showcases.delete(on_screen(mo, ids[0])))
    expect not ids.has(created(mo, "Page 0"))
  })
}

test "a screen that missed a colleague's new name can't rename or delete"
    with scenarios, test_tabs {
  play(() => {
    (mo, admin) = (marketer("mo"), signed_in("admin"))
    id = created(mo, "Home")
    (stale, tab) = (on_screen(mo, id), mo.open_tab("/showcases"))
    tab.click("Delete Home")
    give_name(admin, id, "Front page")
    wait(2s)
    tab.click("Delete it")

    change = Edit.of(Naming { name: "Home" }, Naming { name: "Start" })
    expect mo.send(Server.showcases.rename(id, change)) fails e and e.code == "changed_elsewhere"
    expect mo.send(Server.showcases.delete(stale)) fails e and e.message == has_changed
    expect names(mo) == ["Front page"]
  })
}
