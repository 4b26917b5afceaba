// What becomes of the invitations that are waiting when an admin is disabled or demoted.
import test_tabs { BrowserTab, css }
import server/scenarios { TestClient, anonymous, checkpoint, wait }
import ./account { mailed_code, signed_in }
import ./helpers { quartet }
import ./main { play }
import ./people { id_of, invited }
import ./reset
import ./roles { Role }

with scenarios, test_tabs

// Returns the code in their link.
fn invite(sender: TestClient, name: Str, role: Role) -> Text {
  since = checkpoint()
  sender.send(Server.people.invite(name, "{name.lower_ascii()}@example.com", role))
  mailed_code(name, since)
}

fn link_works(code: Str) -> Bool {
  status = anonymous().post_call(Server.reset.set_password(code, "a-password")).status()
  expect status is 200 | 403
  status == 200
}

fn manage(office: BrowserTab, name: Str, choice: Str) {
  office.click("Manage {name}@example.com")
  office.click(choice)
  if choice == "Disable" { office.click("Disable them") }
}

fn listed(office: BrowserTab) -> Text { office.texts(css(".list strong")).join(" ") }

fn withdrawn(office: BrowserTab) -> List<Text> { office.texts(css(".withdrawn li")) }

test "disabling or demoting an admin withdraws the invitations for organizers and admins" {
  choice = each("Disable", "Make organizer", "Make member")
  play(() => {
    (admin, (eve, _)) = (signed_in("admin"), invited("eve", :admin))
    (spare, gil) = (invite(eve, "Spare", :admin), invite(eve, "Gil", :member))
    flo = invite(admin, "Flo", :organizer)
    office = admin.open_tab("/people")
    manage(office, "eve", choice)
    expect not link_works(spare) and not link_works(flo)
    expect listed(office) == "Admin eve Gil"

    // The page goes on saying so, for as long as it takes to send them again.
    wait(1m)
    expect office.has_text(css(".withdrawn"), "These invitations were withdrawn")
    expect withdrawn(office)
      == ["Spare (spare@example.com), as admin", "Flo (flo@example.com), as organizer"]
    expect link_works(gil) and link_works(invite(admin, "Flo", :organizer))
  })
}

test "changing someone who is only invited, or who isn't an admin, withdraws nothing" {
  play(() => {
    _ = quartet()
    admin = signed_in("admin")
    (flo, hal) = (invite(admin, "Flo", :admin), invite(admin, "Hal", :admin))
    office = admin.open_tab("/people")
    manage(office, "flo", "Make organizer")
    admin.send(Server.people.set_disabled(id_of(admin, "Cy"), true))
    expect office.count(css(".withdrawn")) == 0
    expect link_works(flo) and link_works(hal)
  })
}
