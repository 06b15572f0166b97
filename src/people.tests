import test_tabs { css }
import server/scenarios { TestClient, anonymous, checkpoint }
import ./account { mailed_code, signed_in }
import ./languages { french, spanish }
import ./main { play }
import ./people
import ./reset
import ./roles { Role }

// Returns someone whom the admin has invited, and their account's id.
pub fn invited(name: Str, role: Role = :volunteer) -> (TestClient, Text) {
  (admin, since) = (signed_in("admin"), checkpoint())
  admin.send(Server.people.invite(name, "{name}@example.com", role))
  anonymous().send(Server.reset.set_password(mailed_code(name, since), "a-password"))
  (signed_in(name), id_of(admin, name))
}

pub fn id_of(staff: TestClient, name: Str) -> Text {
  everyone = staff.send(Server.people.list())
  copy (everyone.first_where(it => it.email == "{name}@example.com") else panic("not listed")).id
}

test "an admin invites someone as a coordinator, demotes them, and disables them"
    with scenarios, test_tabs {
  play(() => {
    (office, since) = (signed_in("admin").open_tab("/account"), checkpoint())
    office.click("People")
    office.click("Invite someone")
    office.type("Their name", "ann")
    office.type("Their email", "ann@example.com")
    office.type("Their role", "coordinator")
    office.click("Invite")
    anonymous().send(Server.reset.set_password(mailed_code("ann", since), "a-password"))

    ann = signed_in("ann")
    expect ann.send(Server.people.list()).size == 2
    office.click("Manage ann@example.com")
    office.click("Make volunteer")
    expect ann.send(Server.people.list()) fails e and e.kind is :forbidden
    office.click("Manage ann@example.com")
    office.click("Disable account")
    expect ann.send(Server.people.list()) fails e and e.kind is :signed_out
  })
}

test "coordinators can't give a role, or change their equals or an admin" with scenarios {
  play(() => {
    ((ann, _), _) = (invited("ann", :coordinator), invited("bo", :coordinator))
    inviting = Server.people.invite("cy", "cy@example.com", :coordinator)
    expect ann.send(inviting) fails e and e.kind is :forbidden
    for person in ann.send(Server.people.list()) {
      expect ann.send(Server.people.set_disabled(person.id, true)) fails e and e.kind is :forbidden
    }
  })
}

test "an admin can disable another, even the first, but not themselves" with scenarios {
  play(() => {
    ((ann, ann_id), first) = (invited("ann", :admin), signed_in("admin"))
    ann.send(Server.people.set_disabled(id_of(ann, "admin"), true))
    expect first.send(Server.people.list()) fails e and e.kind is :signed_out
    expect ann.send(Server.people.set_disabled(ann_id, true)) fails e and e.kind is :forbidden
  })
}

fn languages_of(staff: TestClient, id: Str) -> List<Text> {
  staff.send(Server.people.list()).filter(it => it.id == id).flat_map(it => it.languages)
}

test "a coordinator gives a volunteer two languages, and takes one back" with scenarios, test_tabs {
  play(() => {
    ((cora, _), (_, ana_id)) = (invited("cora", :coordinator), invited("ana"))
    for language in [spanish, french] { cora.send(Server.languages.add(language)) }
    tab = cora.open_tab("/people")
    for name in ["Spanish", "French"] {
      tab.type("Languages of ana", name[..3])
      tab.click(css("[role=option]", text: name))
    }

    expect languages_of(cora, ana_id) == ["es", "fr"]
    tab.click("Remove: Spanish")
    expect languages_of(cora, ana_id) == ["fr"]
  })
}

test "only a coordinator assigns, and only a real language to a real person" with scenarios {
  play(() => {
    (admin, (ana, ana_id)) = (signed_in("admin"), invited("ana"))
    admin.send(Server.languages.add(spanish))
    expect ana.send(Server.people.assign(ana_id, "es")) fails e and e.kind is :forbidden
    expect admin.send(Server.people.assign(ana_id, "fr")) fails e
      and e.message == "That language isn't on the list."
    expect admin.send(Server.people.assign("nobody", "es")) fails e
      and e.message == "That person no longer has an account."
    expect languages_of(admin, ana_id) == []
  })
}
