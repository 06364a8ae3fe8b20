import test_tabs { open_tab }
import server/scenarios { TestClient, anonymous, checkpoint }
import ./account { mailed_code, signed_in }
import ./main { play }
import ./people
import ./reset
import ./roles { Role }
import ./scenes { regular, volunteer }

// Returns someone whom the admin has invited, and their account's id.
pub fn invited(name: Str, role: Role = :member) -> (TestClient, Text) {
  (admin, since) = (signed_in("admin"), checkpoint())
  admin.send(Server.people.invite(name, "{name}@example.com", role))
  anonymous().send(Server.reset.set_password(mailed_code(name, since), "a-password"))
  (signed_in(name), id_of(admin, name))
}

fn id_of(staff: TestClient, name: Str) -> Text {
  everyone = staff.send(Server.people.list())
  copy (everyone.first_where(it => it.email == "{name}@example.com") else panic("not listed")).id
}

test "a coordinator invites a volunteer, demotes them, and disables them"
    with scenarios, test_tabs {
  play(() => {
    (office, since) = (signed_in("admin").open_tab("/kitchen"), checkpoint())
    office.click("People")
    office.click("Invite someone")
    office.type("Their name", "ann")
    office.type("Their email", "ann@example.com")
    office.type("Their role", "Volunteer")
    office.click("Invite")
    anonymous().send(Server.reset.set_password(mailed_code("ann", since), "a-password"))

    ann = signed_in("ann")
    expect ann.send(Server.people.list()).size == 2
    office.click("Actions: ann@example.com")
    office.click("Make a member")
    expect ann.send(Server.people.list()) fails e and e.kind is :forbidden
    office.click("Actions: ann@example.com")
    office.click("Disable")
    expect ann.send(Server.people.list()) fails e and e.kind is :signed_out
  })
}

test "a volunteer can't give a role, or change their equals or a coordinator" with scenarios {
  play(() => {
    ((ann, _), _) = (invited("ann", :volunteer), invited("bo", :volunteer))
    inviting = Server.people.invite("cy", "cy@example.com", :volunteer)
    expect ann.send(inviting) fails e and e.kind is :forbidden
    for listed in ann.send(Server.people.list()) {
      expect ann.send(Server.people.set_disabled(listed.id, true)) fails e and e.kind is :forbidden
    }
  })
}

test "a volunteer who reads Korean is refused in Korean" with scenarios, test_tabs {
  play(() => {
    signed_in("admin").send(Server.people.invite("cy", "cy@example.com", :coordinator))
    tab = volunteer().client.open_tab("/kitchen/people")
    tab.click("Korean")
    tab.click("교우 초대")
    tab.type("이름", "cy")
    tab.type("이메일", "cy@example.com")
    tab.click("초대하기")
    expect tab.is_visible("권한이 없습니다.")
  })
}

test "a coordinator can disable another, even the first, but not themselves" with scenarios {
  play(() => {
    ((ann, ann_id), first) = (invited("ann", :coordinator), signed_in("admin"))
    ann.send(Server.people.set_disabled(id_of(ann, "admin"), true))
    expect first.send(Server.people.list()) fails e and e.kind is :signed_out
    expect ann.send(Server.people.set_disabled(ann_id, true)) fails e and e.kind is :forbidden
  })
}

test "nothing is cooked for someone while they're disabled" with scenarios {
  play(() => {
    (cook, ann, _) = (volunteer(), regular("ann"), regular("bo"))
    cook.client.send(Server.people.set_disabled(ann.id, true))
    expect cook.cooked() == [1, 0]
    cook.client.send(Server.people.set_disabled(ann.id, false))
    expect cook.cooked() == [2, 0]
  })
}
