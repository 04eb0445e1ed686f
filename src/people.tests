import test_tabs { open_tab }
import server/scenarios { TestClient, anonymous, checkpoint }
import ./account { mailed_code, signed_in }
import ./main { play }
import ./people
import ./reset
import ./roles { Role }

// Returns someone whom the admin has invited, and their account's id.
pub fn invited(name: Str, role: Role = :student) -> (TestClient, Text) {
  (admin, since) = (signed_in("admin"), checkpoint())
  admin.send(Server.people.invite(name, "{name.lower_ascii()}@example.com", role))
  anonymous().send(Server.reset.set_password(mailed_code(name, since), "a-password"))
  (signed_in(name), id_of(admin, name))
}

fn id_of(staff: TestClient, name: Str) -> Text {
  everyone = staff.send(Server.people.list())
  copy (everyone.first_where(it => it.email == "{name.lower_ascii()}@example.com")
    else panic("not listed")).id
}

test "an admin invites an instructor, demotes them, and disables them" with scenarios, test_tabs {
  play(() => {
    (office, since) = (signed_in("admin").open_tab("/account"), checkpoint())
    office.click("People")
    office.type("Their name", "ann")
    office.type("Their email", "ann@example.com")
    office.type("Their role", "instructor")
    office.click("Invite")
    anonymous().send(Server.reset.set_password(mailed_code("ann", since), "a-password"))

    ann = signed_in("ann")
    expect ann.send(Server.people.list()).size == 2
    office.click("Change ann@example.com")
    office.click("Make student")
    expect ann.send(Server.people.list()) fails e and e.kind is :forbidden
    office.click("Change ann@example.com")
    office.click("Disable")
    expect ann.send(Server.people.list()) fails e and e.kind is :signed_out
  })
}

test "instructors can't give a role, or change their equals or an admin" with scenarios {
  play(() => {
    ((ann, _), _) = (invited("ann", :instructor), invited("bo", :instructor))
    inviting = Server.people.invite("cy", "cy@example.com", :instructor)
    expect ann.send(inviting) fails e and e.kind is :forbidden
    for person in ann.send(Server.people.list()) {
      expect ann.send(Server.people.set_disabled(person.id, true)) fails e and e.kind is :forbidden
    }
  })
}

test "an admin can disable another, even the first, but not themselves" with scenarios {
  play(() => {
    ((ann, ann_id), first) = (invited("ann", :admin), signed_in("admin"))
    ann.send(Server.people.set_disabled(id_of(ann, "admin"), true))
    expect first.send(Server.people.list()) fails e and e.kind is :signed_out
    expect ann.send(Server.people.set_disabled(ann_id, true)) fails e and e.kind is :forbidden
  })
}

test "an instructor can't send again or withdraw an invitation to reception" with scenarios {
  play(() => {
    (admin, (ines, _)) = (signed_in("admin"), invited("ines", :instructor))
    since = checkpoint()
    admin.send(Server.people.invite("Rex", "rex@example.com", :reception))
    code = mailed_code("rex", since)
    for call in [
      Server.people.invite("Rex", "rex@example.com", :student),
      Server.people.withdraw(id_of(admin, "rex")),
    ] {
      expect ines.send(call) fails e and e.kind is :forbidden
    }

    anonymous().send(Server.reset.set_password(code, "a-password"))
    expect signed_in("rex").send(Server.account.me()).role is :reception
  })
}

type Meddling = send_again | send_to_respelled_address | withdraw | disable

test "an admin can change any invitation, and an instructor only a student's"
    with scenarios, test_tabs {
  set_time_limit(120s)
  play(() => {
    (admin, (ines, _)) = (signed_in("admin"), invited("ines", :instructor))
    (role, is_admin) = (Role.all[each(0..Role.all.size)], each(false, true))
    (staff, since) = (if is_admin { copy admin } else { ines }, checkpoint())
    admin.send(Server.people.invite("Rex", "rex@example.com", role))
    (code, id) = (mailed_code("rex", since), id_of(admin, "rex"))
    is_allowed = is_admin or role is :student
    expect staff.open_tab("/people").is_disabled("Change rex@example.com") != is_allowed

    reply = staff.post_call(match Meddling.all[each(0..Meddling.all.size)] {
      :send_again => Server.people.invite("Roy", "rex@example.com", :student)
      :send_to_respelled_address => Server.people.invite("Roy", "Rex@Example.com", :student)
      :withdraw => Server.people.withdraw(id)
      :disable => Server.people.set_disabled(id, true)
    })

    expect reply.status() == if is_allowed { 200 } else { 403 }
    accepting = Server.reset.set_password(code, "a-password")
    if is_allowed {
      expect anonymous().send(accepting) fails e and e.kind is :invalid
    } else {
      anonymous().send(accepting)
      me = signed_in("rex").send(Server.account.me())
      expect me.role == role and me.name == "Rex"
    }
  })
}
