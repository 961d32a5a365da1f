import calls { Edit }
import test_tabs { css, open_tab }
import server/scenarios { TestClient, anonymous, becomes_true, checkpoint, wait }
import ./account { join_by_form, joined, mailed_code, signed_in }
import ./fixtures { Cast, away, circle_with_evenings, holder_at, reserve, stand_in }
import ./mailbox { mail_to }
import ./main { play }
import ./notes
import ./people
import ./reset
import ./roles { Role }

// Returns someone whom the leader has invited, and their account's id.
pub fn invited(name: Str, role: Role = :member) -> (TestClient, Text) {
  (leader, since) = (signed_in("leader"), checkpoint())
  email: Text = "{name.lower_ascii()}@example.com"
  leader.send(Server.people.invite(name, email))
  anonymous().send(Server.reset.set_password(mailed_code(name, since), "a-password"))
  id = id_of(leader, name.lower_ascii())
  if role is :leader { leader.send(Server.people.set_leader(id, true)) }
  (signed_in(name.lower_ascii()), id)
}

pub fn id_of(leader: TestClient, name: Str) -> Text {
  everyone = leader.send(Server.people.list())
  copy (everyone.first_where(it => it.email == "{name}@example.com") else panic("not listed")).id
}

test "a newcomer waits, and their page opens once a leader lets them in" with scenarios, test_tabs {
  play(() => {
    newcomer = open_tab("/text")
    join_by_form(newcomer, "ann")
    expect newcomer.is_visible("The circle's leader hasn't let you in yet.")
    office = signed_in("leader").open_tab("/people")
    expect office.texts(css("nav .waiting")) == ["1"]
    office.click("Let in ann@example.com")
    expect office.count(css("nav .waiting")) == 0
    expect becomes_true(15s, () => newcomer.is_visible("The circle has no text yet."))
    expect not newcomer.is_visible("People")
  })
}

test "a newcomer can be turned away, but a member can't" with scenarios {
  play(() => {
    (leader, stranger, (_, ann_id)) = (signed_in("leader"), joined("mal"), invited("ann"))
    stranger_id = id_of(leader, "mal")
    expect stranger.send(Server.people.let_in(stranger_id)) fails e and e.kind is :forbidden
    expect leader.send(Server.people.set_leader(stranger_id, true)) fails e
      and e.message == "Let them in first."
    leader.send(Server.people.turn_away(stranger_id))
    expect stranger.send(Server.account.me()) fails e and e.kind is :signed_out
    expect leader.send(Server.people.turn_away(ann_id)) fails e
      and e.message == "They've already been let in."
  })
}

test "a leader invites someone, makes them a leader, demotes them, and marks them as left"
    with scenarios, test_tabs {
  play(() => {
    (office, since) = (signed_in("leader").open_tab("/account"), checkpoint())
    office.click("People")
    office.type("Their name", "ann")
    office.type("Their email", "ann@example.com")
    office.click("Invite")
    expect office.has_text(css("tbody"), "Member, invited")
    anonymous().send(Server.reset.set_password(mailed_code("ann", since), "a-password"))

    ann = signed_in("ann")
    office.click("Change ann@example.com")
    office.click("Make a leader")
    expect ann.send(Server.people.list()).size == 2
    office.click("Change ann@example.com")
    office.click("Make an ordinary member")
    expect ann.send(Server.people.list()) fails e and e.kind is :forbidden
    office.click("Change ann@example.com")
    office.click("Has left…")
    office.click("Mark as left")
    expect ann.send(Server.people.list()) fails e and e.kind is :signed_out
  })
}

test "someone who is welcomed back has their notes, but no passage or standing in, and no mail"
    with scenarios, test_tabs {
  set_time_limit(2m)
  play(() => {
    Cast { leader, bo, cy, .. } = circle_with_evenings()
    _ = (reserve(bo, 1), reserve(cy, 21))
    away(bo, 4)
    _ = stand_in(cy, 4, 1)
    _ = cy.send(Server.notes.save(1, 21, Edit.of("", "A people proud in war")))
    (office, since) = (leader.open_tab("/people"), checkpoint())
    office.click("Change cy@example.com")
    office.click("Has left…")
    office.click("Mark as left")
    office.click("Change cy@example.com")
    office.click("Welcome back")

    tab = signed_in("cy").open_tab("/")
    expect tab.is_visible("You have no lines coming up.") and tab.count(css(".standing-in")) == 0
    expect tab.texts(css(".order li:has(.badge) .numbers")) == ["1–5"]
    expect tab.texts(css(".order .badge")) == ["Away"] and holder_at(bo, 21) == ""
    tab.visit("/text/1/21")
    expect tab.value("Your notes") == "A people proud in war"
    expect mail_to("cy", since).is_empty()
  })
}

test "a leader can disable another, even the first, but not themselves" with scenarios {
  play(() => {
    ((ann, ann_id), first) = (invited("ann", :leader), signed_in("leader"))
    ann.send(Server.people.set_disabled(id_of(ann, "leader"), true))
    expect first.send(Server.people.list()) fails e and e.kind is :signed_out
    expect ann.send(Server.people.set_disabled(ann_id, true)) fails e and e.kind is :forbidden
    expect ann.send(Server.people.set_leader(ann_id, false)) fails e and e.kind is :forbidden
  })
}

test "someone who is invited again keeps the role that they've been given" with scenarios {
  play(() => {
    leader = signed_in("leader")
    leader.send(Server.people.invite("Dan", "dan@example.com"))
    leader.send(Server.people.set_leader(id_of(leader, "dan"), true))
    wait(20s)
    expect invited("Dan").0.send(Server.account.me()).is_leader
  })
}

type Change = invite | withdraw | let_in | turn_away | set_leader(Bool) | set_disabled(Bool)
type Changes = List<Change> where 4 <= it.size <= 12

fn dan_in(leader: TestClient) -> Person? {
  leader.send(Server.people.list()).first_where(it => it.email == "dan@example.com")
}

test "a role only changes when a leader asks for just that" (has_joined: Bool, changes: Changes)
    with scenarios {
  set_time_limit(2m)
  play(() => {
    leader = signed_in("leader")
    if has_joined { _ = joined("dan") }
    for change in changes {
      before = dan_in(leader)
      id = before?.id else "nobody"
      reply = match change {
        :invite => leader.post_call(Server.people.invite("Dan", "dan@example.com"))
        :withdraw => leader.post_call(Server.people.withdraw(id))
        :let_in => leader.post_call(Server.people.let_in(id))
        :turn_away => leader.post_call(Server.people.turn_away(id))
        :set_leader(is_leader) => leader.post_call(Server.people.set_leader(id, is_leader))
        :set_disabled(has_left) => leader.post_call(Server.people.set_disabled(id, has_left))
      }

      expect reply.status() < 500
      expected: Role? = match (change, before?.role) {
        (_, was) if reply.status() != 200 => was
        (:invite, none) | (:let_in, some(:waiting)) | (:set_leader(false), _) => Role.member
        (:set_leader(true), _) => Role.leader
        (:withdraw | :turn_away, _) => none
        (_, was) => was
      }

      expect dan_in(leader)?.role == expected
    }
  })
}
