// The leaders' list of accounts. For anyone else the query is refused, and they get the error page.
import avatar { Avatar }
import fields
import icons { Icon }
import extra/data_table
import widgets/dialog
import widgets/menus
import widgets/toasts
import ../../src/people { Person }
import ./layout { Field, Shell }

view PeopleScreen() at "/people" in Shell {
  live everyone = await Server.people.list()
  live waiting = @everyone.filter(person => person.role is :waiting)

  <title>"People"</title>
  <header>
    <hgroup>
      <h1>"People"</h1>
      <p>"Invite someone, or give them this site's address and let them in once they've joined."</p>
    </hgroup>
  </header>
  <div class="with-aside">
    <div class="stack">
      if not @waiting.is_empty() {
        <div class="card stack">
          <h2>"Waiting to be let in"</h2>
          <ul class="list">
            for person in @waiting { <Newcomer person={person}/> }
          </ul>
        </div>
      }
      <Roster people={@everyone.filter(person => person.role is not :waiting)}/>
    </div>
    <InviteForm/>
  </div>
}

view Newcomer(person: Person) {
  <li tabindex="-1">
    <Avatar name={person.name}/>
    <div>{person.name} <small>{person.email}</small></div>
    <span class="row end">
      <button
        class="ghost"
        aria-label="Turn away {person.email}"
        on.click={await Server.people.turn_away(person.id)}
      >
        "Turn away"
      </button>
      <button
        class="primary"
        aria-label="Let in {person.email}"
        on.click={await Server.people.let_in(person.id)}
      >
        "Let in"
      </button>
    </span>
  </li>
}

data RosterRow { id: Text, name: Text, email: Text, standing: Text }

RosterRow is fields.Fields

fn roster_row(person: Person) -> RosterRow {
  role = if person.role is :leader { "Leader" } else { "Member" }
  standing: Text = if person.is_disabled {
    "Has left"
  } else if person.is_invited {
    "{role}, invited"
  } else {
    role
  }

  RosterRow { id: person.id, name: person.name, email: person.email, standing }
}

view Roster(people: List<Person>) {
  live columns = [
    data_table.column("name", "Name"),
    data_table.column("email", "Email"),
    data_table.column("standing", "Role"),
    data_table.actions_column("Changes"),
  ]
  live table = data_table.table(
    people.map(roster_row),
    row => row.id,
    @columns,
    default_sort: "name",
    is_paged: false,
  )

  <data_table.Table table={@table} label="The circle">
    view cell(row, field) {
      if field != "actions" {
        "{@table.cell_text(row, field)}"
      } else if people.first_where(it => it.id == row.id) is some(person) and person.may_change {
        <PersonMenu person={person}/>
      }
    }
  </data_table.Table>
}

view PersonMenu(person: Person) {
  action mark_as_left() {
    skip if running

    is_sure = await dialog.confirm(
      "Has {person.name} left the circle?",
      detail: "They'll be signed out, and their unread passages will be free for others.",
      accept: "Mark as left",
      is_destructive: true,
    )
    if is_sure { await Server.people.set_disabled(person.id, true) }
  }

  <menus.Menu class="ghost icon small" aria-label="Change {person.email}">
    view label() { <Icon name={icons.ellipsis}/> }
    if person.role is :leader {
      <menus.MenuItem on.click={await Server.people.set_leader(person.id, false)}>
        "Make an ordinary member"
      </menus.MenuItem>
    } else {
      <menus.MenuItem on.click={await Server.people.set_leader(person.id, true)}>
        "Make a leader"
      </menus.MenuItem>
    }
    if person.is_invited {
      <menus.MenuItem on.click={await Server.people.withdraw(person.id)}>
        "Withdraw the invitation"
      </menus.MenuItem>
    } else if person.is_disabled {
      <menus.MenuItem on.click={await Server.people.set_disabled(person.id, false)}>
        "Welcome back"
      </menus.MenuItem>
    } else {
      <menus.MenuItem on.click={mark_as_left()}>"Has left…"</menus.MenuItem>
    }
  </menus.Menu>
}

view InviteForm() {
  <form
    class="card"
    on.submit={
      await Server.people.invite(form)
      form.reset()
      toasts.show("The invitation is on its way.", kind: :success)
    }
  >
    <h2>"Invite someone"</h2>
    <Field label="Their name" name="name" required autocomplete="off"/>
    <Field label="Their email" name="email" type="email" required autocomplete="off"/>
    <footer><button>"Invite"</button></footer>
  </form>
}
