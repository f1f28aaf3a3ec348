// The hosts' list of accounts. For anyone else the query is refused, and they get the error page.
import avatar { Avatar }
import fields
import icons { Icon }
import locale
import extra/data_table
import widgets/dialog
import widgets/menus
import widgets/toasts
import ../../src/activity { LastActive }
import ../../src/people { Account }
import ../../src/person { Standing }
import ./layout { Field, Shell }

view PeopleScreen() at "/people" in Shell {
  live everyone = await Server.people.list()
  live newcomers = @everyone.filter(account => account.standing is :waiting)

  <title>"People"</title>
  <hgroup>
    <h1>"People"</h1>
    <p>"Invite someone, or give them this site's address and let them in when they ask."</p>
  </hgroup>
  if not @newcomers.is_empty() {
    <div class="card stack">
      <h2>"Asking to join"</h2>
      <ul class="list">
        for account in @newcomers { <NewcomerRow account={account}/> }
      </ul>
    </div>
  }
  <AccountTable accounts={@everyone.filter(account => account.standing is not :waiting)}/>
  <InviteForm/>
}

view NewcomerRow(account: Account) {
  <li class="newcomer">
    <Avatar name={account.name}/>
    <div>{account.name} <small>{account.email}</small></div>
    <span class="row">
      <button
        class="ghost"
        aria-label="Turn {account.name} away"
        on.click={await Server.people.turn_away(account.id)}
      >
        "Turn away"
      </button>
      <button aria-label="Let {account.name} in" on.click={await Server.people.let_in(account.id)}>
        "Let in"
      </button>
    </span>
  </li>
}

// The table puts blanks last whichever way it's sorted, so each row has a time to sort by.
data Row { account: Account, sorts_at: Moment }

Row is fields.Fields

table sorts_at(last: LastActive) -> Moment {
  :never_in => Moment.epoch() - 2ms
  :not_yet  => Moment.epoch() - 1ms
  :at(time) => time
}

view AccountTable(accounts: List<Account>) {
  live columns = [
    data_table.column("account.name", "Name", cell_class: "wrap"),
    data_table.column("account.email", "Email", cell_class: "own-line"),
    data_table.column("account.standing", "Standing"),
    data_table.column("sorts_at", "Last active"),
    data_table.actions_column("Actions"),
  ]
  live rows = accounts.map(account => Row { account, sorts_at: sorts_at(account.last_active) })
  live table =
    data_table.table(@rows, row => row.account.id, @columns, default_sort: "account.name")

  <data_table.Table table={@table} label="People">
    view cell(row, field) {
      account = row.account
      match field {
        "account.name" => <span class="person">
          <Avatar name={account.name}/>
          {account.name}
          if account.is_host { <span class="badge primary">"Host"</span> }
        </span>
        "account.email" => "{account.email}"
        "account.standing" => <span class="status" class.success={account.standing is :active}>
          {standing_label(account.standing)}
        </span>
        "sorts_at" => match account.last_active {
          :never_in => {}
          :not_yet => <span class="muted">"Not yet"</span>
          :at(time) => "{locale.date_time(time)}"
        }
        else => if not account.is_me { <ManageMenu account={account}/> }
      }
    }
  </data_table.Table>
  if @table.page_count > 1 { <data_table.Footer table={@table}/> }
}

table standing_label(standing: Standing) -> Str {
  :invited  => "Invited"
  :waiting  => "Asking to join"
  :active   => "Taking turns"
  :on_break => "On a break"
  :removed  => "Removed"
}

view ManageMenu(account: Account) {
  <menus.Menu class="ghost icon small" aria-label="Manage {account.name}">
    view label() { <Icon name={icons.ellipsis}/> }
    match account.standing {
      :invited => <menus.MenuItem on.click={await Server.people.withdraw(account.id)}>
        "Withdraw invitation"
      </menus.MenuItem>
      :waiting | :removed => <menus.MenuItem on.click={await Server.people.let_in(account.id)}>
        "Let back in"
      </menus.MenuItem>
      :active | :on_break => <MemberItems account={account}/>
    }
  </menus.Menu>
}

view MemberItems(account: Account) {
  live is_on_break = account.standing is :on_break

  <menus.MenuItem on.click={await Server.people.set_break(account.id, not @is_on_break)}>
    if @is_on_break { "End their break" } else { "Start their break" }
  </menus.MenuItem>
  if account.is_host {
    <menus.MenuItem on.click={await Server.people.set_role(account.id, :member)}>
      "Make an ordinary member"
    </menus.MenuItem>
  } else {
    <menus.MenuItem on.click={make_host(account)}>"Make a host"</menus.MenuItem>
  }
  <menus.MenuItem class="danger" on.click={remove(account)}>
    "Remove from the circle"
  </menus.MenuItem>
}

// These two outlive the menu, which closes before they ask.
action make_host(account: Account) {
  skip if running

  detail = "A host can demote or remove any other host, including you."
  if await dialog.confirm("Make {account.name} a host?", detail, accept: "Make host") {
    await Server.people.set_role(account.id, :host)
  }
}

action remove(account: Account) {
  skip if running

  detail = "They'll be signed out. Their list of themes goes on counting for 30 days. Their past turns and stories stay, and you can let them back in."
  if await dialog.confirm(
    "Remove {account.name}?",
    detail,
    accept: "Remove",
    is_destructive: true,
  ) {
    await Server.people.remove(account.id)
  }
}

view InviteForm() {
  <section>
    <h2>"Invite someone"</h2>
    <form
      class="inline-form"
      on.submit={
        await Server.people.invite(form)
        form.reset()
        toasts.show("The invitation is on its way.", kind: :success)
      }
    >
      <Field label="Their pen name" name="name" required autocomplete="off"/>
      <Field label="Their email" name="email" type="email" required autocomplete="off"/>
      <button class="primary">"Send invitation"</button>
    </form>
  </section>
}
