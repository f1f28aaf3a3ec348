// The whole circle's likely turns, and the past ones that they follow from.
import avatar { Avatar }
import locale
import time { YearMonth }
import extra/data_table
import ../../src/turns { Coming, LastTurns, ListedAction }
import ./layout { Shell }
import ./my_turns { MyTurns }
import ./words { month_and_year }

view TurnsScreen() at "/turns" in Shell {
  live mine = await Server.turns.mine()
  live coming = await Server.turns.coming()
  live past = await Server.turns.past()
  live by_hosts = await Server.turns.by_hosts()

  <title>"Turns"</title>
  <hgroup>
    <h1>"Turns"</h1>
    <p>
      "Each step goes to whoever has gone longest without it, and nobody takes two in one round."
    </p>
  </hgroup>
  <MyTurns turns={@mine}/>
  <section>
    <hgroup>
      <h2>"The year ahead"</h2>
      <p>"This will shift if someone joins, passes or takes a break, or if a month is skipped."</p>
    </hgroup>
    <ComingTable rounds={@coming}/>
  </section>
  <section>
    <hgroup>
      <h2>"When everyone last had each step"</h2>
      <p>"Anyone who has never had a step is at the front of its line."</p>
    </hgroup>
    <PastTable members={@past}/>
  </section>
  <section>
    <hgroup>
      <h2>"What hosts have changed"</h2>
      <p>"Each of these can move someone's turn, and none can be taken off this list."</p>
    </hgroup>
    <ActionTable actions={@by_hosts}/>
  </section>
}

view ComingTable(rounds: List<Coming>) {
  live columns = [
    data_table.column("month", "Month", sortable: false),
    data_table.column("offer", "Offers five", sortable: false),
    data_table.column("cut", "Cuts to three", sortable: false),
    data_table.column("pick", "Picks one", sortable: false),
  ]
  live table = data_table.table(rounds, round => "{round.month}", @columns)

  <data_table.Table
    class="coming"
    table={@table}
    label="The year ahead"
    empty="A round needs three members who aren't on a break."
  >
    view cell(round, field) {
      if field == "month" {
        "{month_and_year(round.month)}"
      } else if round.mine?.name == field {
        <span class="badge primary">"You"</span>
      } else {
        "{@table.cell_text(round, field)}"
      }
    }
  </data_table.Table>
}

view PastTable(members: List<LastTurns>) {
  live columns = [
    data_table.column("name", "Member"),
    data_table.column("offer", "Last offered"),
    data_table.column("cut", "Last cut"),
    data_table.column("pick", "Last picked"),
  ]
  live table = data_table.table(members, member => member.id, @columns, default_sort: "name")

  <data_table.Table class="past" table={@table} label="Past turns">
    view cell(member, field) {
      match field {
        "offer" => <Last month={member.offer}/>
        "cut" => <Last month={member.cut}/>
        "pick" => <Last month={member.pick}/>
        else => <span class="person">
          <Avatar name={member.name}/>
          <span class="name">{member.name}</span>
          if member.is_on_break { <span class="badge">"On a break"</span> }
        </span>
      }
    }
  </data_table.Table>
  if @table.page_count > 1 { <data_table.Footer table={@table}/> }
}

view ActionTable(actions: List<ListedAction>) {
  live columns = [
    data_table.column("what", "What", sortable: false, cell_class: "wrap"),
    data_table.column("at", "When", sortable: false),
  ]
  live table = data_table.table(actions, listed => "{listed.number}", @columns)

  <data_table.Table class="by-hosts" table={@table} label="Changes by hosts" empty="Nothing yet.">
    view cell(listed, field) {
      if field == "what" { "{listed.what}" } else { "{locale.date_time(listed.at)}" }
    }
  </data_table.Table>
  if @table.page_count > 1 { <data_table.Footer table={@table}/> }
}

view Last(month: YearMonth?) {
  if month is some(last) { "{month_and_year(last)}" } else { <span class="muted">"Never"</span> }
}
