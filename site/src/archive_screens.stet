// The list of every round, and the screen for one of them.
import extra/data_table
import ../../src/archive
import ../../src/rounds
import ./layout { Shell }
import ./round_view { RoundView }
import ./words { month_and_year }

view ArchiveScreen() at "/archive" in Shell {
  live entries = await Server.archive.list()
  live columns = [
    data_table.column("month", "Month"),
    data_table.column("prompt", "Prompt", sortable: false, cell_class: "wrap", also_shows: [
      "themes",
    ]),
    data_table.column("stories", "Stories"),
  ]
  live table = data_table.table(@entries, entry => "{entry.number}", @columns)

  <title>"Archive"</title>
  <header>
    <hgroup>
      <h1>"Archive"</h1>
      <p>"Every prompt that the circle has chosen, and the ones that got away."</p>
    </hgroup>
    <data_table.Search table={@table} label="Search prompts and themes"/>
  </header>
  <data_table.Table class="archive" table={@table} label="Rounds" empty="There are no rounds yet.">
    view cell(entry, field) {
      if field == "month" {
        <a class="row-link" href="/archive/{entry.number}">{month_and_year(entry.month)}</a>
      } else if field == "stories" {
        if not entry.prompt.is_empty() { "{entry.stories}" }
      } else if entry.prompt.is_empty() {
        <span class="muted">
          if entry.is_called_off { "Called off" } else { "Being chosen" }
        </span>
      } else {
        <div><q>{entry.prompt}</q> <small class="muted">{entry.themes}</small></div>
      }
    }
  </data_table.Table>
  if @table.page_count > 1 { <data_table.Footer table={@table}/> }
}

view RoundScreen(number: Int) at "/archive/{number}" in Shell {
  live board = await Server.rounds.one(number)

  <title>{month_and_year(@board.month)}</title>
  <RoundView board={@board}/>
}
