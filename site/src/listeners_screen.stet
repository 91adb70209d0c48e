// The group's table of who has listened, and how well.
import icons { Icon }
import extra/data_table
import ../../src/listeners
import ./layout { MemberLayout }

view ListenersScreen() at "/listeners" in MemberLayout {
  live everyone = await Server.listeners.all()
  live columns = [
    data_table.column("name", "Member"),
    data_table.column("disputes", "Disputes", numeric: true),
    data_table.column("accepted", "Summaries accepted", numeric: true),
    data_table.column("first_tries", "At the first try", numeric: true),
    data_table.column("marks", "Marked helpful", numeric: true),
    data_table.column("rulings", "Rulings given", numeric: true),
  ]
  live table = data_table.table(@everyone, it => it.name, @columns, default_sort: "name")

  <title>"Listeners"</title>
  <main class="flow">
    <hgroup>
      <h1>"Listeners"</h1>
      <p>
        "Nobody keeps score of who won. This counts how often each member understood the other side."
      </p>
    </hgroup>
    if @everyone.is_empty() {
      <div class="empty">
        <Icon name={icons.ear}/><p>"Members appear here once they've taken a side."</p>
      </div>
    } else {
      <data_table.Table table={@table} label="Listeners"/>
      <data_table.Footer table={@table}/>
    }
  </main>
}
