// Every change that has been proposed.
import fields
import extra/data_table { DataTable, FilterOption }
import widgets/relative_time { RelativeTime }
import ../../src/reviews { Batch, Summary }
import ../../src/state { Status }
import ./change_list { proposal_text }
import ./layout { Shell }
import ./open_changes { OutlookBadge, outlook_text }
import ./tags { CategoryTags, StatusBadge, status_text }

// `songs` isn't shown, but lets a search find any song in a long change.
data Row {
  number: Int,
  change: Text,
  songs: Text,
  category: List<Text>,
  author: Text,
  status: Status,
  outlook: Text,
  updated: Moment,
}

Row is fields.Fields

fn row_of(summary: Summary) -> Row {
  Row {
    number: summary.number,
    change: proposal_text(summary.parts),
    songs: summary.parts
      .flat_map(part => part.change.adds + part.change.drops)
      .map(song => song.label())
      .join(" "),
    category: summary.labels.values().map(label => label.name),
    author: summary.author,
    status: summary.status,
    outlook: outlook_text(summary),
    updated: summary.updated,
  }
}

view ChangesScreen(through: Int? = none) at "/changes" in Shell {
  live batch = await Server.reviews.all(through)
  live summaries = @batch.summaries
  live by_number = Map.of(@summaries, summary => (summary.number, summary))
  live statuses =
    Status.all.map(status => FilterOption { value: status.name, label: status_text(status) })
  live columns = [
    data_table.column("number", "No.", width: 72, numeric: true),
    data_table.column("change", "Change", also_shows: ["songs"]),
    data_table.column("category", "Category", filter: true),
    data_table.column("author", "Scheduler", filter: true),
    data_table.column("status", "Status", filter: true, options: @statuses),
    data_table.column("outlook", "Projection"),
    data_table.column("updated", "Updated", searchable: false),
  ]
  live table =
    data_table.table(@summaries.map(summary => row_of(summary)), row => "{row.number}", @columns)

  <title>"Changes"</title>
  <header>
    <hgroup>
      <h1>"Changes"</h1>
      <p>"Every addition and drop that has been proposed. To propose one, open its category."</p>
    </hgroup>
  </header>
  if through is not none or @batch.left_out > 0 { <BatchLinks batch={@batch} through={through}/> }
  <DataTable table={@table} label="Changes" empty="Nothing has been proposed yet.">
    view cell(row, field) {
      summary = @by_number.get(row.number) else return
      match field {
        "change" => <a class="row-link" href="/changes/{row.number}">{row.change}</a>
        "category" => <CategoryTags labels={summary.labels}/>
        "status" => <StatusBadge status={row.status}/>
        "outlook" => <OutlookBadge summary={summary}/>
        "updated" => <RelativeTime at={row.updated} is_past={true}/>
        else => "{@table.cell_text(row, field)}"
      }
    }
  </DataTable>
}

view BatchLinks(batch: Batch, through: Int?) {
  <p class="row muted">
    if batch.summaries.last() is some(oldest) and batch.summaries.first() is some(newest) {
      <span>"This list and its search cover changes {oldest.number} to {newest.number}."</span>
      if batch.left_out > 0 {
        <a href="/changes?through={oldest.number - 1}">"Earlier changes"</a>
      }
    }
    if through is not none { <a href="/changes">"Latest changes"</a> }
  </p>
}
