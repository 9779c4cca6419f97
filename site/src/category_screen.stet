// One category, with its next two weeks.
import ../../src/account
import ../../src/categories
import ../../src/history
import ../../src/reviews
import ../../src/station
import ./bring_back { BringBack }
import ./findings { Findings, Waiver }
import ./history_list { HistoryList }
import ./layout { Shell }
import ./open_changes { OpenChanges }
import ./outlook { Outlook }
import ./projection { Projection }
import ./tags { BackLink }
import ./wording { day_name, slots_text }

view CategoryScreen(id: Text) at "/categories/{id}" in Shell {
  live category = await Server.categories.one(id)
  live entries = await Server.history.of_category(id)
  live open = await Server.reviews.open(id)
  live me = await Server.account.me()
  live about = await Server.station.about()

  <title>{@category.label.name}</title>
  <header>
    <hgroup>
      <BackLink href="/">"Overview"</BackLink>
      <h1>{@category.label.name}</h1>
      <p>{slots_text(@category.rotation.slots)}</p>
    </hgroup>
    if @category.ends is not some(stopped) {
      <Buttons id={id} me={@me}/>
    } else if @me.may.has(:run_station) {
      <BringBack category={@category} stopped={stopped} starts={@about.next_start}/>
    }
  </header>
  if @category.ends is some(ends) {
    <p class="alert">"This category has been retired. It doesn't play from {day_name(ends)}."</p>
  } else {
    <Findings slots={@category.rotation.slots} size={@category.rotation.songs.size}/>
    if @category.waiver is some(waiver) { <Waiver text={waiver}/> }
    <OpenChanges open={@open}/>
    <Outlook projection={Projection(@category.rotation, @about.next_start)}/>
  }
  <h2>"History"</h2>
  <HistoryList entries={@entries}/>
}

view Buttons(id: Str, me: account.Me) {
  if me.may.has(:run_station) {
    <a class="button" href="/categories/{id}/settings">"Settings"</a>
  }
  if me.may.has(:propose) {
    <a class="button primary" href="/categories/{id}/change">"Propose a change"</a>
  } else {
    <a class="button" href="/categories/{id}/change">"Try a change"</a>
  }
}
