// The changes that are still in hand, for the overview and for each category.
import widgets/relative_time { RelativeTime }
import ../../src/reviews { Batch, Summary }
import ./change_list { proposal_text }
import ./findings { VerdictBadge }
import ./tags { CategoryTags }

pub view OpenChanges(open: Batch) {
  live returned = open.summaries.filter(it => it.status is :returned)
  live waiting = open.summaries.filter(it => it.status is :waiting)

  <ChangeGroup title="Returned to you" changes={@returned}/>
  <ChangeGroup title="Waiting for the director" changes={@waiting}/>
  if open.left_out > 0 {
    <p><a href="/changes">"Find {open.left_out} more under Changes"</a></p>
  }
}

view ChangeGroup(title: Str, changes: List<Summary>) {
  if not changes.is_empty() {
    <section class="card queue" aria-label={title}>
      <h2>{title}</h2>
      <ul class="list">
        for summary in changes {
          <li>
            <div>
              <a href="/changes/{summary.number}">{proposal_text(summary.parts)}</a>
              <small>
                <CategoryTags labels={summary.labels}/>
                " · {summary.author} · "
                <RelativeTime at={summary.updated} is_past={true}/>
              </small>
            </div>
            <OutlookBadge summary={summary}/>
          </li>
        }
      </ul>
    </section>
  }
}

pub fn outlook_text(summary: Summary) -> Text {
  if summary.status is :withdrawn { return "" }
  if summary.is_stale {
    "Needs a fresh projection"
  } else if summary.taken.first() is some(taken) {
    "A song is in {taken.holder}"
  } else {
    summary.verdict?.label else "No longer fits"
  }
}

pub view OutlookBadge(summary: Summary) {
  if not summary.is_stale and summary.taken.is_empty() and summary.verdict is some(verdict) {
    <VerdictBadge verdict={verdict}/>
  } else if summary.status is not :withdrawn {
    <span class="badge">{outlook_text(summary)}</span>
  }
}
