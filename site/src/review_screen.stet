// One proposed change, with its projection and its history.
import icons { Icon }
import widgets/relative_time { RelativeTime }
import ../../src/decisions
import ../../src/proposals
import ../../src/reviews { Event, Review }
import ../../src/state { Step }
import ./category_lines { CategoryLine, CategoryLines, Standing }
import ./change_list { ChangeList, proposal_text }
import ./comparison { CategoryComparison }
import ./history_list { HistoryList }
import ./layout { Shell }
import ./review_actions { AuthorButtons, DecisionBar }
import ./tags { CategoryTag, StatusBadge, categories_text }
import ./taken_songs { TakenSongs }

view ReviewScreen(number: Int, through: Size? = none) at "/changes/{number}" in Shell {
  live review = await Server.reviews.one(number, through)
  live summary = @review.summary

  <title>"Change {number} to {categories_text(@summary.labels)}"</title>
  <header>
    <hgroup>
      <h1>{proposal_text(@summary.parts)}</h1>
      <p class="row">
        <StatusBadge status={@summary.status}/>
        for id, label in @summary.labels key id {
          <a href="/categories/{id}"><CategoryTag label={label}/></a>
        }
        <span>"Change {number}, by {@summary.author}"</span>
      </p>
    </hgroup>
    <AuthorButtons review={@review}/>
    if @review.may.has(:send_back) { <a class="button" href="#decision">"Go to the decision"</a> }
  </header>
  <OutcomePanel review={@review}/>
  <div class="sides">
    <section class="card stack">
      <h2>"The change"</h2>
      <ChangeList parts={@summary.parts} labels={@summary.labels}/>
    </section>
    <section class="card stack">
      <h2>"So far"</h2>
      if @review.earlier_events > 0 {
        <a href="/changes/{number}?through={@review.earlier_events}">"Earlier steps"</a>
      }
      <ol class="events">
        for i, event in @review.events key i { <EventRow event={event}/> }
      </ol>
      if through is not none { <a href="/changes/{number}">"Latest steps"</a> }
      <form
        class="row"
        on.submit={
          await Server.proposals.comment(number, form)
          form.reset()
        }
      >
        <div>
          <input
            name="text"
            aria-label="Add a comment"
            placeholder="Add a comment"
            autocomplete="off"
            required
          />
        </div>
        <button>"Comment"</button>
      </form>
    </section>
  </div>
  <TakenSongs taken={@summary.taken}/>
  if @review.outcome is :projection(shown) {
    for sides in shown {
      <CategoryComparison
        label={if shown.size > 1 { @summary.labels[sides.category_id] } else { none }}
        before={sides.before}
        after={sides.after}
        waiver={sides.waiver}
      />
    }
  }
  <DecisionBar review={@review}/>
}

// Sums up the projection, or says why there isn't one.
view OutcomePanel(review: Review) {
  match review.outcome {
    :projection(shown) => <CategoryLines>
      for sides in shown {
        <CategoryLine label={review.summary.labels[sides.category_id]} before={sides.before}>
          <Standing rotation={sides.after}/>
        </CategoryLine>
      }
    </CategoryLines>
    :withdrawn => <p class="empty">"This change was withdrawn, so there's nothing to project."</p>
    :unfit(problem) => <p class="alert danger" role="status">
      "This change no longer fits. {problem}"
    </p>
    :needs_refresh(changed) => <section class="card stack overtaken">
      for one in changed {
        <h2>
          <Icon name={icons.history}/>
          "{review.summary.labels[one.category_id].name} has changed since this was projected"
        </h2>
        <HistoryList entries={one.entries}/>
      }
      <p>"That went ahead of it, so you need to see a fresh projection before you approve."</p>
      <p>
        <button class="primary" on.click={await Server.decisions.refresh(review.summary.number)}>
          "Show a fresh projection"
        </button>
      </p>
    </section>
  }
}

table verb(step: Step) -> Str {
  :proposed  => "proposed it"
  :revised   => "revised it"
  :withdrawn => "withdrew it"
  :refreshed => "drew a fresh projection"
  :approved  => "approved it"
  :returned  => "returned it"
  :commented => "commented"
}

view EventRow(event: Event) {
  <li class="step-{event.step.name}">
    <p>
      <span class="step"><strong>{event.name}</strong> " {verb(event.step)}"</span>
      <small class="muted"><RelativeTime at={event.at} is_past={true}/></small>
    </p>
    if event.text is some(text) { <p class="written">{text}</p> }
  </li>
}
