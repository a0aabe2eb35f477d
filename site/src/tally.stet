// What came first on the papers that have been graded so far.
import ../../share/pile { Pile }

pub view Tally(pile: Pile, on.clear) {
  live rows = pile.tally
    .map((ids, count) => (copy ids, label(pile, ids), count))
    .sorted_by(((_, names, count)) => (-count, names[..]))

  <div class="card stack tally">
    <div class="row">
      <h2>"{pile.finished.with_noun("paper", "papers")} so far"</h2>
      <button class="ghost small end" on.click={on.clear()}>"Start a new count"</button>
    </div>
    if @rows.is_empty() {
      <p class="muted">"None has pointed to a misunderstanding in the guide."</p>
    }
    <ul>
      for (ids, names, count) in @rows key ids {
        <li>
          <span>{names}</span>
          <meter aria-hidden="true" max={pile.finished} value={count}></meter>
          <strong class="number">{count}</strong>
        </li>
      }
    </ul>
    <small class="muted">
      "This counts what came first on each paper. It's gone when you close or reload the page."
    </small>
  </div>
}

fn label(pile: Pile, ids: [Text]) -> Text {
  ids.map(id => copy pile.names[id]).sorted().join(" or ")
}
