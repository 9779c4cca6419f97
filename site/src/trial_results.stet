// What the workbench shows of a proposal's trials: what's in its way, and its charts.
import ../../share/parts { Part }
import ../../share/rotation { max_songs }
import ../../src/categories { Category }
import ./comparison { CategoryComparison }
import ./findings { Findings }
import ./taken_songs { TakenSongs, holders_among }
import ./trials { Trial }

// `begun` has the parts that aren't empty. `is_cut` says that a merge has left some songs out.
pub view Warnings(listed: List<Category>, begun: List<Part>, problems: List<Text>, is_cut: Bool) {
  live holders = holders_among(listed)

  if is_cut {
    <p class="alert warning" role="status">
      "With the revision from your other device, a category would have over {max_songs} additions or drops, so the earliest are left out here."
    </p>
  }
  for problem in problems { <p class="alert danger" role="status">{problem}</p> }
  if problems.is_empty() { <TakenSongs taken={@holders.holding_up(begun)}/> }
}

// Until something has been entered, it describes the `chosen` category as it is.
pub view Projections(trials: List<Trial>, chosen: Trial) {
  if trials.all(trial => trial.effect is none) {
    <Findings slots={chosen.category.rotation.slots} size={chosen.category.rotation.songs.size}/>
    <p class="empty">"Add or drop a song, and the next two weeks are charted here."</p>
  }
  for trial in trials {
    if trial.effect is :projected(after) {
      <CategoryComparison
        label={if trials.size > 1 { trial.category.label } else { none }}
        before={trial.category.rotation}
        after={after}
      />
    }
  }
}
