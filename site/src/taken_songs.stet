// Says which other categories have the songs that a change adds.
import ../../share/holders { Holder, Holders, Taken }
import ../../src/categories { Category }

pub fn holders_among(listed: [Category]) -> Holders {
  var found = Holders()
  for category in listed {
    if category.ends is not none { continue }
    found.add(Holder { id: category.id, name: category.label.name }, category.rotation.songs)
  }

  found
}

pub view TakenSongs(taken: List<Taken>) {
  if not taken.is_empty() {
    <div class="alert warning taken-songs" role="status">
      <div>
        for i, one in taken key i { <p class="written"><strong>{one.text()}</strong></p> }
        <p>
          "A song belongs to one category at most, so this change has to drop it there too, or else wait until its drop is approved or its category is retired. It won't need revising then."
        </p>
      </div>
    </div>
  }
}
