// What everyone at the station can read about its categories.
import server/backend { User }
import ./state { State }

pub data Listed { key id: Text, name: Text }

export query list(_user: User, db: State) -> List<Listed> {
  db.categories.all().map(row => Listed { id: row.key(), name: row.value().name })
}
