// Campaigns, each of which compares two pitches on one list of prospects.
import server/backend { User }
import ./state { State }

pub data Summary { key id: Text, name: Text }

export query list(_: User, db: State) -> List<Summary> {
  db.campaigns.all().reversed().map(row => Summary { id: row.key(), name: row.value().name })
}
