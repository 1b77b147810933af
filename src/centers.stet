// Planners keep the list of the region's dispatch centers.
import json { Json }
import server/db { Tx }
import server/http
import server/verbs { Verbs }
import ./access { Planner }
import ./names { Code, Name }

pub fn add_routes(edit router: http.Router<Text>) {
  router.change("PUT /centers/:code", put_center)
}

data Naming is Json { name: Name }

// Adds a center, or renames it.
fn put_center(planner: Planner, edit tx: Tx, code: Code, naming: Naming) {
  tx.execute("""
    insert into {access.editable_centers(planner)} (code, name) values ({code}, {naming.name})
    on conflict (code) do update set name = excluded.name
    """)
}
