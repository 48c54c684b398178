// The routes for plates. A plate is registered before its files, since its shape decides which
// wells exist and where a rotation takes each one.
import error
import json { Json }
import server/http { Created, Reply, Request, Response, SignedIn }
import server/verbs { Verbs }
import ./grid { ColumnCount, Grid, RowCount }
import ./names { Name }
import ./state { database }

pub fn add_routes(edit router: http.Router<Text>) { router.write("POST /plates", register) }

data Plate is Json { name: Name, rows: RowCount, columns: ColumnCount }

fn register(caller: SignedIn<Text>, request: Request, plate: Plate) -> Response {
  database.write(request, caller, (state, _) => {
    if state.plates.has(plate.name) { fail error.conflict("A plate has that name.", code: "taken") }
    state.plates.insert(plate.name, Grid { rows: plate.rows, columns: plate.columns })
    Created(plate).respond()
  })
}
