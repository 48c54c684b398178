// The routes for plates. A plate is registered before its files, since its shape decides which
// wells exist and where a rotation takes each one.
import error
import json { Json }
import server/http { Created, Reply, Request, Response, SignedIn }
import server/verbs { Verbs }
import ./access { Technician }
import ./grid { ColumnCount, Grid, RowCount }
import ./names { Name }
import ./paging { Page, PageSize }
import ./state { database }

pub fn add_routes(edit router: http.Router<Text>) {
  router.write("POST /plates", register)
  router.read("GET /plates", list)
}

data Plate is Json { name: Name, rows: RowCount, columns: ColumnCount }

fn register(technician: Technician, request: Request, plate: Plate) -> Response {
  database.write(request, technician.caller, (state, _) => {
    if state.plates.has(plate.name) { fail error.conflict("A plate has that name.", code: "taken") }
    state.plates.insert(plate.name, Grid { rows: plate.rows, columns: plate.columns })
    Created(plate).respond()
  })
}

data Wanted is http.Query { from: Text = "", limit: PageSize = paging.usual_size }

fn list(_: SignedIn<Text>, request: Request, wanted: Wanted) -> Page<Plate> {
  database.read(request, state => {
    paging.reply(state.plates.all().page(wanted.from, wanted.limit, (key, shape) => {
      name = Name.of(key) else panic("a plate is only stored under a Name")
      Plate { name, rows: shape.rows, columns: shape.columns }
    }))
  })
}
