// The routes for laboratories, which the accreditation body registers.
import json { Json }
import server/http { Created, Request, Response, Staff }
import server/verbs { Verbs }
import ./state { database, Lab, Label }

pub fn add_routes(edit router: http.Router<Text>) { router.write("POST /labs", register) }

data NewLab is Json { name: Label }
data LabView is Json { id: Text, name: Text }

fn register(caller: Staff<Text>, request: Request, new: NewLab) -> Response {
  database.write(request, caller, (state, tx) => {
    id = tx.new_id()
    state.labs.insert(id, Lab { name: new.name })
    Created(LabView { id, name: new.name }).respond()
  })
}
