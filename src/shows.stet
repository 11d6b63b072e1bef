// The routes by which staff store and read shows.
import json { Json }
import sql { Row }
import server/db { Page }
import server/http { Staff }
import server/owned
import server/verbs { Verbs }
import ./access

pub fn add_routes(edit router: http.Router<Text>) { router.read("GET /shows", list_shows) }

data Show is Json, Row { id: Int, title: Text }

fn list_shows(staff: Staff<Text>, paging: owned.Wanted<100>) -> Page<Show> {
  db.page<Show>(access.shows(staff), "id", paging.page())
}
