// Refuses a write that has a query.
import error
import server/http

// Every request comes through here. A write that ignored its query would save `?preview=true`.
pub data NoQueryOnWrites {}

pub NoQueryOnWrites is http.Order<Text> {
  fn answer(self, edit arrived: http.Arrived<Text>, steps: http.OrderSteps<Text>) -> http.Response {
    if arrived.request().method is "POST" | "PUT" | "DELETE"
        and arrived.request().target().has('?') {
      arrived.require_caller()
      fail error.bad_request("this route takes no query, and a change's `preview` goes in the body")
    }

    arrived.require_path()
    route = arrived.require_route()
    arrived.run(steps, route)
  }
}
