// Refuses a write that has a query, and tells a client why a drill was refused.
import error
import json { Json }
import server/http
import ./rules { Problem, Refusal }

// Every request comes through here. A write that ignored its query would save `?preview=true`.
pub data NoQueryOnWrites {}

pub NoQueryOnWrites is http.Order<Text> {
  fn answer(self, edit arrived: http.Arrived<Text>, steps: http.OrderSteps<Text>) -> http.Response {
    if arrived.request().method is "POST" | "PUT" | "DELETE"
        and arrived.request().target().has('?') {
      arrived.require_caller()
      fail error.bad_request("this route takes no query, and a change's `preview` goes in the body")
    }

    arrived.require_path()
    route = arrived.require_route()
    arrived.run(steps, route)
  }
}

data Report is Json { error: Text, code: Text, problems: List<Problem> }

// An error can't hold a list of ours, so the reply's body travels to `respond` as an attachment.
pub fn to_error(refusal: Refusal) -> error.Error {
  report = Report {
    error: "the drill would break a rule, so nothing was changed",
    code: "refused",
    problems: refusal.problems,
  }

  error.with_attachment(error.new(422, code: "refused"), "report", json.encode(report).into_bytes())
}

pub fn respond(request: http.Request, failure: error.Error) -> http.Response {
  [("report", body)] = failure.attachments() else return http.json_errors(request, failure)
  http.json(failure.status, body.utf8() else panic("JSON is UTF-8"))
}
