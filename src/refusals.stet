// Tells a client why a drill was refused.
import error
import json { Json }
import server/http
import ./rules { Problem, Refusal }

data Report is Json { error: Text, code: Text, problems: List<Problem> }

// An error can't hold a list of ours, so the reply's body travels to `respond` as an attachment.
pub fn to_error(refusal: Refusal) -> error.Error {
  report = Report {
    error: "the drill would break a rule, so nothing was changed",
    code: "refused",
    problems: refusal.problems,
  }

  error.with_attachment(error.new(422, code: "refused"), "report", json.encode(report).into_bytes())
}

pub fn respond(request: http.Request, failure: error.Error) -> http.Response {
  [("report", body)] = failure.attachments() else return http.json_errors(request, failure)
  http.json(failure.status, body.utf8() else panic("JSON is UTF-8"))
}
