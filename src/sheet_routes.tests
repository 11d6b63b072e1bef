// Scenes of what a student's sheet says.
import json
import server/scenarios
import ./drill { Drill, Formation }
import ./helpers { add_show, add_student, admin, remove, signed_in, with_parade, with_server }
import ./samples { ann, at, band, bo, cy, di, formation, notes, rank, with_ids }

with scenarios

test "a sheet keeps its marks through later changes, and can be compared with any revision" {
  with_parade(() => {
    as_cy = signed_in(cy)
    expect as_cy.get("/shows/1/sheets/{cy}").json_at("positions.0.changes") == `["new"]`
    expect remove(1, bo, "respace").json_at("revised_sheets") == "[{bo},{cy}]"
    expect remove(2, di, "leave_gap").json_at("revised_sheets") == "[{di}]"

    revised = as_cy.get("/shows/1/sheets/{cy}")
    expect revised.int_at("revision") == 2 and revised.int_at("since") == 1
    expect revised.json_at("positions.1.changes") == `["at","follows"]`
    expect revised.json_at("positions.1.was.at") == json.encode(at(4, 4))
    expect revised.json_at("positions.1.now.at") == json.encode(at(3, 4))

    expect remove(3, ann, "leave_gap").json_at("revised_sheets") == "[{ann},{cy}]"
    marks = ["", "?since=3", "?since=1", "?since=4"].map(
      query => as_cy.get("/shows/1/sheets/{cy}{query}").json_at("positions.1.changes")
    )
    expect marks == [`["at","follows"]`, `["follows"]`, `["at","follows"]`, "[]"]
    expect as_cy.get("/shows/1/sheets/{cy}?since=5").status() == 400

    left = admin().get("/shows/1/sheets/{bo}")
    expect left.int_at("positions.size") == 0 and left.int_at("dropped.size") == 3
  })
}

test "a printed sheet shows what each changed entry was" {
  with_parade(() => {
    body =
      with_ids(`{"based_on":1,"student":$Bo,"repair":"leave_gap","except":{"Ballad":"respace"}}`)
    _ = admin().post("/shows/1/removals", body)
    expect signed_in(cy).get("/shows/1/sheets/{cy}/text").body == """
      Fall: Cy, revision 2
      Since revision 1: * changed, + new, - dropped

         Set  Formation  Spot (x, y)      Counts  Steps         Follows
         1    Opener     4, 0             0       0             nobody
      *  2    Ballad     3, 4 (was 4, 4)  8       4.13 (was 4)  Ann (was Bo)
      *  3    Closer     4, 8             8       4.13 (was 4)  nobody

      """

    left = admin().get("/shows/1/sheets/{bo}/text")
    expect left.contains("No longer marching") and left.contains("-  3    Closer     dropped")
    expect admin().get("/shows/1/sheets/{ann}/text").contains("+  1    Opener")
    expect signed_in(cy).get("/shows/1/sheets/{ann}/text").status() == 404
  })
}

// Cy follows Bo, who follows Ann, and then Bo leaves. Each test gives those three accounts names of
// its own.
fn change_leader() {
  opener = Formation {
    ..formation("Opener", 0, [rank(0, 4, [ann, bo, cy])]),
    follows: notes([(bo, ann), (cy, bo)]),
  }

  expect add_show(Drill { max_stride: 1, marchers: [ann, bo, cy], formations: [opener] }).status()
    == 201
  expect remove(1, bo, "leave_gap").status() == 200
}

test "a printed sheet tells namesakes apart by their ids" {
  with_server(() => {
    for name in ["Alex", "Alex", "Cy"] { _ = add_student(name) }
    change_leader()
    printed = signed_in(cy).get("/shows/1/sheets/{cy}/text").body
    expect printed.starts_with("Fall: Cy, revision 2\n")
      and printed.contains("Alex #{ann} (was Alex #{bo})")
    expect signed_in(ann)
      .get("/shows/1/sheets/{ann}/text").body
      .starts_with("Fall: Alex #{ann}, revision 1\n")
  })
}

table Namesake | name_as_typed: Str {
  plain        | "Alex"
  lower        | "alex"
  longer       | "Alexa"
  wildcard     | "Al%"
}

// Each is an account that's added after the show, and whether it's a student's.
type Outsiders = List<(Namesake, Bool)> where it.size <= 3

test "a name is printed with its id exactly when another student has it" (
  cast: [Namesake; 3],
  outsiders: Outsiders,
) {
  with_server(() => {
    for marcher in cast { _ = add_student(marcher.name_as_typed) }
    change_leader()
    var students = cast.map(marcher => marcher)
    for (outsider, is_student) in outsiders {
      body = json.object()
        .text("name", outsider.name_as_typed)
        .text("role", if is_student { "student" } else { "staff" })
      expect admin().post("/accounts", body.finish()).status() == 201
      if is_student { students.push(outsider) }
    }

    printed_names = List.filled_by(3, i => {
      is_shared = students.count(other => other == cast[i]) > 1
      cast[i].name_as_typed + if is_shared { " #{band[i]}" } else { "" }
    })

    sheets = [ann, bo, cy].map(id => signed_in(id).get("/shows/1/sheets/{id}/text").body)
    on_top = sheets.map(printed => copy printed.cut(',').0)
    expect Set.of(on_top).size == 3  // Nobody can be handed another's sheet by its name.
    expect on_top == printed_names.map(name => "Fall: {name}")
    expect sheets[2].ends_with("  {printed_names[0]} (was {printed_names[1]})\n")
  })
}
