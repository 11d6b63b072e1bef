// Scenes of accounts and their tokens.
import server/scenarios { Reply }
import ./helpers { add_student, admin, admin_token, signed_in, with_server, with_token }
import ./samples { ann }

with scenarios

test "only staff hand out tokens, and a new token ends the last one" {
  with_server(() => {
    as_ann = signed_in(add_student("Ann"))
    expect as_ann.post("/accounts/{ann}/token", "").status() == 403
    expect admin().post("/accounts/{ann}/token", "").status() == 201
    expect as_ann.post("/accounts/{ann}/token", "").status() == 401
  })
}

test "the admin's token is a setting, so a request can't replace it" {
  with_server(() => {
    refused = admin().post("/accounts/1/token", "")
    expect refused.status() == 409 and refused.text_at("code") == "token_is_a_setting"
  })
}

// The admin's, a student's and another member of staff's.
type AccountId = Int where 1 <= it <= 3
type Replacements = List<AccountId> where it.size <= 6

test "every kind of account has one token that works, which is its newest" (ids: Replacements) {
  with_server(() => {
    _ = add_student("Ann")
    _ = admin().post("/accounts", `{"name":"Max","role":"staff"}`)
    var issued: List<(Int, Text)> = [(1, admin_token)]
    for id in ids {
      reply = admin().post("/accounts/{id}/token", "")
      if reply.status() == 201 { issued.push((id, reply.text_at("token"))) }

      for i, (account, token) in issued {
        is_newest = issued[i + 1..].all(((later, _)) => later != account)
        expect with_token("caller", token).get("/accounts").status()
          == if is_newest { 200 } else { 401 }
      }
    }

    expect [2, 3].all(
      id => issued.count(((account, _)) => account == id) == ids.count(asked => asked == id)
    )
  })
}

fn ids_on(page: Reply) -> List<Int> {
  List.filled_by(page.int_at("items.size"), i => page.int_at("items.{i}.id"))
}

test "accounts are listed a hundred to a page" {
  with_server(() => {
    for id in 2..=150 { _ = add_student("Student {id}") }
    first = admin().get("/accounts")
    expect ids_on(first) == List.filled_by(100, i => 1 + i)
    second = admin().get("/accounts?after={first.text_at("next").percent_encode()}")
    expect ids_on(second) == List.filled_by(50, i => 101 + i) and not second.contains(`"next"`)
  })
}
