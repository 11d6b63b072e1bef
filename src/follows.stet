// Repairs a formation's notes on who follows whom.
import ./drill { Follow, Student }

// Nobody has two leaders, or follows themselves.
pub spec fn is_clear(follows: [Follow]) -> Bool {
  follows.all_distinct(note => note.follower)
    and every note in follows { note.follower != note.leader }
}

pub spec fn mentions(follows: [Follow], student: Student) -> Bool {
  any note in follows { note.follower == student or note.leader == student }
}

pub fn leader_of(follows: [Follow], student: Student) -> Student? {
  claim if result is some(leader) { follows.has(Follow { follower: student, leader }) }
  claim if result is none {
    every note in follows { note.follower != student }
  }

  follows.first_where(note => note.follower == student)?.leader
}

// Whoever followed `gone` now follows the one that `gone` did. They lead if that's nobody, or is
// themselves, as in a ring of two.
pub fn without(follows: [Follow], gone: Student) -> List<Follow> {
  // Other people's notes are kept, the chain is joined up, and no other note appears.
  claim every note in follows {
    if note.follower != gone and note.leader != gone { result.has(note) }
  }

  claim every note in follows {
    if note.follower != gone
        and note.leader == gone
        and leader_of(follows, gone) is some(next)
        and next != note.follower {
      result.has(Follow { follower: note.follower, leader: next })
    }
  }

  claim every note in result {
    note.follower != gone
      and ((note.leader != gone and follows.has(note))
        or (follows.has(Follow { follower: note.follower, leader: gone })
          and leader_of(follows, gone) == note.leader))
  }

  claim if is_clear(follows) { is_clear(result) and not mentions(result, gone) }

  next = leader_of(follows, gone)
  follows.filter_map(note => {
    leader = if note.leader == gone { try next } else { note.leader }
    if note.follower == gone or (note.leader == gone and leader == note.follower) { return none }
    Follow { follower: note.follower, leader }
  })
}

// `reserve` takes over from `gone`, both as a follower and as a leader.
pub fn renamed(follows: [Follow], gone: Student, reserve: Student) -> List<Follow> {
  claim is_handed_over(follows, result, gone, reserve)
  claim if is_clear(follows) and not mentions(follows, reserve) {
    is_clear(result) and not mentions(result, gone)
  }

  follows.map(note => Follow {
    follower: if note.follower == gone { reserve } else { note.follower },
    leader: if note.leader == gone { reserve } else { note.leader },
  })
}

// Each note names the reserve where it named `gone`, and is otherwise as it was.
pub spec fn is_handed_over(
  before: [Follow],
  after: [Follow],
  gone: Student,
  reserve: Student,
) -> Bool {
  after.size == before.size and every i, note in before {
    (if note.follower == gone {
      after[i].follower == reserve
    } else {
      after[i].follower == note.follower
    })
      and (if note.leader == gone {
        after[i].leader == reserve
      } else {
        after[i].leader == note.leader
      })
  }
}

// If the marchers next to `newcomer` follow one another, the newcomer joins their chain. `file` is
// the marchers of the newcomer's line in order, including the newcomer.
pub fn with_newcomer(follows: [Follow], file: [Student], newcomer: Student) -> List<Follow> {
  claim if is_clear(follows) and not mentions(follows, newcomer) {
    is_joined(follows, result, file, newcomer)
  }

  claim if is_clear(follows) and not mentions(follows, newcomer) { is_clear(result) }

  at = file.find(newcomer) else panic("the newcomer is in the line")
  if file.size < 3 { return copy follows }

  if 0 < at < file.size - 1 {
    (one, other) = (file[at - 1], file[at + 1])
    if leader_of(follows, other) == one { return join_ahead_of(follows, other, newcomer) }
    if leader_of(follows, one) == other { return join_ahead_of(follows, one, newcomer) }
  } else {
    (outer, inner) = if at == 0 { (file[1], file[2]) } else { (file[at - 1], file[at - 2]) }
    if leader_of(follows, inner) == outer { return join_ahead_of(follows, outer, newcomer) }
    if leader_of(follows, outer) == inner { return join_behind(follows, outer, newcomer) }
  }

  copy follows
}

// What the notes are once `newcomer` has joined `file`. If two marchers follow each other, the
// newcomer leads the later one, or at an end of the line, the nearer.
pub spec fn is_joined(
  before: [Follow],
  after: [Follow],
  file: [Student],
  newcomer: Student,
) -> Bool {
  at = file.find(newcomer) else return false
  if file.size < 3 { return after == before }

  // `near` is next to the newcomer. `other` is on the newcomer's other side, or else beyond `near`.
  is_inside = 0 < at < file.size - 1
  near = if at == 0 { file[1] } else { file[at - 1] }
  other = if is_inside { file[at + 1] } else if at == 0 { file[2] } else { file[at - 2] }
  near_follows = before.has(Follow { follower: near, leader: other })
  near_leads = before.has(Follow { follower: other, leader: near })
  if near_leads {
    return is_put_ahead(before, after, if is_inside { other } else { near }, newcomer)
  }

  if not near_follows { return after == before }

  if is_inside {
    is_put_ahead(before, after, near, newcomer)
  } else {
    is_put_behind(before, after, near, newcomer)
  }
}

spec fn is_put_ahead(
  before: [Follow],
  after: [Follow],
  follower: Student,
  newcomer: Student,
) -> Bool {
  every note: Follow {
    after.has(note)
      == if note.follower == follower {
        note.leader == newcomer
      } else if note.follower == newcomer {
        before.has(Follow { follower, leader: note.leader })
      } else {
        before.has(note)
      }
  }
}

spec fn is_put_behind(
  before: [Follow],
  after: [Follow],
  leader: Student,
  newcomer: Student,
) -> Bool {
  every note: Follow {
    after.has(note)
      == if note.leader == leader {
        note.follower == newcomer
      } else if note.leader == newcomer {
        before.has(Follow { follower: note.follower, leader })
      } else {
        before.has(note)
      }
  }
}

// The newcomer takes over the follower's leader, if there is one.
fn join_ahead_of(follows: [Follow], follower: Student, newcomer: Student) -> List<Follow> {
  claim if is_clear(follows) and not mentions(follows, newcomer) and follower != newcomer {
    is_put_ahead(follows, result, follower, newcomer) and is_clear(result)
  }

  follows.map(note => if note.follower == follower {
    Follow { ..note, follower: newcomer }
  } else {
    note
  }) + [Follow { follower, leader: newcomer }]
}

// The newcomer takes over the leader's followers, since a chain can go on in another line.
fn join_behind(follows: [Follow], leader: Student, newcomer: Student) -> List<Follow> {
  claim if is_clear(follows) and not mentions(follows, newcomer) and leader != newcomer {
    is_put_behind(follows, result, leader, newcomer) and is_clear(result)
  }

  follows.map(note => if note.leader == leader {
    Follow { ..note, leader: newcomer }
  } else {
    note
  }) + [Follow { follower: newcomer, leader }]
}
