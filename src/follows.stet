// Repairs a formation's notes on who follows whom.
import ./drill { Follow, Student }

pub fn leader_of(follows: [Follow], student: Student) -> Student? {
  claim if result is some(leader) { follows.has(Follow { follower: student, leader }) }
  claim if result is none {
    every note in follows { note.follower != student }
  }

  follows.first_where(note => note.follower == student)?.leader
}

// Whoever followed `gone` now follows the one that `gone` did. They lead if that's nobody, or is
// themselves, as in a ring of two.
pub fn without(follows: [Follow], gone: Student) -> List<Follow> {
  // Other people's notes are kept, the chain is joined up, and no other note appears.
  claim every note in follows {
    if note.follower != gone and note.leader != gone { result.has(note) }
  }

  claim every note in follows {
    if note.follower != gone
        and note.leader == gone
        and leader_of(follows, gone) is some(next)
        and next != note.follower {
      result.has(Follow { follower: note.follower, leader: next })
    }
  }

  claim every note in result {
    note.follower != gone
      and ((note.leader != gone and follows.has(note))
        or (follows.has(Follow { follower: note.follower, leader: gone })
          and leader_of(follows, gone) == note.leader))
  }

  next = leader_of(follows, gone)
  follows.filter_map(note => {
    leader = if note.leader == gone { try next } else { note.leader }
    if note.follower == gone or (note.leader == gone and leader == note.follower) { return none }
    Follow { follower: note.follower, leader }
  })
}

// `reserve` takes over from `gone`, both as a follower and as a leader.
pub fn renamed(follows: [Follow], gone: Student, reserve: Student) -> List<Follow> {
  follows.map(note => Follow {
    follower: if note.follower == gone { reserve } else { note.follower },
    leader: if note.leader == gone { reserve } else { note.leader },
  })
}
