// Decides who fills which role. A search proposes a crew, and a small check has the last word.
import ./plan { Person }

// A person, by their position in the plan, and the role that they fill.
pub data Post { role: Text, person: Size }

pub type Staffing = complete(List<Post>) | short_of(List<Text>)

// Every role is filled by a person who may fill it, and nobody fills two.
pub spec fn is_crew(crew: [Post], roles: [Text], people: [Person]) -> Bool {
  crew.size == roles.size and every seat, post in crew {
    post.role == roles[seat]
      and post.person < people.size
      and people[post.person].roles.has(post.role)
      and every other in 0..seat { crew[other].person != post.person }
  }
}

spec fn can_stay(crew: [Post], roles: [Text], people: [Person], candidates: [Size]) -> Bool {
  is_crew(crew, roles, people) and every post in crew { candidates.has(post.person) }
}

// Fills the roles from the candidates, if there's any way to. Those who held a role in `previous`
// keep it unless they're needed elsewhere, and otherwise earlier candidates come first.
pub fn choose(roles: [Text], people: [Person], candidates: [Size], previous: [Post]) -> Staffing {
  claim if result is :complete(crew) {
    is_crew(crew, roles, people) and every post in crew { candidates.has(post.person) }
  }

  // A crew that's all still there is kept as it is.
  claim if can_stay(previous, roles, people, candidates) {
    result is :complete(crew) and crew == previous
  }

  holders = search(roles, people, candidates, previous)
  var crew = List<Post>(), unfilled = List<Text>()
  for seat, role in roles {
    if holders[seat] is some(person) {
      crew.push(Post { role, person })
    } else {
      unfilled.push(role)
    }
  }

  if not unfilled.is_empty() { return :short_of(unfilled) }
  if not is_acceptable(crew, roles, people, candidates) { panic("the search made a bad crew") }
  :complete(crew)
}

fn is_acceptable(crew: [Post], roles: [Text], people: [Person], candidates: [Size]) -> Bool {
  claim result
    == (is_crew(crew, roles, people) and every post in crew { candidates.has(post.person) })

  if crew.size != roles.size { return false }
  for seat, post in crew {
    if post.role != roles[seat] or post.person >= people.size { return false }
    if not people[post.person].roles.has(post.role) { return false }
    if not candidates.has(post.person) { return false }
    if crew[..seat].any(earlier => earlier.person == post.person) { return false }
  }

  true
}

spec fn are_seated(holders: [Size?], crew: [Post]) -> Bool {
  holders.size == crew.size and every seat, post in crew { holders[seat] == post.person }
}

// Returns the holder of each role, with as few left empty as possible.
fn search(roles: [Text], people: [Person], candidates: [Size], previous: [Post]) -> List<Size?> {
  claim if can_stay(previous, roles, people, candidates) { are_seated(result, previous) }

  var holders = List<Size?>()
  for seat, role in roles {
    invariant if can_stay(previous, roles, people, candidates) {
      are_seated(holders, previous[..seat])
    }

    kept = previous.first_where(post => {
      post.role == role and candidates.has(post.person) and not holders.has(post.person)
    })

    holders.push(kept?.person)
  }

  for seat in 0..roles.size {
    if holders[seat] is none { fill(edit holders, seat, roles, people, candidates) }
  }

  holders
}

// Fills an empty seat by the shortest chain of moves that ends at someone who is free, such as
// "ann moves from operator to safety, and bo takes over as operator".
fn fill(edit holders: [Size?], empty: Int, roles: [Text], people: [Person], candidates: [Size]) {
  // For each seat that could be vacated, the seat that its holder would move to.
  var moves_to = Map<Int, Int>(), vacant = Deque<Int>()
  vacant.push_back(empty)
  while vacant.pop_front() is some(seat) {
    for person in candidates {
      if not people[person].roles.has(roles[seat]) { continue }
      held = holders.find(person) else return shift(edit holders, person, seat, moves_to)
      if not moves_to.has(held) {
        moves_to[held] = seat
        vacant.push_back(held)
      }
    }
  }
}

fn shift(edit holders: [Size?], newcomer: Size, first_seat: Int, moves_to: Map<Int, Int>) {
  var seat = first_seat, displaced = replace(edit holders[seat], newcomer)
  while displaced is not none {
    seat = moves_to[seat]
    displaced = replace(edit holders[seat], displaced)
  }
}

pub data Handover { role: Text, outgoing: Size, incoming: Size }

// The role really did pass from the one to the other.
pub spec fn Handover.is_between(self, before: [Post], after: [Post]) -> Bool {
  gone = Post { role: @role, person: @outgoing }
  come = Post { role: @role, person: @incoming }
  before.has(gone) and not after.has(gone) and after.has(come) and not before.has(come)
}

// Each of these happened, and none is missing: there's no role that someone gave up and someone
// took with neither of them named.
pub spec fn are_handovers(found: [Handover], before: [Post], after: [Post]) -> Bool {
  (every handover in found { handover.is_between(before, after) }) and every gone in before {
    every come in after {
      if gone.role == come.role and not after.has(gone) and not before.has(come) {
        names_outgoing(found, gone) or names_incoming(found, come)
      }
    }
  }
}

spec fn names_outgoing(found: [Handover], post: Post) -> Bool {
  any handover in found {
    handover.role == post.role and handover.outgoing == post.person
  }
}

spec fn names_incoming(found: [Handover], post: Post) -> Bool {
  any handover in found {
    handover.role == post.role and handover.incoming == post.person
  }
}

// Returns each role that one person gave up and another took. A role that only one of the crews
// has isn't handed over.
pub fn handovers(before: [Post], after: [Post]) -> List<Handover> {
  claim are_handovers(result, before, after)

  var found = List<Handover>(), arrivals = after.filter(post => not before.has(post))
  for seat, post in before {
    invariant every come in arrivals { after.has(come) and not before.has(come) }
    invariant every come in after {
      before.has(come) or arrivals.has(come) or names_incoming(found, come)
    }

    invariant every gone in before[..seat] {
      after.has(gone)
        or names_outgoing(found, gone)
        or every come in arrivals { come.role != gone.role }
    }

    if after.has(post) { continue }
    at = arrivals.find_where(arrival => arrival.role == post.role) else continue
    incoming = arrivals.remove(at).person
    found.push(Handover { role: post.role, outgoing: post.person, incoming })
  }

  found
}
