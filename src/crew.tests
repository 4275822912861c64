const team = [
  Person { name: "ann", roles: ["operator", "safety"] },
  Person { name: "bo", roles: ["operator"] },
  Person { name: "cy", roles: ["operator"] },
]

const ann: Size = 0
const bo: Size = 1
const cy: Size = 2

fn operator(person: Size) -> Post { Post { role: "operator", person } }
fn safety(person: Size) -> Post { Post { role: "safety", person } }

test "one person can't fill two roles" {
  expect choose(["operator", "safety"], team, [ann], []) == :short_of(["safety"])
  expect choose(["operator", "operator"], team, [bo], []) == :short_of(["operator"])
}

test "someone moves over when only they can fill a role" {
  expect choose(["operator", "safety"], team, [ann, bo], [operator(ann)])
    == :complete([operator(bo), safety(ann)])
}

test "people keep their roles when they can" {
  expect choose(["operator"], team, [ann, bo, cy], [operator(bo)]) == :complete([operator(bo)])
}

test "a handover names who went and who came, whatever the order of the posts" {
  expect handovers([operator(ann), operator(bo)], [operator(bo), operator(cy)])
    == [Handover { role: "operator", outgoing: ann, incoming: cy }]
  expect handovers([operator(bo)], [operator(bo), safety(ann)]).is_empty()
}

type Role = operator | safety | quality
type Roles = List<Role> where it.size <= 4
type Team = List<Roles> where it.size <= 5

// Tries every way of giving the first role to someone.
fn can_be_filled(roles: [Text], people: [Person], free: [Size]) -> Bool {
  role = roles.first() else return true
  free.any(person => {
    people[person].roles.has(role)
      and can_be_filled(roles[1..], people, free.filter(other => other != person))
  })
}

fn names(roles: [Role]) -> List<Text> { roles.map(role => copy role.name) }

test "a crew is found whenever there is one" (stages: List<(Roles, u8)>, skills: Team) {
  people = skills.map(roles => Person { name: "someone", roles: names(roles) })
  var previous = List<Post>()
  for (roles, absent) in stages {
    var present = List<Size>()
    for person in 0..people.size {
      if (absent >> person) & 1 == 0 { present.push(person) }
    }

    staffing = choose(names(roles), people, present, previous)
    expect (staffing is :complete(_)) == can_be_filled(names(roles), people, present)
    if staffing is :complete(crew) { previous = crew }
  }
}

test "a long chain of moves is found" {
  // Each person can fill their own role and the next, and the last can only fill the first.
  var people = List.filled_by(50, n => Person { name: "{n}", roles: ["r{n}", "r{n + 1}"] })
  people.push(Person { name: "last", roles: ["r0"] })
  everyone = List.filled_by(51, n => Size(n))
  :complete(crew) =
    choose(List.filled_by(51, n => "r{n}"), people, everyone, []) else panic("short")
  expect crew[0].person == 50 and crew[50].person == 49
}

// The role that each of five people fills, if any.
fn crew_of(roles: [Role?; 5]) -> List<Post> {
  var posts = List<Post>()
  for person, filled in roles {
    if filled is some(role) { posts.push(Post { role: role.name, person }) }
  }

  posts
}

test "each role has as many handovers as can be paired, and nobody is in two" (
  was: [Role?; 5],
  now: [Role?; 5],
) {
  found = handovers(crew_of(was), crew_of(now))
  for role in Role.all {
    gone = [0, 1, 2, 3, 4].count(person => was[person] == role and now[person] != role)
    come = [0, 1, 2, 3, 4].count(person => was[person] != role and now[person] == role)
    expect found.count(handover => handover.role == role.name) == min(gone, come)
  }

  expect Set.of(found.map(handover => handover.outgoing)).size == found.size
  expect Set.of(found.map(handover => handover.incoming)).size == found.size
}
