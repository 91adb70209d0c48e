// The members of the group, as they see each other. Their email addresses are left out.
import server/backend { User }
import ./access
import ./account { name_of }
import ./state { database }

pub data Candidate { key id: Text, name: Text, is_me: Bool }

// The people who can be given a part in a dispute.
export query candidates(user: User) -> List<Candidate> {
  database.members().list().items.filter(access.is_active).map(member => Candidate {
    id: member.id,
    name: name_of(database.state(), member.id),
    is_me: member.id == user.id,
  })
}
