// The members of the group, as they see each other. Their email addresses are left out.
import server/backend { User }
import ./access
import ./account { name_of }
import ./state { database }

pub data Candidate { key id: Text, name: Text }

// The other people who can be given a part in a dispute.
export query others(user: User) -> List<Candidate> {
  database.members()
    .list().items
    .filter(member => access.is_active(member) and member.id != user.id)
    .map(member => Candidate { id: member.id, name: name_of(database.state(), member.id) })
}
