// A drafting: the drafts of an agreement that take the place of one rebuttal. Like an exchange's,
// its stage is worked out and never saved.
import ../share/terms { Terms }
import ../share/turns { Side, max_drafts }

// There's no way to write down a moderator's signature.
pub type Signers = nobody | only(Side) | both

pub data SideNames { opener: Text, opponent: Text }

pub data Draft {
  author_id: Text,
  at: Moment,
  terms: Terms,
  signers: Signers,

  // As they were when it was sent, since its next steps go by them. Earlier releases kept none.
  names: SideNames? = none,
}

pub data Drafting {
  earlier: List<Draft> = [],
  current: Draft,
  asker: Side? = none,  // the side who asked the moderator
  set_aside_by: Text? = none,
} where current.signers is not :nobody or asker is not none

pub type DraftingStage = awaiting_side(Side) | awaiting_moderator | over

pub fn Drafting.draft_count(self) -> Int { @earlier.size + 1 }

pub fn Drafting.draft_at(self, index: Int) -> read Draft {
  if index == @earlier.size { @current } else { @earlier[index] }
}

pub fn Drafting.stage(self) -> DraftingStage {
  if @set_aside_by is not none { return :over }

  match @current.signers {
    :both => :over
    _ if @asker is not none and @draft_count() == max_drafts => :awaiting_moderator
    :only(signer) => :awaiting_side(signer.opposite())
    :nobody => :awaiting_side(@asker else never)
  }
}

pub fn Drafting.followed_by(self, take draft: Draft) -> Drafting {
  var earlier = copy @earlier
  earlier.push(@current)
  Drafting { ..self, earlier, current: draft }
}
