// A drafting: the drafts of an agreement that take the place of one rebuttal.
import ../share/terms { Terms }
import ../share/turns { Side }

// There's no way to write down a moderator's signature.
pub type Signers = only(Side) | both

pub data Draft { author_id: Text, at: Moment, terms: Terms, signers: Signers }

pub data Drafting { current: Draft, set_aside_by: Text? = none }

pub type DraftingStage = awaiting_side(Side) | over

pub fn Drafting.stage(self) -> DraftingStage {
  if @set_aside_by is not none { return :over }

  match @current.signers {
    :only(signer) => :awaiting_side(signer.opposite())
    :both => :over
  }
}
