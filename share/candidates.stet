// The contracts in a plan's category, as the server sends them to the page.
import ./spending { Terms }

pub data Candidate { terms: Terms, title: Text, department: Text, is_own: Bool, standing: Standing }

pub type Standing = free | committed(Signature) | elsewhere(plan: OtherPlan)
pub data Signature { buyer: Text, at: Moment }

// This isn't naming.Named, since a shared file can't import the server's.
pub data OtherPlan { id: Text, name: Text }

// Returns the contracts that no other plan has. The page looks for the best month among these, and
// the server adds them up to check a move.
pub fn available(candidates: [Candidate]) -> List<Terms> {
  candidates.filter(it => it.standing is not :elsewhere(_)).map(it => it.terms)
}
