// The routes that solve the assignment.
import format
import json { Json }
import server/http { Request, SignedIn }
import server/verbs { Verbs }
import ./proposal { Proposal, propose }
import ./state { database }

pub fn add_routes(edit router: http.Router<Text>) {
  router.with(http.Options { cpu: 30s, time_limit: 60s }, group => {
    group.read("GET /proposal", show)
  })
}

data ProposalView is Json { id: Text, proposal: format.Flat<Proposal> }

fn show(_: SignedIn<Text>, request: Request) -> ProposalView {
  now = Clock.now()
  database.read(request, state => {
    proposal = propose(state.board_at(now))
    ProposalView { id: proposal.id(), proposal: format.Flat(proposal) }
  })
}
