// The plan for a flyer: what each of its drafts would become if it were published now.
import json { Json }
import time { Date }
import server/http { Request, SignedIn }
import server/verbs { Verbs }
import ./books
import ./days { Day, date_of, week_named }
import ./flyer { SaleDay }
import ./offer { Deal, Schedule, Terms, no_days }
import ./planner { Proposal }
import ./state { State }

pub fn add_routes(edit router: http.Router<Text>) { router.read("GET /flyers/:week/plan", show) }

data PlannedDraft { id: Text, terms: Terms, drafted: Schedule, proposal: Proposal }

// Drafts get stock in the order that they were written.
fn plan(state: State, monday: Day) -> List<PlannedDraft> {
  state.check_open(monday)
  drafts = state.drafts.all().under(monday).to_list()
  var ledger = state.ledger(drafts.flat_map(((_, draft)) => draft.terms(monday).skus()))
  var planned = List<PlannedDraft>()
  for ((_, id), draft) in drafts {
    (terms, drafted) = (draft.terms(monday), draft.schedule())
    proposal = planner.propose(edit ledger, terms, drafted)
    planned.push(PlannedDraft { id, terms, drafted, proposal })
  }

  planned
}

type Verdict = as_drafted | reduced | held

data AdviceView is Json { short_of: Text, short_on: Date, daily_limit: Int?, later_start: Date? }

data ProposalView is Json {
  id: Text,
  deal: Deal,
  substitute: Deal?,
  verdict: Verdict,
  days: List<SaleDay>,
  advice: AdviceView?,
}

data PlanView is Json { proposals: List<ProposalView> }

fn view(planned: PlannedDraft) -> ProposalView {
  PlannedDraft { id, terms, drafted, proposal } = planned
  verdict: Verdict = if proposal.schedule == drafted {
    :as_drafted
  } else if proposal.schedule == no_days {
    :held
  } else {
    :reduced
  }

  advice = proposal.advice.map(found => AdviceView {
    short_of: found.shortage.sku,
    short_on: date_of(found.shortage.day),
    daily_limit: found.daily_limit,
    later_start: found.later_start.map(at => date_of(terms.monday + at)),
  })

  days = flyer.sale_days(terms, proposal.schedule)
  ProposalView { id, deal: terms.deal, substitute: terms.substitute, verdict, days, advice }
}

fn show(_: SignedIn<Text>, request: Request, week: Date) -> PlanView {
  monday = week_named(week)
  books.read(request, state => PlanView { proposals: plan(state, monday).map(each => view(each)) })
}
