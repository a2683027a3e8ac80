// The plan for a flyer says what each draft would become, and the manager publishes that plan.
import codec
import error
import json { Json }
import sha256
import time { Date }
import server/http { Request, Response, SignedIn, Staff }
import server/verbs { Verbs }
import ./books
import ./days { Day, date_of, week_named }
import ./flyer { Flyer, SaleDay }
import ./offer { Deal, Offer, Schedule, Terms, no_corrections, no_days }
import ./planner { Proposal }
import ./state { State }

pub fn add_routes(edit router: http.Router<Text>) {
  router.read("GET /flyers/:week/plan", show)
  router.write("POST /flyers/:week/publish", publish)
}

data PlannedDraft { id: Text, terms: Terms, drafted: Schedule, proposal: Proposal }

// Drafts get stock in the order that they were written.
fn plan(state: State, monday: Day) -> List<PlannedDraft> {
  state.check_open(monday)
  drafts = state.drafts.all().under(monday).to_list()
  var ledger = state.ledger(drafts.flat_map(((_, draft)) => draft.terms(monday).skus()))
  var planned = List<PlannedDraft>()
  for ((_, id), draft) in drafts {
    (terms, drafted) = (draft.terms(monday), draft.schedule())
    proposal = planner.propose(edit ledger, terms, drafted)
    planned.push(PlannedDraft { id, terms, drafted, proposal })
  }

  planned
}

type Verdict = as_drafted | reduced | held

data AdviceView is Json { short_of: Text, short_on: Date, daily_limit: Int?, later_start: Date? }

data ProposalView is Json {
  id: Text,
  deal: Deal,
  substitute: Deal?,
  verdict: Verdict,
  days: List<SaleDay>,
  advice: AdviceView?,
}

data PlanView is Json { plan: Text, proposals: List<ProposalView> }

fn view(planned: PlannedDraft) -> ProposalView {
  PlannedDraft { id, terms, drafted, proposal } = planned
  verdict: Verdict = if proposal.schedule == drafted {
    :as_drafted
  } else if proposal.schedule == no_days {
    :held
  } else {
    :reduced
  }

  advice = proposal.advice.map(found => AdviceView {
    short_of: found.shortage.sku,
    short_on: date_of(found.shortage.day),
    daily_limit: found.daily_limit,
    later_start: found.later_start.map(weekday => date_of(terms.monday + weekday)),
  })

  days = flyer.sale_days(terms, proposal.schedule, no_corrections)
  ProposalView { id, deal: terms.deal, substitute: terms.substitute, verdict, days, advice }
}

// Names a plan by all that it would publish. A change of stock that only alters the advice doesn't
// make the manager look again.
fn fingerprint(planned: [PlannedDraft]) -> Text {
  proposals = planned.map(each => ProposalView { ..view(each), advice: none })
  codec.hex(sha256.sha256(json.encode(proposals)))
}

fn show(_: SignedIn<Text>, request: Request, week: Date) -> PlanView {
  monday = week_named(week)
  books.read(request, state => {
    planned = plan(state, monday)
    PlanView { plan: fingerprint(planned), proposals: planned.map(each => view(each)) }
  })
}

data Approval is Json { plan: Text }

// Drafts that are held stay as drafts, and can be published later.
fn publish(manager: Staff<Text>, request: Request, week: Date, approval: Approval) -> Response {
  monday = week_named(week)
  books.write(request, manager, (state, _) => {
    planned = plan(state, monday)
    if approval.plan != fingerprint(planned) {
      fail error.conflict("the plan has changed, so look at it again", code: "plan_changed")
    }

    released = planned.filter(each => each.proposal.schedule != no_days)
    if released.is_empty() {
      fail error.conflict("there's no draft that stock covers", code: "nothing_to_publish")
    }

    for each in released {
      state.drafts.remove((monday, each.id))
      state.offers.insert((monday, each.id), Offer(each.terms, each.proposal.schedule))
    }

    http.json_of(200, Flyer(state, monday))
  })
}
