// The spec functions and lemmas for the claims in hand_overs.stet. Nothing here runs.
import ./list_lemmas
import ./state { ProspectKey, State }

pub proof fn same_deals_but_for_callers(before: State, after: State, campaign_id: Str) {
  require every key: ProspectKey {
    after.deals.row(key)?.without_caller() == before.deals.row(key)?.without_caller()
  }

  claim after.deals_in(campaign_id).map(it => it.without_caller())
    == before.deals_in(campaign_id).map(it => it.without_caller())

  spec was = before.deals.entries().map(row => (row.0, row.1.without_caller()))
  spec now = after.deals.entries().map(row => (row.0, row.1.without_caller()))
  prove before.deals.entries().strictly_sorted((a, b) => a.0 < b.0)
  prove after.deals.entries().strictly_sorted((a, b) => a.0 < b.0)
  prove was.strictly_sorted((a, b) => a.0 < b.0)
  prove now.strictly_sorted((a, b) => a.0 < b.0)
  prove every row in was { now.has(row) }
  prove every row in now { was.has(row) }
  same_members_sorted(was, now, (a, b) => a.0 < b.0)
  list_lemmas.filter_of_map(
    before.deals.entries(),
    row => (row.0, row.1.without_caller()),
    row => row.0.0 == campaign_id,
  )
  list_lemmas.filter_of_map(
    after.deals.entries(),
    row => (row.0, row.1.without_caller()),
    row => row.0.0 == campaign_id,
  )
  prove before.deals_in(campaign_id).map(it => it.without_caller())
    == was.filter(row => row.0.0 == campaign_id).map(row => row.1)
  prove after.deals_in(campaign_id).map(it => it.without_caller())
    == now.filter(row => row.0.0 == campaign_id).map(row => row.1)
}
