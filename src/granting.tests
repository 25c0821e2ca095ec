import cores
import ./fixtures { study_of }
import ./regions { any_region }

test "a new pantry gives out just what it would at the end of the file" (seed: u64) {
  cores.at_most(each(1, 4))
  region = any_region(seed)
  today = study_of(region.homes, region.pantries, [], region.limits)
  later = study_of(region.homes, region.pantries + region.stops, [], region.limits)
  var lister = GrantLister {}, ledger = copy today.baseline.ledger
  for i, stop in region.stops {
    lister.open(today.demand, stop, edit ledger)
    expected = fixtures.grants(later.demand, stop, later.outcomes[region.pantries.size + i])
    expect lister.grants.sorted_by(grant => grant.group) == expected.sorted_by(grant => grant.group)
  }
}
