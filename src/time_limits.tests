import cores

// Work takes no time in a test, so this waits first. slow/longest_shortlist.py has a real search.
fn search_for(time: Duration) -> Shortlist {
  _ = tasks.sleep(time)
  found = cores.compute(() => Shortlist { steps: [], storms: [], stopped_because: :all_answered })
  found else fail error.unavailable()
}

test "a search that runs out of time gives no list, and says to ask for less" {
  expect limit_search(() => search_for(299s)).stopped_because is :all_answered
  expect limit_search(() => search_for(301s)) fails error.Error { status: 422, .. }
}

test "a search that fails for another reason isn't blamed on its size" {
  expect limit_search(() => fail error.unavailable()) fails error.Error { status: 503, .. }
}
