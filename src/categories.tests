import test_tabs
import server/scenarios { anonymous }
import ./account { joined }
import ./main { play }

test "a new station has no categories, and a visitor can't ask" with scenarios, test_tabs {
  play(() => {
    expect joined("pat").open_tab("/").is_visible("No categories yet")
    expect anonymous().send(Server.categories.list()) fails e and e.kind is :signed_out
  })
}
