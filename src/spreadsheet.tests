import test_tabs
import server/scenarios
import ./main { play }
import ./scenes { first_estimate, one_estimate_short }

test "the estimates can be downloaded, but only after closing" with scenarios, test_tabs {
  play(() => {
    team = one_estimate_short()
    _ = team.cy.send(first_estimate(team.id, 2, "1 in a million", "=1+1"))
    expect team.chair.send(Server.spreadsheet.estimates(team.id)) fails e
      and e.message == "The estimates are sealed until closing."

    team.close()
    tab = team.ann.open_tab("{team.address()}?tab=opinions")
    tab.click("Download as CSV")
    rows = csv.rows(tab.downloads()[0].text(), ',')
    expect rows.size == 10 and rows[3] == ["A", "Power", "cy", "0.12", "The cable is old."]

    // A spreadsheet mustn't run what an engineer has typed.
    expect rows[9] == ["C", "Reserve pump", "cy", "0.000001", "'=1+1"]
  })
}
