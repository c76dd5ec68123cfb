// The worked example in README.md, step by step. If this has to change, so does that.
import test_tabs { BrowserTab, css, open_tab }
import server/scenarios { checkpoint, wait }
import ./main { play }
import ./scenes { mailed_code, sign_in_by_form }

with scenarios, test_tabs

const engineers: List<Text> = ["Ann", "Bo", "Cy"]

// Each failure, with what Ann, Bo and Cy say of it.
const estimates: List<(Text, [Text; 3])> = [
  ("Forecast misses the surge", ["1 in 100", "1 in 100", "1 in 100"]),
  ("Duty officer doesn't step in", ["1 in 10", "1 in 10", "1 in 10"]),
  ("Grid power is lost", ["1 in 20", "1 in 20", "1 in 20"]),
  ("Diesel generator won't start", ["1 in 50", "1 in 50", "1 in 50"]),
  ("Machine room floods", ["1 in 10,000", "1 in 2,000", "1 in 100"]),
  ("Main pump seizes", ["1 in 100", "1 in 100", "1 in 100"]),
  ("Reserve pump seizes", ["1 in 50", "1 in 50", "1 in 50"]),
  ("Debris blocks the sill", ["1 in 10,000", "1 in 10,000", "1 in 10,000"]),
]

// Returns the code in the link that's mailed to them.
fn invite(chair: BrowserTab, name: Str) -> Text {
  since = checkpoint()
  chair.type("Their name", name)
  chair.type("Their email", "{name.lower_ascii()}@example.com")
  chair.click("Invite")
  mailed_code(name, since)
}

fn open_the_example(chair: BrowserTab) {
  for link in ["Assessments", "New assessment"] { chair.click(link) }
  chair.type("Title", "Storm season")
  chair.type("Target (optional)", "1 in 200")
  for button in ["Create draft", "Use the example", "Panel and details"] { chair.click(button) }
  for name in engineers {
    chair.type("Add an engineer", "{name.lower_ascii()}@example.com")
    chair.press("enter")
  }

  for button in ["Open for estimates", "Open it"] { chair.click(button) }
}

test "the worked example closes at 1 in 357, and one disagreement decides its target" {
  set_time_limit(3m)
  play(() => {
    chair = open_tab("/", browser: "chair's")
    sign_in_by_form(chair, "admin", "a-password")
    chair.click("People")
    codes = engineers.map(name => invite(chair, name))
    open_the_example(chair)

    // The engineers take turns in one other browser.
    tab = open_tab("/")
    for at, name in engineers {
      tab.visit("/reset#{codes[at]}")
      tab.type("Password", "a-password")
      for button in ["Set password", "Sign in with it"] { tab.click(button) }
      sign_in_by_form(tab, name.lower_ascii(), "a-password")
      tab.click("Storm season")
      for (failure, chances) in estimates {
        tab.type("Chance of {failure}", chances[at])
        tab.click("Save {failure}")
      }
    }

    wait(15s)
    expect chair.texts(css(".coverage .badge")) == List.filled(8, "Enough")
    for button in ["Close and reveal", "Close it", "Results"] { chair.click(button) }
    expect chair.texts(css(".figure")) == ["1 in 357"]
    expect chair.texts(css(".verdict dd")) == ["1 in 200 Met", "1 in 417 to 1 in 81.5"]
    expect chair.texts(css(".disagreements summary"))
      == ["E Machine room floods Decides the target 1 in 417 to 1 in 81.5"]
    expect chair.texts(css(".combinations .letter")) == ["E", "H", "A", "B", "C", "D", "F", "G"]
    expect chair.texts(css(".combinations td:nth-child(2)")) == ["Just 1", "Just 1", "2", "2", "2"]
    expect chair.texts(css(".combinations td:nth-child(3)"))
      == ["1 in 2,000", "1 in 10,000", "1 in 1,000", "1 in 1,000", "1 in 5,000"]
  })
}
