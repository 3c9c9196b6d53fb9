import test_tabs { css, open_tab }
import server/scenarios { wait }
import ./account { join_by_form }
import ./main { play }

test "the first game in README.md goes as it says" with scenarios, test_tabs {
  play(() => {
    anns = open_tab("/")
    join_by_form(anns, "Ann", "molten-basalt")
    anns.click("Open a lake")
    for side in ["Columns", "Rows"] { anns.type(side, "4") }
    anns.type("Time for each cut", "1 day")
    for label in ["Open the lake", "A1", "A2", "D4", "Hide my crystals", "Copy the link"] {
      anns.click(label)
    }

    expect anns.copied()?.ends_with(anns.address()) == true
    bos = open_tab(anns.address(), browser: "private")
    join_by_form(bos, "Bo", "molten-basalt")
    for label in ["Take a seat", "B1", "C3", "D4", "Hide my crystals"] { bos.click(label) }
    wait(1s)
    anns.click("Start the game")
    anns.type("Where to cut", "A1–D4 between A and B")
    anns.click("Crack it")
    wait(1s)
    bos.type("Where to cut", "B1–D4 between 1 and 2")
    expect bos.texts(css(".area text")) == ["4", "3", "9"]
    bos.click("Crack it")
    wait(1s)

    news = "B2–D4 sank. Ann lost D4. Bo lost C3 and D4."
    expect anns.texts(css(".stage hgroup > *")) == ["Bo is cutting", news]
    expect bos.texts(css(".stage hgroup > *")) == ["Your cut", news]
  })
}
