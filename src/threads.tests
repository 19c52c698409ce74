import test_tabs { css }
import server/scenarios
import ./main { play }
import ./sample
import ./sample { block, everything, floor_only, no_facts }

with scenarios, test_tabs

test "a thread shows each post's byline, alias and crowd, and lights that part of the tower" {
  play(() => {
    b = block()
    number = sample.complain(b.ann, floor_only)
    sample.reply(b.ed, number, everything)
    sample.reply(b.ann, number, no_facts)
    tab = b.steward.open_tab("/")
    tab.click("No heat")
    expect tab.texts(css(".letter h2")) == [
      "A neighbor on floor 2 writes",
      "A neighbor in stairwell B writes",
      "A neighbor in the building writes",
    ]
    expect tab.texts(css(".letter .facts")) == [
      "Amber Wren One of 3 households Mar 1, 2027",
      "Slate Heron One of 3 households Mar 1, 2027",
      "Amber Wren, who began this One of 3 households on floor 2 Mar 1, 2027",
    ]
    expect tab.texts(css(".letter .message")) == ["It's cold.", "Here too.", "Here too."]
    expect [1, 2, 3].map(n => tab.attribute(css(".letter:nth-child({n}) .glow"), "style") else "")
      == [
        "--bottom: 1; --height: 1; --left: 0; --width: 2;",
        "--bottom: 0; --height: 4; --left: 1; --width: 1;",
        "--bottom: 0; --height: 4; --left: 0; --width: 2;",
      ]
  })
}

test "a link to a complaint that doesn't exist says so" {
  play(() => {
    expect block().ann
      .open_tab("/complaints/7")
      .is_visible("There's no complaint with that number.")
  })
}
