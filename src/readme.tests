// Follows "Try it" in README.md word for word, so change the two together.
import test_tabs { css, open_tab }
import server/scenarios
import ./account { join_by_form, sign_in_by_form }
import ./main { play }

const tenants: List<(Text, Text)> = [("ann", "101"), ("bo", "102"), ("cy", "201")]

test "README.md's example goes from an empty tower to a first complaint and its byline"
    with scenarios, test_tabs {
  play(() => {
    tab = open_tab("/")
    sign_in_by_form(tab, "admin", "a-password")
    tab.click("Register")
    tab.click("Add whole floors")
    tab.type("Highest floor", "3")
    tab.type("Stairwells", "A")
    tab.type("Homes on each landing", "3")
    tab.click("Add")

    tab.click("Tower")
    tab.click("Change what's agreed")
    tab.type("Households that a byline must fit", "3")
    tab.click("Save")
    tab.click("Sign out")

    for (name, apartment) in tenants {
      join_by_form(tab, name)
      tab.type("Your apartment", apartment)
      tab.click("Ask to be let in")
      tab.click("Sign out")
    }

    sign_in_by_form(tab, "admin", "a-password")
    tab.click(css("nav a[href=\"/people\"]"))
    for (name, _) in tenants {
      tab.click("Let {name}@example.com in")
      tab.click("Confirm")
    }

    tab.click("Sign out")
    sign_in_by_form(tab, "ann", "a-password")
    tab.click("Write a complaint")
    tab.type("What's wrong?", "No heat")
    tab.type("Topic", "heating")
    tab.type("Tell your neighbors more", "It's been cold since Tuesday.")
    tab.click("My floor")
    expect tab.texts(css(".passed-over li")) == ["on floor 1 only 2"]
    tab.click("Post the complaint")
    expect tab.texts(css(".post h2, .post .facts"))
      == ["A neighbor on floors 1–3 writes", "Quiet Amber Wren One of 3 households Mar 1, 2027"]
  })
}
