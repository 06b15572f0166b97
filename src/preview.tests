// When a wording's box has a preview. test/reading_order.py measures the order that it reads in.
import test_tabs { css }
import server/scenarios
import ./center { open_center, translator }
import ./language { Language }
import ./languages
import ./main { play }

with scenarios

const heading = "Visitors will read it in this order:"

test "a left-to-right box has a preview only for figures that aren't ASCII" with test_tabs {
  play(() => {
    center = open_center()
    tab = center.ana.open_tab("/phrases/{center.hours}/into/es")
    tab.type("Your Spanish", "Llame al\n020 7946 0958")
    expect tab.count(css(".preview")) == 0
    tab.type("Your Spanish", "Llame al\n٠٢٠ ٧٩٤٦")
    expect tab.texts(css(".preview small")) == [heading]
  })
}

test "a right-to-left box has a preview once anything is typed" with test_tabs {
  play(() => {
    center = open_center()
    arabic = Language { code: "ar", name: "Arabic", own_name: "العربية", is_right_to_left: true }
    center.cora.send(Server.languages.add(arabic))
    tab = translator(center.cora, "noor", "ar").open_tab("/phrases/{center.hours}/into/ar")
    expect tab.value("Your Arabic") == "" and tab.count(css(".preview")) == 0
    tab.type("Your Arabic", "نفتح")
    expect tab.texts(css(".preview small")) == [heading]
  })
}
