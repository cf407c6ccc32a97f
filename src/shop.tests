import test_tabs { css }
import server/scenarios
import ./account { joined, signed_in }
import ./calendar { Timetable }
import ./main { play }

with scenarios

test "a florist sets up the shop" with test_tabs {
  play(() => {
    florist = signed_in("admin")
    expect not florist.send(Server.shop.is_set_up())
    tab = florist.open_tab("/settings")
    tab.type("Shop name", "Fern & Thistle")
    tab.type("Time zone", "new york")
    tab.press("enter")
    tab.type("Delivery day", "Thursday")
    tab.type("Cutoff day", "Monday")
    tab.type("Cutoff time", "12")
    tab.click("Save settings")

    expect tab.texts(css(".brand")) == ["Fern & Thistle"]
    saved = florist.send(Server.shop.settings())
    expect saved.time_zone == "America/New_York" and florist.send(Server.shop.is_set_up())
    expect saved.timetable
      == Timetable { delivery_day: :thursday, cutoff_day: :monday, cutoff_hour: 12 }
  })
}

test "a time zone that doesn't exist is refused" with test_tabs {
  play(() => {
    tab = signed_in("admin").open_tab("/settings")
    tab.type("Time zone", "Narnia")
    tab.click("Save settings")
    expect tab.is_visible("Choose a time zone from the list, such as America/Chicago.")
  })
}

test "a customer can't move the cutoff" with test_tabs {
  play(() => {
    ann = joined("ann")
    expect not ann.open_tab("/").is_visible("Settings")
    lax = Shop { timetable: Timetable { cutoff_day: :friday } }
    expect ann.send(Server.shop.update(Edit.of(Shop {}, lax))) fails e and e.kind is :forbidden
  })
}
