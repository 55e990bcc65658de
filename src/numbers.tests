// A number is saved as it was typed, or refused.
import test_tabs { BrowserTab, css }
import server/scenarios
import ./fleet { listed, listing_for, steward }
import ./line { lined_up }
import ./main { play }
import ./parties { holders, waiting }

fn new_party_in_arabic(desk: BrowserTab, people: Str) {
  desk.click("مجموعة جديدة")
  desk.click("جولة الغروب")
  desk.type("عدد الأشخاص", people)
}

// It takes a real browser to drop a key, and measuring the field brings one.
test "twelve people in Arabic digits are offered to a boat that has room"
    with scenarios, test_tabs {
  set_time_limit(2m)
  play(() => {
    _ = (lined_up(listing_for("Ali", seats: 4)), lined_up(listing_for("Bakri", seats: 12)))
    samira = steward()
    desk = samira.open_tab("/?lang=ar")
    new_party_in_arabic(desk, each("1٢", "١٢"))
    expect desk.bounding_box("عدد الأشخاص").width > 0.0
    desk.click("ابحث عن مركب")
    expect waiting(samira).map(party => party.needs.people) == [12] and holders() == ["Bakri"]
  })
}

test "what isn't a number, or is too large, is refused at its field" with scenarios, test_tabs {
  play(() => {
    desk = steward().open_tab("/?lang=ar")
    (typed, refusal) =
      each(("1x2", "أدخل عددًا صحيحًا."), ("١٠٠", "المجموعة التي تزيد على 99 شخصًا يجب أن تُسجَّل فوجًا."))
    new_party_in_arabic(desk, typed)
    desk.click("ابحث عن مركب")
    expect holders().is_empty() and desk.texts(css(".field-error")) == [refusal]
    expect desk.attribute("عدد الأشخاص", "aria-invalid") == "true"
  })
}

test "a group and a passenger limit can be typed in Arabic digits" with scenarios, test_tabs {
  play(() => {
    samira = steward()
    desk = samira.open_tab("/?lang=ar")
    new_party_in_arabic(desk, "٣٠")
    desk.click("فوج يمكن توزيعه على عدة مراكب")
    desk.type("أصغر حمولة", "٤")
    desk.click("ابحث عن مركب")
    expect waiting(samira).map(it => (it.needs.people, it.needs.smallest_boatload())) == [(30, 4)]

    phone = listed(listing_for("Omar", seats: 4)).0.open_tab("/boat?lang=ar")
    phone.type("أقصى عدد للركاب", "٨")
    phone.click(css("form button.primary"))
    expect samira.send(Server.fleet.list()).map(captain => captain.listing.seats) == [8]
  })
}
