import test_tabs { css, open_tab }
import ../rules/year { Year }
import ./playing { take_holiday }
import ./saves { open_after }

with test_tabs

test "the map has a house for everyone, and marks the three who wrote" {
  tab = open_tab("/")
  expect tab.count(css(".plot")) == 40
  expect tab.count(css(".plot.writer")) == 3
  expect tab.attribute(css(`[aria-label="Mrs Pargeter wrote to you"] .pin`), "data-trouble")
    == "lodger"
}

test "a house's card gives its owner's trouble only if that was confided" {
  tab = open_tab("/")
  tab.hover(css(`[aria-label="Mr Chudley"]`))
  expect tab.texts(css(".person-card p")) == [
    "Mr Chudley of 6 Church Walk, a grocer who keeps hens.",
    "Trouble: a proud lodger. Spirits: middling.",
  ]
  tab.focus(css(`[aria-label="Dr Okafor"]`))
  expect tab.texts(css(".person-card p"))[1] == "Trouble: not confided. Spirits: middling."
  expect tab.count(css(`[aria-label="Dr Okafor"] .pin`)) == 0
}

test "the map is one stop for Tab, and the arrow keys walk round it" {
  tab = open_tab("/")
  tab.focus(css("#house-0"))
  for key in ["left", "up", "down", "right"] { tab.press(key) }
  expect tab.texts(css(".person-card strong")) == ["Miss Gosling"]
  expect tab.count(css(`.plot[tabindex="0"]`)) == 1
}

test "a house is drawn with its owner's trade and pet, in its own street" {
  tab = open_tab("/")
  expect tab.count(css(`[aria-label="Mr Chudley"] :is(.frontage.grocer, .animal.hens)`)) == 2
  expect tab.count(css(`[aria-label="Dr Varley"] :is(.frontage.doctor, .animal.parrot)`)) == 2

  // Dr Varley has the last house on Goose Green, whose name is written just below the doorsteps.
  expect tab.attribute(css(`[aria-label="Dr Varley"]`), "transform") == "translate(600 436)"
  expect tab.attribute(css(".street-name", text: "Goose Green"), "y") == "451"
}

test "whoever lives “north of the river” is drawn above it, and everyone else below" {
  tab = open_tab("/")
  river = tab.attribute(css(".river-name"), "y")?.to_int() else panic("there's no river")
  for house, person in Year(90).town {
    expect (doorstep(House(house)).1 < river) == (person.situation.street.bank == :north)
  }
}

test "every house and card is right about its owner, and shows no trouble that wasn't confided" {
  (tab, year) = open_after(9)
  tab.click("Next")
  expect 0 < year.town.count(person => person.is_trouble_known) < 40
  for house, person in year.town {
    (plot, facts, is_known) = ("#house-{house}", person.situation, person.is_trouble_known)
    expect tab.count(css("{plot} :is(.frontage.{facts.trade.name}, .animal.{facts.pet.name})")) == 2
    expect tab.count(css("{plot} .flowers")) == if person.spirits > 0 { 1 } else { 0 }
    expect tab.count(css("{plot} .rain-cloud")) == if person.spirits < 0 { 1 } else { 0 }
    expect tab.count(css("{plot} .pin")) == if is_known { 1 } else { 0 }
    if is_known {
      expect tab.attribute(css("{plot} .pin"), "data-trouble") == facts.trouble.name
    }

    tab.hover(css(plot))
    trouble: Text = if is_known {
      "a {facts.temper.name} {facts.trouble.label}"
    } else {
      "not confided"
    }

    expect tab.texts(css(".person-card p")) == [
      "{person.name()} of {house % 10 + 1} {facts.street.label}, a {facts.trade.name} who keeps {facts.pet.label}.",
      "Trouble: {trouble}. Spirits: {about.spirits(person.spirits)}.",
    ]
  }
}

test "the map's key comes back once the keyboard has passed through the map" {
  tab = open_tab("/")
  tab.click("Answer Mrs Pargeter")
  tab.press_in("Cut the temper", "tab")
  expect tab.count(css(".person-card")) == 1
  tab.press("tab")
  expect tab.count(css(".legend")) == 1
}

test "a look round any map leaves the screen as it was, by mouse or by keyboard" {
  tab = open_tab("/")
  match each("the postbag", "a letter", "the post", "the reckoning") {
    "the postbag" => {}
    "a letter" => tab.click("Answer Mrs Pargeter")
    "the post" => take_holiday(tab, "For 4 weeks")
    else => {
      take_holiday(tab, "For the rest of the year")
      tab.click("Next")
    }
  }

  key = tab.texts(css("figcaption"))
  if each("mouse", "keyboard") == "mouse" {
    tab.hover(css("#house-0"))
    tab.click(css("#house-1"))
    expect tab.texts(css(".person-card strong")) == ["Mr Entwistle"]
    tab.hover(css("h1"))
  } else {
    tab.press_in(css("#house-0"), "right")
    expect tab.texts(css(".person-card strong")) == ["Mr Entwistle"]
    tab.press("shift+tab")
  }

  expect tab.texts(css("figcaption")) == key and tab.count(css(".inspected")) == 0
}
