// Whatever keys are pressed in a field for interests, just what was typed or picked is recorded.
import random
import test_tabs { BrowserTab, css, open_tab }

with test_tabs

table Field | id: Str    | councillor: Str | lane: Int {
  withdrew  | "withdrew" | "Tom Dunphy"    | 3
  stayed    | "stayed"   | "Ife Eze"       | 4
}

// Each with the sample's minutes that it names. It's none if the text fits several, or fits none.
const texts: List<(Text, List<Int>?)> = [
  ("", some([])),
  (" ", some([])),
  (",", some([])),
  ("105", some([105])),
  ("105,", some([105])),
  ("109", some([109])),
  ("103; 107, ", some([103, 107])),
  ("102, geese", some([102, 108])),
  ("110 Accounts for payment", some([110])),
  ("meeting", none),
  ("council", some([109])),
  ("ts", none),
  ("5", none),
]

fn recorded(tab: BrowserTab, field: Field) -> Set<Int> {
  shown = tab.texts(css(".ink-{field.lane} .attendance")).join("")
  Set.of(shown.replace(",", "").words().list().filter_map(word => word.to_int()))
}

// Moves down the list with the arrow, and picks that minute.
fn pick(tab: BrowserTab, field: Field, rows: Int) -> Int {
  for _ in 0..rows { tab.press("down") }
  row = tab.attribute(css("#{field.id}"), "aria-activedescendant") else panic("no row is active")
  number = tab.texts(css("#{row}"))[0].cut(' ').0.to_int() else panic("that row isn't a minute")
  tab.press("enter")
  number
}

test "after any typing and Enters, the interests are just those that were typed or picked" {
  set_time_limit(5m)
  tab = open_tab("/")
  field = each(Field.all)
  at_first = recorded(tab, field)
  var generator = random.new(each(1, 2))
  for first in 0..texts.size {
    var expected = copy at_first, is_unclear = false
    tab.click("Edit {field.councillor}")
    for turn in 0..3 {
      if not tab.is_visible("Save") { break }
      if turn > 0 and generator.below(3) == 0 {
        tab.focus("Name")
        tab.click(css("#{field.id}"))
        expected.add(pick(tab, field, 1 + generator.below(2)))
      } else {
        (text, meant) = texts[if turn == 0 { first } else { generator.below(texts.size) }]
        tab.click(css("#{field.id}"))
        tab.type(css("#{field.id}"), text)
        tab.press("enter")
        if meant is none { is_unclear = true }
        for number in meant else [] { expected.add(number) }
      }

      if generator.below(4) == 0 and tab.is_visible("Save") { tab.press("enter") }
    }

    if tab.is_visible("Save") { tab.press_in("Name", "enter") }
    expect tab.is_visible(css(".problem")) == is_unclear
    if is_unclear { tab.click("Cancel") }
    expect recorded(tab, field) == if is_unclear { at_first } else { expected }
    if tab.is_enabled("Undo") { tab.click("Undo") }
  }
}
