import random
import test_tabs { css, open_tab }
import ./steps { checker, is_pinned, pin, press_ribbon, retype, unpin }

with test_tabs

test "a pin moves just that item, outlasts a reload, and can be taken out" {
  tab = open_tab("/")
  var expected = tab.texts(css(".checker"))
  expected[4] = "Ife Eze"
  pin(tab, 105, "Ife Eze")
  tab.reload()
  expect tab.texts(css(".checker")) == expected and is_pinned(tab, 105)
  unpin(tab, 105)
  expect tab.texts(css(".checker")) == expected and not is_pinned(tab, 105)
}

test "a pin that would break the rules is refused, with the reason" {
  tab = open_tab("/")
  before = tab.texts(css(".checker"))
  for (number, name, reason) in [
    (103, "Dev Batra", "didn’t arrive until 19:18"),
    (104, "Tom Dunphy", "declared an interest in it"),
    (105, "Wilf Garrick", "was out of the room from 20:04 to 20:11"),
    (107, "Joan Corrigan", "left at 20:52"),
    (109, "Ife Eze", "declared an interest in it"),
  ] {
    pin(tab, number, name)
    expect tab.texts(css("#minute-{number} .refusal p")) == ["Not pinned. {name} {reason}."]
    expect tab.count(css(".refusal")) == 1
    expect tab.texts(css(".checker")) == before and not is_pinned(tab, number)
  }

  tab.click("Dismiss the refusal")
  expect tab.count(css(".refusal")) == 0
}

test "pressing a ribbon pins and unpins, and a refusal leaves the old pin in" {
  tab = open_tab("/")
  press_ribbon(tab, 105, "Dev Batra")
  press_ribbon(tab, 105, "Wilf Garrick")
  expect tab.count(css(".refusal")) == 1
  expect checker(tab, 105) == "Dev Batra" and is_pinned(tab, 105)
  press_ribbon(tab, 105, "Dev Batra")
  expect not is_pinned(tab, 105) and tab.count(css(".refusal")) == 0
}

table Pinnable | number: Int | barred: Str {
  questions    | 103         | "Dev Batra"
  houses       | 104         | "Tom Dunphy"
}

table Member | full_name: Str {
  batra      | "Dev Batra"
  dunphy     | "Tom Dunphy"
  eze        | "Ife Eze"
}

type Press = menu | ribbon | reshare | correct | reload

test "after any presses, the pins are just those that the clerk has left in" {
  set_time_limit(5m)
  tab = open_tab("/")
  var generator = random.new(each(1, 2, 3)), pins = Map<Pinnable, Member>()
  for step in 0..50 {
    (item, member) = (Pinnable.all[generator.below(2)], Member.all[generator.below(3)])
    match Press.all[generator.below(5)] {
      :menu => {
        pin(tab, item.number, member.full_name)
        if member.full_name != item.barred { pins[item] = member }
      }
      :ribbon => {
        press_ribbon(tab, item.number, member.full_name)
        if pins.get(item) == member {
          _ = pins.swap_remove(item)
          expect checker(tab, item.number) == member.full_name
        } else if member.full_name != item.barred {
          pins[item] = member
        }
      }
      :reshare => tab.click(css(".reshare"))
      :correct => retype(tab, "minute 103", "Words", "{step + 1}")
      :reload => tab.reload()
    }

    expect tab.count(css(".margin .pin")) == pins.size
    for pinned, holder in pins {
      expect is_pinned(tab, pinned.number) and checker(tab, pinned.number) == holder.full_name
    }
  }
}
